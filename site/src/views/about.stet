// The fields that say what the numbers are, and who wants the chart.
import widgets/menus
import ../requests
import ../rules/request { Details }
import ../rules/sheet { Kind, Sheet }
import ./field { Field }

pub view About(id: Int, sheet: Sheet, details: Details) {
  fn revise(make_change: pure fn(edit Sheet)) {
    requests.change(id, request => {
      var changed = request.sheet
      make_change(edit changed)
      request.revise(changed)
    })
  }

  <div class="fields">
    <label>
      "What's measured"
      <Field
        saved={sheet.units.measure}
        on.typed={revise(it => it.type_measure(value))}
        placeholder="bike thefts"
      />
    </label>
    <label>
      "Units"
      <Field
        saved={sheet.units.label}
        on.typed={revise(it => it.type_label(value))}
        placeholder="reports, £ or %"
      />
    </label>
    <label>
      "The figures are"
      <select value={sheet.units.kind} on.change={revise(it => it.units.kind = value)}>
        for kind in Kind.all { <option value={kind.name}>{kind.label}</option> }
      </select>
    </label>
    if sheet.is_dated() {
      <PeriodField id={id} sheet={sheet}/>
    } else {
      <label>
        "Period"
        <input
          value={details.as_of}
          on.input={requests.change(id, it => it.details.as_of = copy value)}
          placeholder="Year to March 2026"
        />
      </label>
    }
    <label class="full">
      "Source"
      <input
        value={details.source}
        on.input={requests.change(id, it => it.details.source = copy value)}
        placeholder="As it should be printed under the chart"
      />
    </label>
    <label class="full">
      "Story"
      <input
        value={details.story}
        on.input={requests.change(id, it => it.details.story = copy value)}
        placeholder="A slug, so that the desk can find it"
      />
    </label>
    <label>
      "Reporter"
      <input
        value={details.reporter}
        on.input={requests.change(id, it => it.details.reporter = copy value)}
        autocomplete="name"
      />
    </label>
    <label>
      "Deadline"
      <input
        value={details.deadline}
        on.input={requests.change(id, it => it.details.deadline = copy value)}
        placeholder="Friday, 5 p.m."
      />
    </label>
    <label class="full">
      "Notes for the desk"
      <textarea
        rows="2"
        value={details.notes}
        on.input={requests.change(id, it => it.details.notes = copy value)}
      ></textarea>
    </label>
  </div>
}

view PeriodField(id: Int, sheet: Sheet) {
  // What was typed and why it was turned down, which stay until it's put right.
  var refused: (Text, Text)? = none
  live saved = sheet.cadence.span_label(sheet.stated.first, sheet.stated.last)

  fn save(text: Str) {
    typed = if text.is_blank() { some(sheet.covered) } else { sheet.cadence.read_span(text) }
    stated = typed else {
      @refused = (text, "That doesn't read as a period yet. For now it's {@saved}.")
      return
    }

    if not Sheet { ..sheet, stated }.fits() {
      @refused = (text, "That's too long for one chart. For now it's {@saved}.")
      return
    }

    @refused = none
    requests.change(id, request => request.revise(Sheet { ..request.sheet, stated }))
  }

  <label>
    "Period"
    <Field
      aria-label="Period"
      aria-invalid={@refused is not none}
      saved={@refused?.0 else @saved}
      on.typed={save(value)}
    />
    if @refused is some((_, reason)) { <small class="danger">{reason}</small> }
  </label>
}

pub view LatestBox(id: Int, sheet: Sheet) {
  fn set(is_ticked: Bool) {
    requests.change(id, request => request.set_uses_latest(is_ticked))
  }

  <div class="latest">
    <label>
      <input
        type="checkbox"
        aria-describedby="latest-hint"
        checked={sheet.uses_latest}
        on.change={set(checked)}
      />
      "Use latest available figures"
    </label>
    <small id="latest-hint" class="muted">
      "Where a rival's figure is missing, a ranking uses its nearest earlier one, with a footnote."
    </small>
  </div>
}

// Chooses which series are rivals in a ranking, since a national figure or a total isn't one.
pub view RankedMenu(id: Int, sheet: Sheet) {
  fn toggle(name: Str) {
    requests.change(id, request => {
      var changed = request.sheet
      if edit changed.series.get(name) is some(series) { series.is_ranked = not series.is_ranked }
      request.revise(changed)
    })
  }

  <menus.Menu class="ghost small" popup_label="Who counts in a ranking">
    view label() {
      "Ranking {sheet.series.count((_, series) => series.is_ranked)} of {sheet.series.size}"
    }
    for name, series in sheet.series {
      <menus.CheckboxItem checked={series.is_ranked} on.click={toggle(name)}>
        {name}
      </menus.CheckboxItem>
    }
  </menus.Menu>
}
