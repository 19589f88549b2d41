// A claim's rough chart. Its labels are ordinary text, so that they stay readable at any size.
import ../charts/bars { Panel }
import ../charts/line { Plot, Point }
import ../rules/sheet { Sheet }
import ../rules/statement { Statement }

pub view Chart(statement: Statement, sheet: Sheet) {
  <div class="chart">
    has_bars = bars.are_needed(statement, sheet)
    if has_bars {
      for at, panel in bars.panels(statement, sheet) key at { <Bars panel={panel}/> }
    }

    // The bars for "fastest" show only percents, so it takes a line to label its figures.
    if not has_bars or statement.check is :fastest(_, _) and not statement.figures().is_empty() {
      <Line plot={line.plot(statement, sheet)} name={statement.series}/>
    }
  </div>
}

view Line(plot: Plot, name: Str) {
  <div
    class="line"
    role="img"
    aria-label="A line chart of {name}"
    style.padding-left="{(plot.ticks.map(tick => tick.label.char_count()).max() else 0) + 1}ch"
  >
    <div class="plot">
      for at, gap in plot.gaps key at {
        <div class="gap" style.left="{gap.left}%" style.width="{gap.width}%">
          if gap.width >= 4 { <span>"No figure"</span> }
        </div>
      }
      for at, tick in plot.ticks key at {
        <div class="tick" style.top="{tick.at}%"><span>{tick.label}</span></div>
      }
      for at, period in plot.periods key at {
        <span class="period" style.left="{period.at}%">{period.label}</span>
      }
      if plot.guide is some(guide) { <div class="guide" style.top="{guide.at}%"></div> }
      <svg viewBox="0 0 100 100" preserveAspectRatio="none">
        for at, run in plot.runs key at { <polyline points={points_of(run)}/> }
      </svg>
      for at, callout in plot.callouts key at {
        <div
          class="callout"
          class.against={callout.is_against}
          class.below={callout.is_below}
          style.left="{callout.point.x}%"
          style.top="{callout.point.y}%"
        >
          <span>{callout.label}</span>
        </div>
      }
    </div>
    if plot.guide is some(guide) { <span class="key">{guide.label}</span> }
  </div>
}

// A lone point is given twice, so that it's drawn as a dot.
fn points_of(run: [Point]) -> Text {
  (if run.size == 1 { run + run } else { run.list() })
    .map(point => "{point.x.to_fixed(2)},{point.y.to_fixed(2)}")
    .join(" ")
}

view Bars(panel: Panel) {
  <div class="panel">
    <p class="title">{panel.title}</p>
    for bar in panel.bars key bar.name {
      <div class="bar {bar.role.name}">
        <span class="name">"{bar.name}{bar.mark}"</span>
        <div class="track">
          <div style.margin-left="{bar.left}%" style.width="{bar.width}%"></div>
        </div>
        <span class="value">{bar.label}</span>
      </div>
    }
    if panel.unshown > 0 { <p class="muted more">"{panel.unshown} more not drawn"</p> }
  </div>
}
