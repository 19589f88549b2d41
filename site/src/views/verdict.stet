// The parts of a verdict that the reporter and the desk both see.
import icons { Icon }
import extra/data_table
import ../rules/verdict { Verdict }
import ../words/exhibit { Exhibit, Row }
import ../words/finding { Finding }
import ./columns

// The style sheet has a color for each.
pub fn tone(verdict: Verdict) -> Literal {
  match verdict {
    :confirmed => "good"
    :rejected(_) => "bad"
    :unconfirmed(_, _) => "doubt"
  }
}

pub view Stamp(found: Finding) {
  <span class="stamp">
    match found.verdict {
      :confirmed => <Icon name={icons.check}/>
      :rejected(_) => <Icon name={icons.x}/>
      :unconfirmed(_, _) => <Icon name={icons.circle_dashed}/>
    }
    {found.label}
  </span>
}

pub view Cautions(found: Finding) {
  if not found.cautions.is_empty() {
    <ul class="cautions">
      for caution in found.cautions {
        <li><Icon name={icons.triangle_alert}/><span>{caution}</span></li>
      }
    </ul>
  }
}

pub view Footnote(found: Finding) {
  if found.footnote() is some(footnote) { <p class="footnote">{footnote}</p> }
}

pub view Exhibits(found: Finding, is_whole: Bool = false) {
  label = if found.verdict == :confirmed {
    "The rows that support it"
  } else {
    "The figures that contradict it"
  }

  for at, exhibit in found.exhibits key at {
    <Rows
      exhibit={exhibit}
      label={if at == 0 { label } else { "The rows behind its figures" }}
      is_whole={is_whole}
    />
  }
}

// A long table draws only the rows that are in view, and once it's been scrolled, a print can miss
// some. So the brief's are `is_whole`.
view Rows(exhibit: Exhibit, label: Str, is_whole: Bool) {
  live table = data_table.table(
    exhibit.rows,
    row => row.name,
    columns.fitted(exhibit.headings, exhibit.rows.map(row => row.cells)),
    is_paged: false,
  )

  <div class="rows" class.narrow={exhibit.headings.size == 2}>
    <p class="kicker">{label}</p>
    if is_whole {
      <data_table.Table table={@table} label={label} class="exhibit" cards={false}>
        view body() {
          for index, position in @table.positions key position {
            row = @table.row_at(position) else panic("a position is of a row")
            <data_table.TableRow table={@table} index={index} row={row} cell={Figure}/>
          }
        }
      </data_table.Table>
    } else {
      <data_table.Table table={@table} label={label} class="exhibit" cards={false} cell={Figure}/>
    }
  </div>
}

view Figure(row: Row, field: Text) {
  <span class.subject={row.is_subject}>{row.cells.get(columns.position_of(field)) else ""}</span>
}
