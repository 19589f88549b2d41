// What the graphics desk receives.
import ../rules/request { Claim, Request }
import ../rules/sheet { Sheet }
import ../rules/statement { Statement }
import ./figures { capitalized }
import ./finding { Finding }
import ./layout

pub data Brief {
  title: Text,
  // Each is a label and what the reporter gave for it.
  facts: List<(Text, Text)>,
  // The line under a chart's headline.
  subtitle: Text,
  source: Text,
  notes: Text,
  // The approved claims, with the headline first.
  statements: List<Item>,
  // The rest, so that the desk knows what the chart mustn't say.
  held_back: List<Item>,
  gaps: List<Text>,
  paste_notes: List<Text>,
  // What has to be filled in before the brief can be sent.
  lacking: List<Text>,
}

pub data Item { key id: Int, statement: Statement, found: Finding }

spec fn Item.is_for(self, entry: Claim, sheet: Sheet) -> Bool {
  @id == entry.id and @statement == entry.statement and @found.is_about(entry.statement, sheet)
}

pub fn draw_up(request: Request) -> Brief {
  // The chart is asked to say only what's approved, and so only what the table confirms.
  claim every said in result.statements {
    said.found.verdict == :confirmed and any entry in request.claims {
      request.is_approved(entry) and said.is_for(entry, request.sheet)
    }
  }

  // No claim is left out, and each has its figures.
  claim every entry in request.claims {
    if request.is_approved(entry) {
      any said in result.statements { said.is_for(entry, request.sheet) }
    } else {
      any held in result.held_back { held.is_for(entry, request.sheet) }
    }
  }

  // Every row or column that the paste left out is named.
  claim every name in request.sheet.left_out {
    name.is_empty() or result.paste_notes.has("Left out “{name}”.")
  }

  (details, units, period) = (request.details, request.sheet.units, period_of(request))
  facts: List<(Text, Text)> = [
    ("Reporter", details.reporter),
    ("Deadline", details.deadline),
    ("Period", period),
    ("Units", units.label),
    ("Source", details.source),
  ]

  Brief {
    title: capitalized(request.title()),
    facts: facts.filter(((_, given)) => not given.is_blank()),
    subtitle: capitalized(
      [units.measure, units.label, if request.sheet.is_dated() { Text("") } else { period }]
        .filter(part => not part.is_blank())
        .join(", ")
    ),
    source: details.source.trim(),
    notes: details.notes.trim(),
    statements: items(request.approved(), request).sorted_by(it => it.id != request.headline()?.id),
    held_back: items(request.claims.filter(entry => not request.is_approved(entry)), request),
    gaps: layout.gaps(request.sheet),
    paste_notes: layout.paste_notes(request.sheet),
    lacking: lacking(request),
  }
}

fn items(entries: [Claim], request: Request) -> List<Item> {
  claim every entry in entries {
    any made in result { made.is_for(entry, request.sheet) }
  }

  claim every made in result {
    any entry in entries { made.is_for(entry, request.sheet) }
  }

  entries.map(entry => item(entry, request))
}

fn item(entry: Claim, request: Request) -> Item {
  claim result.is_for(entry, request.sheet)

  Item {
    id: entry.id,
    statement: entry.statement,
    found: finding.find(entry.statement, request.sheet),
  }
}

fn period_of(request: Request) -> Text {
  sheet = request.sheet
  if sheet.is_dated() {
    sheet.cadence.span_label(sheet.stated.first, sheet.stated.last)
  } else {
    request.details.as_of
  }
}

pub fn lacking(request: Request) -> List<Text> {
  var found = List<Text>()
  if request.sheet.units.label.is_blank() { found.push("the units") }
  if request.details.source.is_blank() { found.push("a source") }
  if period_of(request).is_blank() { found.push("a period") }
  if request.approved().is_empty() { found.push("an approved claim") }
  found
}

pub const unapproved = "This matches the numbers, but it hasn't been approved."

// The brief without its charts, to paste into an email or a ticket.
pub fn Brief.text(self) -> Text {
  var parts: List<Text> = [
    "CHART REQUEST: {@title}",
    @facts.map(((label, given)) => "{label}: {given}").join("\n"),
  ]
  if not @notes.is_empty() { parts.push("Notes: {@notes}") }
  parts.push("THE CHART SHOULD SAY")
  for statement in @statements { parts.push(paragraph(statement.found)) }

  if not @held_back.is_empty() { parts.push("THE CHART SHOULD NOT SAY") }
  for held in @held_back {
    parts.push(
      if held.found.verdict == :confirmed {
        "{held.found.sentence}\n{unapproved}"
      } else {
        paragraph(held.found)
      }
    )
  }

  if not @gaps.is_empty() { parts.push("GAPS IN THE DATA\n{@gaps.join("\n")}") }
  if not @paste_notes.is_empty() {
    parts.push("HOW THE TABLE WAS READ\n{@paste_notes.join("\n")}")
  }

  parts.join("\n\n")
}

fn paragraph(found: Finding) -> Text {
  var lines: List<Text> = [found.sentence, found.reason]
  if found.footnote() is some(footnote) { lines.push(footnote) }
  for caution in found.cautions { lines.push("Careful: {caution}") }
  for table in found.exhibits {
    lines.push("  {table.headings.join(" | ")}")
    for row in table.rows { lines.push("  {row.cells.join(" | ")}") }
  }

  lines.join("\n")
}
