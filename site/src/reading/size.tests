import ../rules/amount { Amount }
import ../rules/helpers { between, sheet_of }
import ../rules/judge { judge }
import ../rules/sheet { Sheet, Units }
import ../rules/statement { Hedge, Scale, Stated }
import ../words/sentence
import ./headline
import ./hearing { heard_in }
import ./samples { jobless, prices, thefts }

const hedges: List<(Text, Hedge)> = [
  ("", :plain), ("about", :about), ("almost", :nearly), ("at least", :at_least),
  ("over", :more_than), ("more than", :more_than),
]

// Each has words that could be taken for a hedge, a unit or a part of the size.
const frames: List<Text> = [
  "Unemployment rose # in 2024",
  "In 2024 unemployment was up by #",
  "Unemployment rose # year on year",
  "Fears about 2024 as unemployment jumps by #",
  "Unemployment up # in 2024, more than expected",
  "Unemployment rose # over 2024 in nearly all areas",
]

// The size is read as that amount on that scale, with any hedge and in any frame.
fn expect_size(size: Str, amount: Amount, scale: Scale, pick: u8) {
  (words, hedge) = hedges[Int(pick) % hedges.size]
  text = frames[Int(pick) / hedges.size % frames.size].replace("#", "{words} {size}")
  expect headline.read(text, sheet_of(jobless)).statement.check
    == :change(between(2023, 2024), :up, Stated { hedge, amount, scale })
}

test "a figure is read on the scale that it's given in" (hundredths: u32, pick: u8) {
  count = Int(hundredths) % 300_000 + 1
  figure = amount.write(Amount.units(count * 100)).replace(",", "") + each("", " ", "-")
  for unit in ["%", "percent", "per cent", "pc", "pct"] {
    expect_size((figure + unit).replace("-%", "%"), Amount.units(count * 100), :percent, pick)
  }

  for unit in [
    "pp", "ppt", "pts", "points", "percentage points", "% points", "percent point", "p.p.",
  ] {
    expect_size((figure + unit).replace("-%", "%"), Amount.units(count * 100), :points, pick)
  }

  for unit in ["bp", "bps", "basis points"] {
    expect_size(figure + unit, Amount.units(count), :points, pick)
  }
}

const fractions: List<(Text, Amount, Amount)> = [
  ("half", 50, 0.5), ("a half", 50, 0.5), ("one half", 50, 0.5), ("1/2", 50, 0.5), ("½", 50, 0.5),
  ("a third", 33, 0.3333), ("one-third", 33, 0.3333), ("two thirds", 67, 0.6667),
  ("2/3", 67, 0.6667), ("a quarter", 25, 0.25), ("three-quarters", 75, 0.75),
  ("three fourths", 75, 0.75), ("¾", 75, 0.75), ("a fifth", 20, 0.2), ("four fifths", 80, 0.8),
  ("a tenth", 10, 0.1), ("7 tenths", 70, 0.7),
]

test "a fraction of a point is that many points, and by itself is a percent" (pick: u8) {
  (words, percent, share) = each(fractions)
  expect_size(words, percent, :percent, pick)
  for unit in ["point", "a point", "of a percentage point", "of one point", "a full point"] {
    expect_size("{words} {unit}", share, :points, pick)
  }

  expect_size("{words} of 1%", share, :percent, pick)
  expect_size("two and {words} points", share + 2, :points, pick)
}

// How a claim about York is heard, without its name and its dates.
fn york(text: Str) -> Text? {
  (try heard_in(sheet_of(thefts), "York {text}")).replace(" between 2019 and 2024", "")
    .trim_prefix("York ")
}

test york {
  "fell half a point"         => "fell 0.5 percentage points"
  "saw a quarter-point fall"  => "fell 0.25 percentage points"
  "rose an eighth of a point" => "rose 0.125 percentage points"
  "rose a point and a half"   => "rose 1.5 percentage points"
  "rose 2½ points"            => "rose 2.5 percentage points"
  "rose by half a million"    => "rose by 0.5 million"
  "rose by nearly 2000"       => "rose by nearly 2,000"
  "up by third"               => "rose 33%"
  "almost cut in half"        => "nearly halved | cut"
  "rose 20% at least"         => "rose at least 20%"
  "rose 10% over lockdown"    => "rose 10% | over lockdown"
  "rose 2%, a turning point"  => "rose 2% | turning point"
  "rose by three eighths"     => "rose | three eighths"
  "rose 5k"                   => "rose by 5 thousand"
  "rose and hit 200"          => "rose to 200"
  "rose 5 bn"                 => "rose by 5 billion"
  "rose £2bn"                 => "rose by 2 billion"
  "rose 2000k"                => "rose by 2,000 thousand"
  "rose a million and a half" => "rose by 1.5 million"
  "rose 2 thousand percent"   => "rose 2,000%"
  "rose 20%, or a fifth"      => "rose 20% | or"
  "rose 20%, or a third"      => "rose 20% | or a third"
}

test "a size that can't be tested as it's given is refused" {
  expect york(
    each(
      "rose thirty-five percent",
      "rose two hundred percent",
      "rose 5 trillion",
      "rose 5 thousand million",
      "rose -5k",
      "rose by 1.000000 thousand",
      "rose 50 in percent terms",
      "rose half a whopping point",
      "rose by 300, a turning point",
      "fell by less than half",
      "rose less than a third",
      "rose to nearly 50%",
      "fell to a third",
      "fell below 5%",
      "rose by 2 years",
      "rose -5pp",
      "rose 0.001 basis points",
    )
  ) is none
}

test "a size in the table's own units is read in those" {
  label = each("years", "points", "millions")
  sheet = Sheet { ..sheet_of(thefts), units: Units { label } }
  expect heard_in(sheet, "York rose {each("", "by", "over 3 years by")} 2 {label} since 2021")
    == "York rose by 2 {label} between 2021 and 2024"
}

test "a column called Percent doesn't take the unit from a size" {
  name = each("Percent", "%")
  sheet = sheet_of(jobless.replace("Unemployment", name))
  expect heard_in(sheet, "Rose 2 {name}") == "{name} rose 2% between 2021 and 2024"
  expect heard_in(sheet, "Rose half {name}") == "{name} rose 0.5% between 2021 and 2024"
}

const clutter = "rose up fell by a an the of and in on to over nearly than at least this last year years quarter quarters half third thirds two 5 0 2023 1/2 99999999999999 billion hundred November may since ago high record first full per"

test "whatever is round it, a size is tested on its own scale, or is named or refused" (
  before: List<u8>,
  after: List<u8>,
) {
  words = clutter.words().list()
  (unit, scale) =
    each(("%", Scale.percent), ("pp", Scale.points), (" percentage points", Scale.points))
  around = [before, after].map(
    picks => picks.first_items(4).map(pick => words[Int(pick) % words.size]).join(" ")
  )
  sheet = sheet_of(each(jobless, prices))
  found = headline.read("Rose {around[0]} 7.25{unit} {around[1]}", sheet) catch _ { return }
  typed: Amount = if around[1].starts_with("and a half") { 7.75 } else { 7.25 }
  if found.statement.last?.number.amount == typed {
    // It's a figure, which takes a word to say so, and is never in points.
    expect scale == :percent
    expect around[0].words().any(word => word is "to" | "at" | "high" | "record")
    return
  }

  expect found.unchecked.any(run => run.contains("7.25"))
    or found.statement.check.stated() is some(stated)
      and stated.scale == scale
      and stated.amount == typed
}

// The scale of the size that's tested, or "refused".
fn scale_under(name: Str, text: Str) -> Text {
  sheet = sheet_of(jobless.replace("Unemployment", name))
  found = headline.read(text, sheet) catch _ { return "refused" }
  found.statement.check.stated()?.scale.name else "no size"
}

const sizes: List<(Text, Text)> = [
  ("2%", "percent"), ("2 percent", "percent"), ("2 per cent", "percent"), ("2pc", "percent"),
  ("2 p.c.", "percent"), ("2 percents", "percent"), ("2 full percent", "percent"),
  ("two thirds of a percent", "percent"), ("2 points", "points"), ("half a point", "points"),
  ("2 percentage points", "points"), ("2% points", "points"), ("2%age points", "points"),
  ("2 pct. points", "points"), ("two thirds pp", "points"), ("a quarter pps", "points"),
  ("half a percentage point", "points"), ("half a p.p.", "points"), ("50bps", "points"),
]

test "a size keeps its scale whatever punctuation follows it, and whatever comes after that" {
  (size, scale) = each(sizes)
  for mark in [",", ".", ":", ";", "!", "?", "…", "...", "*", "'", "’", "]", ",”", " -", "—"] {
    for rest in ["", " says the ONS", " points out the ONS", " Points to a slump"] {
      expect scale_under("Jobless", "Fell {size}{mark}{rest}") == scale
    }
  }

  for rest in [",says the ONS", "—points out the ONS", "/year"] {
    expect scale_under("Jobless", "Fell {size}{rest}") == scale
  }
}

test "a size keeps its scale in a column that's named after a unit" {
  name = each("Percent", "%", "Percentage", "PC", "Points", "Point", "PP", "Percentage points")
  for (size, scale) in sizes { expect scale_under(name, "Fell {size}") == scale }
}

test scale_under {
  "Jobless", "rose 2 pct pts to 2024"                              => "points"
  "Jobless", "rose 2 percentage points to 2024"                    => "points"
  "Jobless", "rose 2 pursent"                                      => "refused"
  "Jobless", "rose 2 in 2024, say parents"                         => "points"
  "Jobless", "rose by a third, parents say"                        => "percent"
  "Print", "rose 2%, print sales show"                             => "percent"
  "Jobless", "rose 2 percent points to 2024"                       => "refused"
  "Jobless", "rise of 2% points to a slump"                        => "refused"
  "Jobless", "fell by half, points out the ONS"                    => "refused"
  "Percent unemployed", "rose 2 percent unemployed"                => "refused"
  "Percent unemployed", "In 2024 percent unemployed rose 2 points" => "points"
  "Point Reyes", "fell by half, Point Reyes says"                  => "percent"
  "Point Reyes", "In 2024 Point Reyes fell by half"                => "percent"
  "PC sales", "a PC sales rise of 2 points"                        => "points"
}

test "a size with two units is refused" {
  size = each(
    "2% percentage points",
    "2% (in percentage points)",
    "50% bps",
    "2% and a half point",
    "2 in percentage terms",
  )
  expect scale_under("Jobless", "Rose {size}") == "refused"
}

test "a misspelled unit isn't read as the other one" {
  size = each("2 precent", "half a ponit", "50 percentage pionts")
  expect scale_under("Jobless", "Rose {size} in 2024") == "refused"
}

// The word with any one letter dropped, doubled, mistyped or swapped with the next.
fn slips_of(word: Str) -> List<Text> {
  List.filled_by(word.size, at => at).flat_map(at => {
    (before, letter, after) = (word[..at], word[at..at + 1], word[at + 1..])
    (next, rest) = (after.first_bytes(1), after[min(after.size, 1)..])
    ["", "{letter}{letter}", "s", "k"].map(typed => "{before}{typed}{after}")
      + ["{before}{next}{letter}{rest}"]
  })
}

test "with any slip in its unit, a size keeps its scale or is refused" {
  (size, scale) = each(sizes)
  verb = each("Rose", "Fell")
  for word in size.words() {
    if not word.starts_with("percent") and not word.starts_with("point") { continue }
    for slip in slips_of(word) {
      found = scale_under("Jobless", "{verb} {size.replace(word, slip)} in 2024")
      expect found == scale or found == "refused"
    }
  }
}

test "a level isn't read as the size of a change" {
  expect york("rose to a level of 200") == "rose to 200"
}

test "the same words are a level after to, from or at, and a size after by" {
  words = each("", "just", "only", "some", "a total of", "a level of", "a rate of", "an average of")
  for size in ["200", "nearly 67%", "2 points"] {
    for lead in ["to", "from", "at"] {
      found = york("rose {lead} {words} {size}").map(it => Text(it.cut_text(" | ").0))
      expect found == if size == "200" and lead != "at" { some("rose {lead} 200") } else { none }
    }

    if not words.contains("average") { expect york("rose by {words} {size}") is not none }
  }
}

// `digits` with a point put before the last few.
fn with_places(digits: Int, places: Int) -> Text {
  if places == 0 { return "{digits}" }
  "{digits / 10.pow(places)}.{(digits % 10.pow(places)).zero_pad(places)}"
}

test "a size checks out just if the change rounds to it at the last place that was typed" (
  pick: u8,
  miss: i8,
) {
  // The figures start from a million, so a change of 1% is 10,000.
  (unit, shift) = each(("%", 4), (" points", 0), ("pp", 0), ("", 0), (" basis points", -2))
  places = each(0..=6)
  digits = (Int(pick) + 1) * each(1, 10, 1000)

  // Whole basis points have no decimal place, and are as many points.
  if shift < 0 and places == 0 { return }

  // The last place and the change are in ten-thousandths, and it's off by up to nine tenths of one.
  step = 10.pow(max(4 + shift - places, 0))
  change = digits * step + Int(miss) % 10 * step / 10
  sheet = sheet_of("Year,A | 2023,1000000% | 2024,{with_places(10_000_000_000 + change, 4)}%")
  size = with_places(digits, places)
  found = headline.read("A rose by {size}{unit}", sheet) catch _ {
    expect places - min(shift, 0) > 4
    return
  }

  expect (judge(found.statement, sheet) == :confirmed)
    == (-step <= 2 * (change - digits * step) < step)

  wording = sentence.write(found.statement, sheet)
  expect shift < 0 or wording.replace(",", "").starts_with("A rose {size}")
  expect headline.read(wording, sheet).statement == found.statement
}

test "a size's zeros are kept" {
  expect york("rose by £2.50") == "rose by 2.50"
  expect york("rose about 2.50%") == "rose roughly 2.50%"
  expect york("rose 50.0 bps") == "rose 0.500 percentage points"
  expect york("rose by 2.50 million") == "rose by 2.50 million"
}

test "a round size is tested to its last place, whatever the table is counted in" (
  pick: u8,
  miss: i8,
) {
  (suffix, zeros) = each(("k", 3), (" thousand", 3), ("m", 6), (" million", 6), ("bn", 9))
  (heading, shift) = each(("A", 0), ("A (thousands)", 3), ("A (£m)", 6))
  places = each(0, 1)

  // The last place and the change are in ten-thousandths of the table's units.
  step = 10.pow(4 + zeros - places - shift)
  digits = Int(pick) + 1
  change = digits * step + Int(miss) % 10 * step / 10
  sheet = sheet_of("Year,{heading} | 2023,0 | 2024,{with_places(change, 4)}")
  statement = headline.read("rose {with_places(digits, places)}{suffix}", sheet).statement
  expect (judge(statement, sheet) == :confirmed) == (-step <= 2 * (change - digits * step) < step)
  expect headline.read(sentence.write(statement, sheet), sheet).statement == statement
}

// How a rise is worded under these units.
fn under(label: Str, size: Str) -> Text? {
  sheet = Sheet { ..sheet_of(thefts), units: Units { label } }
  statement = headline.read("York rose {size}", sheet).statement
  expect headline.read(sentence.write(statement, sheet), sheet).statement == statement
  (try heard_in(sheet, "York rose {size}")).replace(" between 2019 and 2024", "")
    .trim_prefix("York rose by ")
}

test under {
  "£", "£2bn"                          => "£2 billion"
  "£m", "£2bn"                         => "£2 billion"
  "thousands of cars", "1.5m"          => "1.5 million cars"
  "millions", "1.5 million"            => "1.5 million"
  "million", "1.5m"                    => "1.5 million"
  "million tonnes", "2m"               => "2 million tonnes"
  "million tonnes", "2k"               => "2 thousand tonnes"
  "million tonnes", "2 million tonnes" => "2 million tonnes"
  "meters", "1.5m"                     => "1.5 meters"
  "m", "1.5 m"                         => "1.5 m"
  "points", "2k points"                => "2 thousand points"
}
