import ../rules/helpers { sheet_of }
import ./hearing { reply_in, tested_in }
import ./samples { drawn }

test short_names {
  "Men (%)"               => ["Men"]
  "Men, %"                => ["Men"]
  "Men%"                  => ["Men"]
  "York [000s]"           => ["York"]
  "Sales (real) %"        => ["Sales (real)", "Sales"]
  "Pay (men (full time))" => ["Pay"]
  "Sales (real) abroad"   => []
  "a)"                    => []
}

// `headings` are separated by bars.
fn under(headings: Str) -> Sheet {
  count = headings.split('|').list().size
  sheet_of(
    "Year\t{headings.replace("|", "\t")} | 2023{"\t1%".repeat(count)} | 2024{"\t2%".repeat(count)}"
  )
}

fn reply_under(headings: Str, text: Str) -> Text {
  reply_in(under(headings), text).replace(" between 2023 and 2024", "")
}

test reply_under {
  "Men (%)|Women (%)", "Men rose, and Women"                  => "That names Women (%) and Men (%). Make a claim about one of them."
  "Men (%)|Women (%)", "Men (%) rose, unlike Women"           => "Men (%) rose | unlike women"
  "Men's (%)|Women's (%)", "Men's rose"                       => "Men's (%) rose"
  "Sales (cash)|Sales (real)", "Sales rose"                   => "“Sales” is short for Sales (cash) and Sales (real). Give one of those in full."
  "Sales (cash) %|Sales (real) %", "Sales (real) rose"        => "Sales (real) % rose"
  "Sales|Sales (real)", "Sales rose as sales do"              => "Sales rose | do"
  "York|New York (est)", "New York rose"                      => "New York (est) rose"
  "York (est)|Hull (est)|Total", "York has the highest total" => "York (est) ranked highest in 2024 | total"
  "York (est)|Hull (est)|Total", "Total rose"                 => "Total rose"
  "York (est)|Total (est)", "York has the highest total"      => "York (est) ranked highest in 2024 | total"
  "High (°C)|Low (°C)", "Low hit a record high"               => "Low (°C) hit a record high in 2024"
  "High (°C)|Low (°C)", "Low (°C) hit a record high"          => "Low (°C) hit a record high in 2024"
  "A (%)|B (%)", "B hit a record"                             => "B (%) hit a record high in 2024"
  "Growth (%)|Inflation (%)", "In 2024 growth fell"           => "Growth (%) fell"
  "Under 25 (%)|Over 65 (%)", "Joblessness for Over 65 rose"  => "Over 65 (%) rose | joblessness"
  "Falls (%)", "Falls rose"                                   => "Falls (%) rose"
  "(est)|%", "It rose"                                        => "Say who it's about. The table has (est) and %."
}

test "a lone series' short name doesn't break up what's measured" {
  var sheet = under("Homes (%)")
  sheet.units.measure = "low cost homes"
  expect reply_in(sheet, "Low cost homes rose")
    == "Low cost homes in Homes (%) rose between 2023 and 2024"
}

const claims = "[rose|fell to 65|rose by 10k|doubled|was over 65|hit a record low|hit a high|has the most|has the highest total|grew fastest|rose every year|fell by half] [|in 2024|since 2020|over 5 years|last year]"

test "a short name is read as its heading is, and takes none of the claim's own words" (
  picks: List<u8>,
) {
  ending = each(" (%)", " %", " (thousands)", " [est] (%)")
  (name, rival) = each(
    ("York", "New York"),
    ("New York", "York"),
    ("Low", "High"),
    ("A", "Total"),
    ("Over 65", "65"),
    ("Half", "2020"),
    ("10k", "5 years"),
  )
  sheet = under("{name}{ending}|{rival}{ending}")
  said = drawn(claims, picks)
  expect (said, reply_in(sheet, "{name} {said}"))
    == (
      said,
      reply_in(under("Hull{ending}|Bath{ending}"), "Hull{ending} {said}").replace("Hull", name),
    )
}

test "where a lone series isn't named, a claim is read the same under any heading" (
  picks: List<u8>,
) {
  name = each("Low", "High", "A", "Over 65", "65", "2020", "10k", "5 years", "Fell", "Half")
  text = "It {drawn(claims, picks)}"
  expect (text, tested_in(under("{name} (est)"), text))
    == (text, tested_in(under("Hull (est)"), text))
}

test "no heading makes it panic" (heading: Text) {
  for name in short_names("{heading}{each("", ")", "%", " [x]")}") {
    expect name.size < heading.size + 4
  }
}
