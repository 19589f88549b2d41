import ../rules/helpers { sheet_of }
import ../rules/sheet { Sheet }
import ../words/sentence
import ./headline
import ./hearing { heard, tested_in }
import ./samples { drawn, two_countries }

// The "#" stands for what the figures are called, in a heading or in what's measured.
const namings: List<(Text, Text)> = [
  ("UK", "GDP #"),
  ("UK", "#"),
  ("UK", "Real # in output"),
  ("UK #", ""),
  ("UK # (%)", ""),
  ("UK (annual #)", ""),
]

fn called(noun: Str, naming: (Text, Text)) -> Sheet {
  var sheet = sheet_of(two_countries.replace("UK", naming.0.replace("#", noun)))
  sheet.units.measure = naming.1.replace("#", noun)
  sheet
}

const about_the_figures: List<Text> = [
  "[#|GDP #|the # rate] [was|hit|stood at|topped|passed|was under|was nearly] [1.1%|50%|-2|0.4]",
  "[#|GDP #|its #] [rose|fell|is up|is down|grew] [|to 1.1%|from 4.3% to 0.4%|0.7 points|by 175%]",
  "# [doubled|halved|rose every year|fell for two years|fell below 1%|rose fastest|fell joint fastest]",
  "[had|saw|hit] [record #|the highest #|the lowest #|the most #|higher #|lower #|#] [|of 1.1%|at 4.3%]",
  "[had|saw] [1.1%|nearly 1%|zero|a record 4.3%] [|GDP|annual] #[|, up on 2022|, a record low]",
  "saw [a|the fastest|a 0.7 point] [rise|fall] in # [|of 0.7 points|to 1.1%]",
]

test "growth is read just as any other name for the figures would be" (picks: List<u8>) {
  naming = each(namings)
  (sheet, twin) = (called("growth", naming), called("inflation", ("UK", "#")))
  for pattern in about_the_figures {
    text = drawn("{pattern} [|in 2024|in 2023|since 2022]", picks)
    expect (text, tested_in(sheet, "{naming.0}: {text}".replace("#", "growth")))
      == (text, tested_in(twin, "UK: {text}".replace("#", "inflation")))
  }
}

test "a claim that doesn't say growth gets no verdict from figures that are growth" (
  picks: List<u8>,
) {
  sheet = called("growth", ("UK", each("GDP #", "#", "Real # in output", "GDP-#, annual")))
  noun = each("", "output", "regrowth", "growing")
  for pattern in about_the_figures {
    text = "UK {drawn(pattern, picks).replace("#", noun)}"
    expect (text, tested_in(sheet, text)) == (text, none)
  }
}

test "the fastest growth is never tested as the fastest rise in it" (picks: List<u8>) {
  naming = each(namings)
  text = drawn(
    "{naming.0} [had the fastest #|has the joint quickest GDP #|# was fastest|was fastest for #|# is up, the fastest][| in 2024|, up on 2023| rising]",
    picks,
  )
  expect tested_in(called("growth", naming), text.replace("#", "growth")) is none
}

const beside_prices = "Year,Pay growth,Prices | 2023,7%,6% | 2024,5%,7%"

test heard {
  beside_prices, "Pay growth fell fastest"       => "Pay growth fell fastest between 2023 and 2024"
  beside_prices, "Prices saw growth"             => "Prices rose between 2023 and 2024"
  beside_prices, "Prices had the fastest growth" => "Prices grew fastest between 2023 and 2024"
  "Year,Growth | 2023,7 | 2024,5", "It fell"     => "Growth fell between 2023 and 2024"
  "Year,Regrowth | 2023,7% | 2024,5%", "It fell" => "Regrowth fell between 2023 and 2024"
}

test "the wording to try is read, whichever figures the table has" {
  table = each(
    "Year,UK,France | 2023,1%,2% | 2024,-0.50%,2%",
    "Year,UK,France | 2023,1%,2% | 2024,,2%",
    "Year,UK,France | 2023,,2% | 2024,n/a,2%",
    "Country,Rate | UK,1% | France,2%",
  )
  var sheet = sheet_of(table)
  sheet.units.measure = "growth"
  refusal = headline.read("UK is highest", sheet).statement.series catch problem { problem.reason }
  wording = (refusal.cut_text("Try “").1 else "").trim_suffix("”.")
  expect sentence.write(headline.read(wording, sheet).statement, sheet) == wording
}
