import ../rules/helpers { about, highest, joint_highest, lowest, sheet_of }
import ../rules/statement { Check }

fn said(check: Check) -> Text {
  units = Units { measure: "thefts", label: "reports" }
  write(about("York", check), Sheet { ..sheet_of("Year,York,Hull | 2024,1,2"), units })
}

test "each kind of claim has a sentence" {
  span = helpers.between(2019, 2024)
  expect said(:change(span, :down, none)) == "Thefts in York fell between 2019 and 2024"
  expect said(:multiple(span, :nearly, :tripled))
    == "Thefts in York nearly tripled between 2019 and 2024"
  expect said(:streak(span, :up)) == "Thefts in York rose every year between 2019 and 2024"
  expect said(:record(2024, :ever, lowest)) == "Thefts in York hit a record low in 2024"
  expect said(:record(2024, :last(8), joint_highest))
    == "Thefts in York matched an 8-year high in 2024"
  expect said(:fastest(span, joint_highest))
    == "Thefts grew joint fastest in York between 2019 and 2024"
  expect said(:rank(2024, :per_person, lowest))
    == "York ranked lowest for thefts per person in 2024"
  expect said(:rank(2024, :in_total, highest)) == "York ranked highest for total thefts in 2024"
}

test "a size says whether it's in percent, points or units" {
  units = Units { label: "reports" }
  expect size_of(Stated { hedge: :about, amount: 12.5, scale: :percent }, units) == "roughly 12.5%"
  expect size_of(Stated { hedge: :plain, amount: 1, scale: :points }, units) == "1 percentage point"
  by_units = Stated { hedge: :more_than, amount: 2000, scale: :units }
  expect size_of(by_units, units) == "by more than 2,000 reports"
  expect size_of(by_units, Units { label: "£" }) == "by more than £2,000"
}

test "a table of one series isn't named twice, and months are counted in years where they can be" {
  sheet = sheet_of("Month,Rainfall | Mar 2024,1")
  march = 2024 * 12 + 2
  expect write(about("Rainfall", :record(march, :last(24), highest)), sheet)
    == "Rainfall hit a 2-year high in Mar 2024"
  expect write(about("Rainfall", :record(march, :last(18), highest)), sheet)
    == "Rainfall hit an 18-month high in Mar 2024"
}
