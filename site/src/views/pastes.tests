// What the page makes of a paste, or of one paste after another.
import test_tabs { css, open_tab }
import ../helpers { add_claim, enter, replace_with, stamp, start_with, verdict_on }

with test_tabs

const split_quarters = """
  Year,Quarter,Sales
  2023,Q3,500
  2023,Q4,110
  2024,Q1,600
  2024,Q2,n/a
  2024,Q3,400
  2024,Q4,130
  """

test "a table whose dates are split over two cells is refused" {
  tab = open_tab("/")
  for table in [
    split_quarters,
    "Year,Month,Sales\n2023,Dec,500\n2024,Jan,600\n2024,Dec,130",
    "Year,Q1,Q2,Q3,Q4\n2023,1,2,3,4\n2024,5,6,7,8",
    "Year,Jan,Feb,Mar,Annual\n2023,1,2,3,6\n2024,4,5,6,15",
    "Month,2023,2024\nJan,1,4\nFeb,2,5\nMar,3,6",
  ] {
    tab.type("Paste your table", table)
    expect tab.texts(css(".reading .danger")) == [
      "This table has its years apart from its quarters or months. Write each date in one cell, as “Q4 2024” or “Dec 2024”.",
    ]
    expect tab.is_disabled("Start the request")
  }
}

test "with each date in one cell, a quarter is compared with all the others" {
  tab = start_with(
    "Quarter,Sales\nQ3 2023,500\nQ4 2023,110\nQ1 2024,600\nQ2 2024,n/a\nQ3 2024,400\nQ4 2024,130"
  )
  expect stamp(tab, "Sales hit a record high in Q4 2024") == "Not so"
  expect stamp(tab, "Sales fell in Q4 2024") == "Checks out"
}

test "a lone month, a month among other names, and quarters with no years are still series" {
  tab = open_tab("/")
  for (table, summary) in [
    ("Year,December\n2023,1\n2024,2", "December, by year, for 2023 to 2024."),
    ("Year,Olivia,Amelia,May\n2024,3,2,1", "Olivia, Amelia and May, by year, for 2024."),
    ("Quarter,Sales\nQ1,1\nQ2,2", "Sales for Q1 and Q2."),
  ] {
    tab.type("Paste your table", table)
    expect tab.texts(css(".reading strong")) == [summary]
  }
}

test "a table of more series doesn't take on the old one's heading" {
  set_time_limit(120s)
  doubled = "Burglaries doubled between 2023 and 2024"
  tab = start_with("Year,Thefts\n2023,790\n2024,861")
  replace_with(tab, "Year,Thefts,Burglaries\n2023,790,100\n2024,861,210")
  expect verdict_on(tab, "Burglaries doubled") == "{doubled}: Checks out"
  enter(tab, "Units", "reports")
  add_claim(tab, "Burglaries doubled")
  tab.click("Approve: {doubled}")
  tab.click("Brief for the desk")
  expect tab.texts(css("figcaption")) == ["Reports"]
}

const in_pounds = "Year,York,Hull\n2023,£790,£500\n2024,£861,£510"
const other_places = "Year,York,Leeds\n2023,790,900\n2024,861,910"

test "a table of other places doesn't take on the old one's currency" {
  tab = start_with(in_pounds)
  replace_with(tab, other_places)
  expect tab.value("Units") == ""
  expect verdict_on(tab, "Leeds had 910") == "Leeds stood at 910 in 2024: Checks out"
}

test "units and a measure that were typed are kept after a reload, even if a paste gave them too" {
  set_time_limit(120s)
  tab = start_with(each(in_pounds.replace("£", ""), in_pounds))
  enter(tab, "Units", "")
  enter(tab, "Units", "£")
  enter(tab, "What's measured", "rent")
  tab.reload()
  replace_with(tab, other_places)
  expect (tab.value("What's measured"), tab.value("Units")) == ("rent", "£")
  expect verdict_on(tab, "Leeds had 910") == "Rent in Leeds stood at £910 in 2024: Checks out"
}
