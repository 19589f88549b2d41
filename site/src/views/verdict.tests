// Reads each kind of rejection's figures back from the form, the brief, its text and its link.
import test_tabs { css, open_tab }
import ../helpers { figures }
import ../link
import ../reading/headline
import ../rules/helpers as rules { sheet_of }
import ../rules/judge { judge }
import ../rules/request { Request }
import ../rules/verdict { Fault }
import ../words/brief

with test_tabs

// Its rows were worked out by hand.
data Case { table: Text, said: Text, rows: List<Text> }

const jobless = "Year,York | 2023,4% | 2024,6.5%"

// A new kind of fault won't compile until it has a case here.
fn case_of(fault: Fault) -> Case {
  match fault {
    :beaten => Case {
      table: "Year,York,Hull,Bath | 2023,100,10,50 | 2024,140,15,51",
      said: "York grew fastest",
      rows: ["Hull|10|15|+50%", "York|100|140|+40%"],
    }
    :tied => Case {
      table: "Year,York | 2022,7.25 | 2023,5 | 2024,7.25",
      said: "York hit a record high",
      rows: ["2022|7.25", "2024|7.25"],
    }
    :not_tied => Case {
      table: "City,Balance | York,-£30 | Hull,£4",
      said: "York is joint lowest",
      rows: ["York|-£30", "Hull|£4"],
    }
    :reversed_per_person => Case {
      table: "City,Thefts,Population | York,90,9000 | Hull,40,2000",
      said: "York has the most",
      rows: ["Hull|40|2,000|20.0", "York|90|9,000|10.0"],
    }
    :wrong_direction => Case {
      table: "Year,York | 2021,10 | 2022,8 | 2023,9 | 2024,9",
      said: "York rose every year",
      rows: ["2022|10|8|-20%", "2024|9|9|0%"],
    }
    :wrong_size => Case {
      table: "Year,York | 2023,10000 | 2024,29999",
      said: "York tripled",
      rows: ["York|10,000|29,999|+199.99%"],
    }
    :points_called_percent => Case {
      table: jobless,
      said: "York rose 2.5%",
      rows: ["York|4.0%|6.5%|+2.5|+62.5%"],
    }
    :percent_called_points => Case {
      table: jobless,
      said: "York rose 62.5 points",
      rows: ["York|4.0%|6.5%|+2.5|+62.5%"],
    }
    :not_percentages => Case {
      table: "Year,York | 2023,4 | 2024,6",
      said: "York rose 2 points",
      rows: ["York|4|6|+50%"],
    }
    :not_crossed => Case { table: jobless, said: "York passed 3%", rows: ["2023|4.0%"] }
    :wrong_figure => Case {
      table: jobless,
      said: "York stood at 6.4% in 2024",
      rows: ["2024|6.5%"],
    }
  }
}

fn request_with(table: Str, said: Str) -> Request {
  var request = Request(sheet_of(table))
  request.add(headline.read(said, request.sheet).statement)
  request
}

test "every kind of rejection has its figures on the form, and in each form of the brief" {
  set_time_limit(120s)
  fault = each(Fault.all)
  Case { table, said, rows } = case_of(fault)
  request = request_with(table, said)
  expect judge(request.claims[0].statement, request.sheet) is :rejected(objection)
    and objection.fault == fault

  (_, held_back) = brief.draw_up(request).text().cut_text("THE CHART SHOULD NOT SAY")
  expect (held_back else "").ends_with(rows.map(row => "\n  {row.replace("|", " | ")}").join(""))

  width = rows[0].split('|').list().size
  tab = open_tab("/#{link.to_fragment(request)}")
  expect figures(tab, ".refused", width) == rows
  tab.click("Edit a copy")
  expect figures(tab, ".claim.open", width) == rows
  tab.click(css(".claim button", text: "Chart"))
  expect figures(tab, ".claim:not(.open)", width) == rows
  tab.click("Brief for the desk")
  expect figures(tab, ".refused", width) == rows
}

test "a long rejection can be scrolled to its end, and is printed whole" {
  set_time_limit(120s)
  rows = List.filled_by(120, at => "Town {120 - at}|{120 - at}")
  table = "City,Thefts\n{rows.join("\n").replace("|", ",")}"
  tab = open_tab("/#{link.to_fragment(request_with(table, "Town 1 has the most"))}")
  tab.scroll_by(css(".exhibit"), 0, 100_000)
  expect figures(tab, ".refused", 2).last() == "Town 1|1"
  tab.set_printing(true)
  expect figures(tab, ".refused", 2) == rows
}

test "a brief is printed with all its rows, however far they've been scrolled" {
  set_time_limit(120s)
  rows = List.filled_by(120, at => "Town {120 - at}|{120 - at}")
  table = "City,Thefts\n{rows.join("\n").replace("|", ",")}"
  (said, section) =
    each(("Town 1 has the most", ".refused"), ("Town 120 has the most", ".statement"))
  var request = request_with(table, said)
  request.approve(1)
  tab = open_tab("/#{link.to_fragment(request)}")
  tab.scroll_by(css(".exhibit"), 0, each(0.0, 1000.0, 100_000.0))
  tab.set_printing(true)
  expect figures(tab, section, 2) == rows
}

test "the brief's figures are under their headings" {
  set_time_limit(120s)
  tab = open_tab("/#{link.to_fragment(request_with(jobless, "York fell"))}")
  heading = tab.bounding_box(css(".exhibit thead th:last-child"))
  expect tab.bounding_box(css(".exhibit tbody td:last-child")).x == heading.x
}
