// Requests to try the page with. Their places and figures are made up.
import ./reading/headline
import ./reading/table
import ./rules/request { Details, Request }
import ./rules/sheet { Sheet, Units }

pub data Example {
  key story: Text,
  // The claim that's shown on its card, and what's wrong with it.
  teaser: Text,
  snag: Text,
  table: Text,
  units: Units,
  claims: List<Text>,
}

pub const all: List<Example> = [
  Example {
    story: "Bike theft",
    teaser: "Northgate has the most bike thefts",
    snag: "Not per person, it doesn't.",
    table: """
      Year,Northgate,Harbor,Old Town,Westfield
      2015,412,305,268,96
      2016,438,322,291,104
      2017,455,351,340,99
      2018,431,338,312,121
      2019,470,366,298,133
      2020,388,,240,118
      2021,520,371,276,152
      2022,655,402,305,170
      2023,790,455,322,196
      2024,861,498,340,214
      Population,148000,61500,23800,54200
      """,
    units: Units { measure: "bike thefts", label: "reports to police" },
    claims: [
      "Northgate has doubled since 2015",
      "Northgate rose 9% to 861 in 2024",
      "Northgate is the fastest growing",
      "Old Town is at a record high",
      "Harbor is the highest in ten years",
      "Northgate has the most",
    ],
  },
  Example {
    story: "Jobless rate",
    teaser: "Unemployment rose 2%",
    snag: "It rose two points, which is 50%.",
    table: """
      Quarter,Unemployment
      Q1 2023,4.3%
      Q2 2023,4.1%
      Q3 2023,4.2%
      Q4 2023,4.0%
      Q1 2024,4.4%
      Q2 2024,4.9%
      Q3 2024,5.6%
      Q4 2024,6.0%
      """,
    units: Units { measure: "unemployment", label: "% of the workforce", kind: :percentage },
    claims: ["Highest in two years", "Rose for the fourth straight quarter", "Rose 2% in a year"],
  },
  Example {
    story: "River flooding",
    teaser: "The river hit a record high",
    snag: "The table skips two years.",
    table: """
      Year,Peak river level
      2013,4.12
      2014,4.87
      2015,3.95
      2016,4.40
      2019,4.61
      2020,5.02
      2021,4.33
      2022,4.75
      2023,4.58
      2024,5.31
      """,
    units: Units { measure: "peak river level", label: "meters", kind: :average },
    claims: ["Rose more than 25% since 2013", "Hit a record high"],
  },
]

pub fn Example.request(self) -> Request {
  pasted = table.read(@table) catch _ { panic("an example's table can be read") }
  var request = Request(Sheet { ..pasted.sheet, units: @units })
  request.details = Details {
    story: @story,
    source: "Made-up figures, for this example",
    reporter: "Sam Okafor",
    deadline: "Today, 5 p.m.",
  }

  for text in @claims {
    request.add(headline.read(text, request.sheet).statement catch _ {
      panic("an example's claim can be read")
    })
  }

  request.approve(request.claims[0].id)
  request
}
