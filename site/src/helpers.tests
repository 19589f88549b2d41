// Steps that many of the page's tests take.
import test_tabs { BrowserTab, css, open_tab }

// Hull has no figure for 2021, and the table skips 2019.
pub const towns_with_gaps = "Year,York,Hull\n2018,30,80\n2020,40,90\n2021,70,n/a\n2022,60,100\n2023,70,120\n2024,90,135\nPopulation,2000,9000"

pub fn start_with(table: Str) -> BrowserTab {
  tab = open_tab("/")
  tab.type("Paste your table", table)
  tab.click("Start the request")
  tab
}

pub fn replace_with(tab: BrowserTab, table: Str) {
  tab.click("Paste a new table")
  tab.paste("Paste your table", table)
  tab.click("Replace the table")
}

// Each row of the table of numbers, with bars between its cells.
pub fn grid(tab: BrowserTab) -> List<Text> {
  labels = tab.texts(css(".numbers tbody tr:has(input) > :first-child"))
  width = tab.count(css(".numbers input")) / labels.size
  List.filled_by(labels.size, row => {
    cells = List.filled_by(width, column => tab.value(css("#cell-{row}-{column}")))
    "{labels[row]}|{cells.join("|")}"
  })
}

// Types into a field, presses Enter and leaves it.
pub fn enter(tab: BrowserTab, field: Str, text: Str) {
  tab.type(field, text)
  tab.press("enter")
  tab.press("tab")
}

pub fn add_claim(tab: BrowserTab, text: Str) { enter(tab, "New claim", text) }

// Each row of the tables of figures inside `selector`, with their cells separated by bars.
pub fn figures(tab: BrowserTab, selector: Str, width: Size) -> List<Text> {
  tab.texts(css("{selector} .exhibit tbody span")).chunks(width).map(cells => cells.join("|"))
}

// Types a claim, and returns its verdict, or nothing if it's refused.
pub fn stamp(tab: BrowserTab, text: Str) -> Text {
  tab.type("New claim", text)
  tab.texts(css(".heard .stamp")).join("")
}

// Types a claim, and returns the reading and the verdict that it's given.
pub fn verdict_on(tab: BrowserTab, text: Str) -> Text {
  tab.type("New claim", text)
  tab.texts(css(".heard strong, .heard .stamp")).join(": ")
}

pub fn expect_right(tab: BrowserTab, texts: [Str]) {
  for text in texts { expect (text, stamp(tab, text)) == (text, "Checks out") }
}

// Adds a claim, and returns its verdict and then its rows.
pub fn rejection(tab: BrowserTab, text: Str, width: Size = 2) -> List<Text> {
  add_claim(tab, text)
  tab.texts(css(".claim.open.bad .stamp")) + figures(tab, ".claim.open", width)
}

// Types a claim that gets no verdict and can't be added, and returns what's said instead.
pub fn refusal_of(tab: BrowserTab, text: Str) -> Text {
  expect (text, stamp(tab, text)) == (text, "") and tab.is_disabled("Add claim")
  tab.texts(css(".preview p")).join("")
}

// The reason that's given for the claim that's being typed.
pub fn reason(tab: BrowserTab) -> Text { tab.texts(css(".heard .reason")).join("") }

// The wordings that a refusal gives in quotes.
pub fn wordings_in(refusal: Str) -> List<Text> {
  refusal.split_text("“").list()[1..].map(rest => Text(rest.cut_text("”").0))
}
