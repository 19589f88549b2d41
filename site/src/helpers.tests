// Steps that many of the page's tests take.
import test_tabs { BrowserTab, css, open_tab }

// Hull has no figure for 2021, and the table skips 2019.
pub const towns = "Year,York,Hull\n2018,30,80\n2020,40,90\n2021,70,n/a\n2022,60,100\n2023,70,120\n2024,90,135\nPopulation,2000,9000"

pub fn start_with(table: Str) -> BrowserTab {
  tab = open_tab("/")
  tab.type("Paste your table", table)
  tab.click("Start the request")
  tab
}

// Each row of the table of numbers, with bars between its cells.
pub fn grid(tab: BrowserTab) -> List<Text> {
  labels = tab.texts(css(".numbers tbody tr:has(input) > :first-child"))
  width = tab.count(css(".numbers input")) / labels.size
  List.filled_by(labels.size, row => {
    cells = List.filled_by(width, column => tab.value(css("#cell-{row}-{column}")))
    "{labels[row]}|{cells.join("|")}"
  })
}

// Types into a field, presses Enter and leaves it.
pub fn enter(tab: BrowserTab, field: Str, text: Str) {
  tab.type(field, text)
  tab.press("enter")
  tab.press("tab")
}

pub fn add_claim(tab: BrowserTab, text: Str) { enter(tab, "New claim", text) }

// Each row of the tables of figures inside `selector`, with their cells separated by bars.
pub fn figures(tab: BrowserTab, selector: Str, width: Size) -> List<Text> {
  tab.texts(css("{selector} .exhibit tbody span")).chunks(width).map(cells => cells.join("|"))
}
