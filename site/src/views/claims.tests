import test_tabs { BrowserTab, css, open_tab }
import ../helpers { add_claim, enter, figures, start_with, towns_with_gaps }

with test_tabs

const doubled = "York doubled between 2020 and 2024"
const streak = "Hull rose every year between 2022 and 2024"

fn with_two_approved() -> BrowserTab {
  tab = start_with(towns_with_gaps)
  for text in [doubled, streak] {
    add_claim(tab, text)
    tab.click("Approve: {text}")
  }

  tab
}

test "a claim is read back and judged before it's added" {
  tab = start_with(towns_with_gaps)
  tab.type("New claim", "Thefts doubled")
  expect tab.is_visible("Say who it's about. The table has York and Hull.")
    and tab.is_disabled("Add claim")
  tab.type("New claim", "hull has doubled")
  expect tab.texts(css(".heard strong")) == ["Hull doubled between 2018 and 2024"]
  expect tab.is_visible("It went from 80 in 2018 to 135 in 2024, a rise of 55, or 68.8%.")
  tab.click("Add claim")
  add_claim(tab, "Hull doubled since 2018")
  expect tab.texts(css(".claim h3")) == ["Hull doubled between 2018 and 2024"]
  expect tab.value("New claim") == ""
}

test "every starting point can be added as it is" {
  set_time_limit(120s)
  tab = start_with(each(towns_with_gaps, "City,Thefts\nYork,3\nHull,4", "Month,Rain\nJan 2024,1\nFeb 2024,2"))
  starters = tab.texts(css(".starters button"))
  for words in starters {
    tab.click(words)
    tab.click("Add claim")
  }

  expect tab.count(css(".claim")) == starters.size and starters.size >= 2
}

test "a rejected claim shows what contradicts it, even when it's folded, and can't be approved" {
  tab = start_with(towns_with_gaps)
  add_claim(tab, "Hull has the most")
  add_claim(tab, doubled)
  expect figures(tab, ".claim.bad", 4) == ["York|90|2,000|45.0", "Hull|135|9,000|15.0"]
  expect tab.count(css(".approve")) == 1 and tab.count(css(".bad .approve")) == 0
}

test "the open claim's figures are marked in the table" {
  tab = start_with(towns_with_gaps)
  add_claim(tab, "York highest in 4 years in 2023")
  expect tab.count(css(".numbers .used")) == 4
    and tab.name_of(css(".numbers .against")) == "York in 2021"
}

test "a record waits for its missing years to be filled in" {
  tab = start_with(towns_with_gaps)
  add_claim(tab, "Hull at a record high")
  expect tab.texts(css(".claim .reason"))
    == ["Hull has no figure for 2019 and 2021. A record can't be confirmed across a gap."]
  enter(tab, "Hull in 2019", "85")
  expect tab.count(css(".approve")) == 0
  enter(tab, "Hull in 2021", "95")
  expect tab.count(css(".approve")) == 1
  expect figures(tab, ".claim", 2)
    == ["2018|80", "2019|85", "2020|90", "2021|95", "2022|100", "2023|120", "2024|135"]
}

test "a suggestion takes the failed claim's place" {
  tab = start_with(towns_with_gaps)
  add_claim(tab, "Hull doubled")
  tab.click("Hull rose 69% between 2018 and 2024")
  expect tab.texts(css(".claim.good h3")) == ["Hull rose 69% between 2018 and 2024"]
  expect tab.count(css(".claim")) == 1
}

test "editing a number withdraws the approval that rested on it, and says what changed" {
  tab = with_two_approved()
  enter(tab, "York in 2022", "61")
  expect tab.is_checked("Approve: {doubled}")
  enter(tab, "York in 2024", "91")
  expect not tab.is_checked("Approve: {doubled}") and tab.is_checked("Approve: {streak}")
  expect tab.texts(css(".withdrawn")) == ["Approval withdrawn. York in 2024 changed from 90 to 91."]
  expect tab.is_visible("Withdrew the approval of 1 claim.")

  enter(tab, "York in 2024", "90")
  tab.reload()
  expect not tab.is_checked("Approve: {doubled}")
  tab.click("Approve: {doubled}")
  expect tab.is_checked("Approve: {doubled}") and tab.count(css(".withdrawn")) == 0
}

test "new units withdraw every approval, and a new source doesn't" {
  tab = with_two_approved()
  enter(tab, "Source", "The council")
  expect tab.count(css(".withdrawn")) == 0
  enter(tab, "Units", "thousands")
  expect tab.count(css(".withdrawn")) == 2
}

test "two tabs can work on one request, and an edit in one withdraws the other's approval" {
  tab = with_two_approved()
  other = open_tab(tab.address())
  tab.type("Hull in 2018", "81")
  enter(other, "Hull in 2023", "121")
  tab.press("enter")
  expect not tab.is_checked("Approve: {streak}") and tab.is_checked("Approve: {doubled}")
  expect (other.value("Hull in 2018"), tab.value("Hull in 2023")) == ("81", "121")
}

test "a series that's left out of rankings isn't a rival, and the claim says so" {
  tab = start_with("City,Thefts\nYork,5\nHull,4\nEngland,90")
  add_claim(tab, "York has the most")
  expect tab.count(css(".claim.bad")) == 1
  tab.click("Ranking 3 of 3")
  tab.click(test_tabs.role(:menuitemcheckbox, "England"))
  expect tab.count(css(".claim.good")) == 1 and tab.is_visible("The ranking leaves out England.")
}

test "a national average starts out unranked" {
  tab = start_with("Year,York,Hull,National average\n2023,5,6,9\n2024,7,6,10")
  add_claim(tab, "York has the most")
  expect tab.texts(css(".claim.good .reason"))
    == ["York (7) is the highest of 2. Next comes Hull (6)."]
  expect tab.texts(css(".cautions li")).has("The ranking leaves out National average.")
}

test "rewording can be given up, or saved at the cost of the approval" {
  tab = with_two_approved()
  tab.click("More for: {doubled}")
  tab.click("Reword")
  expect tab.value("New wording") == doubled and tab.is_focused("New wording")
  tab.type("New wording", "York tripled")
  tab.press("escape")
  expect tab.is_checked("Approve: {doubled}")
  tab.click("More for: {doubled}")
  tab.click("Reword")
  enter(tab, "New wording", "York tripled")
  expect not tab.is_checked("Approve: York tripled between 2018 and 2024")
}

test "a removed claim can be put back, without its approval" {
  tab = with_two_approved()
  tab.click("More for: {doubled}")
  tab.click("Remove")
  expect tab.texts(css(".claim h3")) == [streak]
  tab.click("Undo")
  expect tab.texts(css(".claim h3")) == [doubled, streak]
    and not tab.is_checked("Approve: {doubled}")
}

test "the open claim's chart is drawn from its own series, and follows an edit" {
  tab = start_with("Year,York,Hull\n2021,1,10\n2022,1,\n2023,1,20\n2024,1,30")
  add_claim(tab, "Hull at a record high")
  expect tab.count(css("polyline")) == 2 and tab.texts(css(".gap")) == ["No figure"]
  enter(tab, "Hull in 2022", "40")
  expect tab.attribute(css("polyline"), "points")
    == "12.50,75.00 37.50,0.00 62.50,50.00 87.50,25.00"
  expect tab.texts(css(".callout.against")) == ["40"]

  add_claim(tab, "York grew fastest")
  expect tab.count(css("polyline")) == 0
  expect tab.texts(css(".bar span")) == ["Hull", "+200%", "York", "0%"]
}

test "an approval goes as soon as its figure is typed over, and the next click still lands" {
  tab = with_two_approved()
  tab.type("Hull in 2023", "1210")
  expect tab.value("Hull in 2023") == "1210" and tab.count(css(".withdrawn")) == 1
  tab.click("Approve: {doubled}")
  expect tab.value("Hull in 2023") == "1,210" and not tab.is_checked("Approve: {doubled}")
}

test "taking a suggestion that's already approved leaves it approved" {
  in_total = "Northgate ranked highest for total bike thefts in 2024"
  tab = open_tab("/")
  tab.click("Open the example: Bike theft")
  add_claim(tab, in_total)
  tab.click("Approve: {in_total}")
  tab.click(css(".suggestions button", text: in_total))
  expect tab.is_checked("Approve: {in_total}") and tab.is_visible("2 of 6 claims approved")
}

test "a lone series gets a field for its population once a claim quotes a rate" {
  said = "Thefts stood at 45 per 1,000 people in 2024"
  tab = start_with("Year,Thefts\n2023,80\n2024,90")
  add_claim(tab, said)
  expect tab.texts(css(".claim .reason")) == ["The table has no population for Thefts."]
  enter(tab, "The population of Thefts", "2000")
  tab.click("Approve: {said}")
  expect figures(tab, ".claim", 4) == ["Thefts|90|2,000|45.0"]
}

test "one starting point quotes the latest figure" {
  tab = start_with("Year,Rent\n2023,£1900\n2024,£2020")
  tab.click("stood at £2,020")
  tab.click("Add claim")
  expect tab.texts(css(".claim.good h3")) == ["Rent stood at £2,020 in 2024"]
}
