// Tables and headlines for the tests of how claims are read.

pub const jobless = "Year,Unemployment\n2021,5.4%\n2022,3.5%\n2023,4.0%\n2024,6.0%"

pub const prices =
  "Month,Inflation\nAug 2024,3.0%\nSep 2024,1.7%\nOct 2024,2.3%\nNov 2024,2.6%\nDec 2024,2.5%"

pub const thefts = "Year,York,Hull\n2019,300,200\n2020,450,210\n2021,400,220\n2022,480,230\n2023,520,240\n2024,500,250"

// York has one dip, and Hull has none.
pub const rising_thefts = "Year,York,Hull\n2019,300,200\n2020,450,210\n2021,400,220\n2022,600,230\n2023,620,240\n2024,640,250"

pub const with_populations =
  "City,2023,2024,% change,Total population\nYork,90,100,11.1,1000000\nHull,15,20,33.3,50000"

pub const two_towns = "Year,York,Hull\n2019,420,620\n2020,900,600\n2021,640,650\n2022,720,700\n2023,790,740\n2024,861,755\nPopulation,210000,340000"

pub const jobless_dip = "Year,Unemployment\n2020,6.4%\n2021,5.1%\n2022,3.9%\n2023,4.4%\n2024,6.0%"

pub const passengers = "Year,Passengers\n2022,4000000\n2023,5520000\n2024,6140000"

pub const passengers_in_thousands = "Year,Passengers (thousands)\n2022,4000\n2023,5520\n2024,6140"

// It rises by half a point, and then by 1.6.
pub const small_rises = "Year,Unemployment\n2022,3.5%\n2023,4.0%\n2024,5.6%"

pub const wage_growth = "Year,Wage growth (%)\n2021,4.0\n2022,6.0\n2023,7.2\n2024,5.4"

// Nothing in it says what the percentages are of.
pub const two_countries = "Year,UK,France\n2022,4.3%,2.6%\n2023,0.4%,0.9%\n2024,1.1%,1.2%"

// York's last rise is its smallest, and Hull is always higher.
pub const small_last_rise = "Year,York,Hull\n2022,700,930\n2023,790,940\n2024,791,950"

// It fell over the whole period, and rose in the last month.
pub const inflation = "Month,Inflation\nAug 2024,4.0%\nSep 2024,1.7%\nOct 2024,2.3%\nNov 2024,2.6%"

// York's figures look like years.
pub const like_years = "Year,York,Hull\n2021,940,650\n2022,1720,700\n2023,1790,740\n2024,1961,755"

// Makes a headline by choosing one of the alternatives in each pair of brackets.
pub fn drawn(pattern: Str, picks: [u8]) -> Text {
  var text = ""
  for at, piece in pattern.replace("]", "[").split('[').list() {
    choices = piece.split('|').list()
    text.add(choices[Int(picks.get(at / 2) else 0) % choices.size])
  }

  text
}
