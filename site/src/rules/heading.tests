fn of_heading(text: Str) -> Magnitude { magnitude(Units {}, text) }

test of_heading {
  "Passengers (thousands)"  => :thousand
  "Passengers, in Millions" => :million
  "Million passengers"      => :million
  "Sales 2024 (bn)"         => :billion
  "Group A (millions)"      => :million
  "Sales £m"                => :million
  "Sales (US$ billion)"     => :billion
  "Jobs ('000)"             => :thousand
  "Jobs (000s)"             => :thousand
  "Passengers"              => :ones
  "Thousand Oaks"           => :ones
  "Vitamin K"               => :ones
  "Deaths per million"      => :ones
  "Deaths (per 100,000)"    => :ones
  "Homes over £1 million"   => :ones
  "Homes (over £1m)"        => :ones
}

test "the units come before the heading, and percentages are never in millions" {
  expect magnitude(Units { label: "£bn" }, "Sales (millions)") == :billion
  expect magnitude(Units { label: "£", measure: "Sales (thousands)" }, "York") == :thousand
  expect magnitude(Units { label: "%", kind: :percentage }, "Sales (millions)") == :ones
}

test without_magnitude {
  "millions"                  => ""
  "in millions"               => ""
  "£m"                        => "£"
  "£'000"                     => "£"
  "£ thousands"               => "£"
  "thousands of cars"         => "cars"
  "million tonnes"            => "tonnes"
  "passengers (in thousands)" => "passengers"
  "parts per million"         => "parts per million"
}

test "no units make it panic" (before: Text, after: Text) {
  label = "{before}{each("", " £m ", "(’000")}{after}"
  expect (magnitude(Units { label }, "") == :ones) == (without_magnitude(label) == label)
}

fn rate_in(label: Str) -> (Int, Bool)? {
  found = try rate_of_series(Units { label }, "York")
  (found.count, found.noun != :other)
}

test rate_in {
  "thefts per 100,000 people" => (100_000, true)
  "Thefts (per 100k)"         => (100_000, true)
  "deaths per million"        => (1_000_000, true)
  "per 1.5 million residents" => (1_500_000, true)
  "£ per head"                => (1, true)
  "per 1,000 live births"     => (1000, false)
  "cases per month"           => none
  "per cent"                  => none
}

test is_called_a_rate {
  "Thefts per 100,000 people"             => true
  "Thefts (per 100k)"                     => true
  "Thefts per year per 1,000"             => true
  "Thefts per hundred thousand residents" => true
  "Deaths per 1,000 births"               => true
  "£ per person"                          => true
  "Per-capita income*"                    => true
  "Theft RATE"                            => true
  "Crime rates, 2024"                     => true
  "Theft\u{a0}rate†"                      => true
  "theft_rate"                            => true
  "Thefts"                                => false
  "Pirate attacks"                        => false
  "Rateable homes"                        => false
  "Cases per month"                       => false
  "Visits per year by older people"       => false
  "Upper Head"                            => false
}
