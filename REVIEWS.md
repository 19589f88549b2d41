# Reviews

Bugs 1, 4, 5, 9 and 10 have since been fixed, and a stand-in no longer rejects a record. The rest are open.

## 2027-01-09, at eb46dec

I read the rules, their claims and the code round them, and drove the page in Chromium from tests that aren't committed. I tried:

- Some thirty odd pastes, and headings that carry a rate, a scale or a currency.
- Some eighty typed claims, and thousands of random ones, followed to their verdict, chart and link. None panicked.
- Stand-ins, editing a figure and putting it back, two tabs, a new paste, and full storage.
- 1,200 months of 16 series, and 3,100 counties, from the paste to the link. Each took under 15 s.

I saw no record confirmed across a gap, no approval outlast its numbers, and no stand-in without its mark. In the tables below, `|` is a tab.

### Bugs, worst first

**1. Figures that are already a rate are divided by the population again, which can reverse the ranking.**

    City|Thefts per 100,000 people|Population
    Leeds|900|800,000
    York|400|200,000
    Hull|600|270,000

- Input: "Leeds has the lowest rate", with "The figures are" as the paste left it.
- Right: rejected, since Leeds has the highest. README.md says that where the heading gives a rate, that's the figures' unit, and the page does confirm "Leeds had 900 per 100,000 people".
- Seen: it checks out, with no caution, even with the units "per 100,000 people". Approved, it's the brief's headline, with "Leeds (1.1 per 1,000 people) is the lowest of 3". The true "Leeds has the most thefts per 100,000 people" is rejected as "Reverses per person". Choosing "Rates, prices or averages" avoids it, but nothing asks for that.

**2. A ranking ignores the thousands, millions or billions in its series' headings.**

    Year|Health (£bn)|Arts (£m)
    2023|170|440
    2024|180|450

- Input: "Arts was highest in 2024, at £450m".
- Right: rejected or refused, since £450m is less than £180bn. The page reads both headings, and confirms "Health hit £180bn" and "Arts hit £450m".
- Seen: it checks out, with "Arts (£m) (450) is the highest of 2". "Health was highest in 2024" is rejected.

**3. A paste with several currencies turns them all into one, without a note.**

    Year|US|Japan|UK
    2023|$5.50|¥450|£4.20
    2024|$5.70|¥480|£4.60

- Input: "UK hit £4.60", and "Japan was highest in 2024".
- Right: the paste is refused, as a mix of percentages and counts is, or each figure keeps its currency. Pounds and yen are never given to the desk as dollars.
- Seen: the units become "$". The first claim checks out, and the brief's headline is "UK stood at $4.60 in 2024". The second checks out with "Japan ($480.0) is the highest of 3".

**4. In a table of thousands, a ranking per person gives the desk rates that are 1,000 times too small.**

    City|Jobless (thousands)|Population
    Leeds|40|800,000
    York|6|200,000

- Input: the units "people", and "Leeds has the most per person".
- Right: 5,000 and 3,000 per 100,000 people. The page itself confirms "Leeds had 5,000 per 100,000 people", and rejects "5 per 100,000 people".
- Seen: the verdict and the brief say "Leeds (5.0 per 100,000 people)", and the rows have 5.0 and 3.0 under "Per 100,000 people". The order is right.

**5. Some claims that README.md says are refused check out as another claim.**

    Year|York|Hull
    2019|100|900
    2020|300|910
    2021|500|920
    2022|700|930
    2023|790|940
    2024|791|950

| Input | Right | Seen |
|-|-|-|
| "York saw its biggest surge on record" | Refused, as a pace. 2024's rise is its smallest. "The biggest rise in five years" is refused | Checks out as "hit a record high", with no word named as unchecked. So do "biggest increases since 2020" and "largest climb since 2020", as 4-year highs |
| "York was highest in 2024, up on 2020" | Refused, as two claims. Without its last three words it's rejected, since Hull is higher | Checks out as "hit a 4-year high", with no word named |
| "Hull was sixth highest" | Refused, as a place that's neither first nor last | Checks out as "ranked highest", with "sixth" named. "4th highest" gets a verdict too |

**6. Populations in ten thousands or hundred thousands are read as thousands.**

    City|Thefts|Population (100,000s)
    Leeds|4,000|8
    York|600|2

- Input: "Leeds had 500 per 100,000 people".
- Right: it checks out, as Leeds has 800,000 people. Or else the column is left out and named.
- Seen: the population becomes 8,000, with no note. The claim is rejected, and "50,000 per 100,000 people" checks out. Under "Population (10,000)", 20 becomes 20,000.

**7. In a table with decimal commas, a corrected cell reads its comma as thousands.**

    Jahr;Benzin
    2022;1,926
    2023;1,849
    2024;1,795

- Input: correct 2024 to "1,796".
- Right: 1.796. The note under the table says "Read commas as decimal marks, so 1,5 is one and a half."
- Seen: it becomes 1,796.000, with that note still under it, and "Benzin hit a record high" checks out.

**8. A second block of rows under its own headings is filed under the first block's.**

    Year,York,Hull
    2021,10,90
    2022,11,91

    Year,Hull,York
    2023,92,12
    2024,93,13

- Input: "York quadrupled".
- Right: the paste is refused, or York goes from 10 to 13 and the claim is rejected.
- Seen: it checks out, with "from 10 in 2021 to 93 in 2024". The only note is "Left out “Year”."

### For the owner to decide

These may be deliberate, and README.md names or allows most of them. I saw each, and each could hurt.

- **A number in full isn't converted.** In bug 4's table, "Leeds had fewer than 10,000" checks out as "less than 10,000 people", and the true "Leeds had 40,000" is rejected.
- **A ranking with a stretch of time is read as a record.** In bug 5's table, "York has had the most for five years" checks out as "hit a 5-year high", with no word named. Hull had more every year.
- **A named word can reverse the headline, and the verdict is still "Checks out".** "York hit record lows" is read as a record high. In a table of months, "rose 4% in the year to March" and "an annual rise of 4% in March 2024" are tested from February, and passed where the year's change was a fall.
- **Only the word "growth" marks a table of changes.** Under "House prices change (%)", with 9.1, 7.3 and 2.5, "House prices fell" checks out with no word named.
- **A link can be too long to open.** For 3,100 counties over five years, it opened with one approved ranking, at 1.6 million characters. With two, at 2.26 million, the test browser couldn't open it. The page copies it with no warning.
- **A stand-in can be any age.** A rival's figure from 2000 confirmed a ranking for 2024. One from 2019 rejected "highest in four years" in 2024, so the brief forbids a claim that may be true.
- **Dots between thousands are read as decimal points,** unless something else in the paste says otherwise. With tabs, 861, 950 and 1.020 "hit a record low", with no note.
- **The first heading that looks like a population is used.** "Population 16-64" wins over "Population", and "Population 2001" over "Population 2021". The one that lost is named as left out.
- **Only a bare Total starts out unranked.** "Total (thousands)" is a rival, and rejects a true "York had the most".
- **Pasting the same table in another order withdraws a ranking's approval,** and says that the figures it's compared with changed.

## 2027-01-09, a second review, at 6d8dab8

The code is the same as above, so I looked where that review didn't, and didn't try its bugs again. I saw each bug and gap below in the built page, in Chromium. I tried:

- Tables whose dates are split over two columns, or that have a column of notes or of populations.
- A second paste over the first, real pastes into a cell, and changing the units.
- Some hundred typed claims, mostly comparisons, counts of years, "last" dates and currencies.
- The largest amounts and odd names, through a reload and the CSV download. No figure changed.
- Pictures of the form, and of the brief on a desktop, a phone and in its print style, with long names and 14-digit figures. Every stand-in kept its mark.
- 20,000 names, typed a key at a time. A key took up to 1.6 s, and the brief 8 s. A third approved ranking filled the storage, and the page said that it couldn't save.

I saw no panic, and no approval outlast its numbers. The bugs are numbered on from the first review's, and `|` is a tab.

### Bugs, worst first

**9. With the year and the quarter or month in separate columns, a false record is confirmed, even across a gap.**

    Year|Quarter|Sales
    2023|Q3|500
    2023|Q4|110
    2024|Q1|600
    2024|Q2|n/a
    2024|Q3|400
    2024|Q4|130

- Input: "Sales hit a record high in Q4 2024".
- Right: rejected, since three quarters beat 130, or else the paste is refused. Q2 2024 is missing too, so SPEC.md rules out confirming it.
- Seen: it checks out, with no word named. Approved, the brief's headline is "Sales in Q4 hit a record high in 2024", and its chart and rows have only 110 and 130. The true "Sales fell in Q4 2024" is rejected as "Wrong direction". The only hint is that the paste is summed up as "Q3, Q4, Q1 and Q2, by year". A table of Year, Month and Sales confirms a false record in the same way.

**10. A new paste takes on the old paste's heading or currency, so the desk is told that the figures are something else.** Start with the first table, and replace it with the second.

    Year|Thefts        Year|Thefts|Burglaries
    2023|790           2023|790|100
    2024|861           2024|861|210

- Input: "Burglaries doubled", with "What's measured" never touched.
- Right: "Burglaries doubled between 2023 and 2024". README.md says that a new paste keeps the units and the measure that were typed, and this one wasn't.
- Seen: the brief says "Thefts in Burglaries doubled between 2023 and 2024", and the chart of burglaries is captioned "Thefts". A "Thefts rose" that was approved before stays approved, as "Thefts in Thefts rose". Adding Hull to a table of York gives "Hull ranked highest for York".
- Also seen: after a paste of York and Hull in pounds, a paste of plain counts for York and Leeds keeps the "£". "Leeds had 910" checks out as "Leeds stood at £910".

**11. A column that's left out can make every comma a decimal mark.**

    Place|Notes|2023|2024
    York|1,2|900|1,200
    Hull||400|450

- Input: "York fell", and "Hull had the most".
- Right: both are rejected. The owner settled that one figure such as "1,23" sets the mark. This "1,2" is a list of footnotes, in a column that the page itself says it left out.
- Seen: 1,200 becomes 1.2, and both check out, the first as a fall of 99.9%. The page does give its note on decimal commas.

**12. Some dates and counts of years are dropped, or are tested as a size.** README.md says that a date is tested as it was typed, or the claim is refused, or those words are named. No word is named in any of these.

    Year|York          Quarter|York
    2019|100           Q2 2023|200
    2020|300           Q3 2023|300
    2021|500           Q4 2023|400
    2022|700           Q1 2024|350
    2023|790
    2024|791

| Input | Right | Seen |
|-|-|-|
| "York was higher in 2020 than now" | Rejected, since 300 is below 791. Or refused, as it is with "than in 2024" | Checks out as "York rose between 2019 and 2020" |
| "York was lower in 2020 than it is now" | Checks out, or is refused | Rejected as "York fell between 2019 and 2020" |
| "York rose in the last quarter of 2023" | Checks out, or is refused | Rejected as "York rose by 2,023 between Q4 2023 and Q1 2024" |
| "York rose in four of the last five years" | Refused, as a kind that isn't tested | Rejected as "York rose by 4 between 2019 and 2024" |

**13. Two cells that are pasted into the table of numbers become one large figure.**

    Year|York
    2021|900
    2022|950
    2023|
    2024|

- Input: copy 455 and 498 from a spreadsheet's column, and paste them into York's cell for 2023.
- Right: they fill 2023 and 2024, or the paste is refused, or the cell stays missing, as it does for two cells from a row.
- Seen: 2023 becomes 455,498, with no note, and "York hit a record high in 2023" checks out.

**14. A figure in the wrong currency checks out.**

    Year|York
    2023|£790
    2024|£861

- Input: "York hit $861", and "York rose by €71 in 2024".
- Right: refused, as a "%" is on these figures, or the sign is named as not checked, as "dollars" is in "hit 861 dollars".
- Seen: both check out, with nothing named. The sentence after "Read as" has "£" in its place, so the brief is right, but the reporter's own headline has been passed.

**15. "Population (1000)" is read as single people.** This is like bug 6, but here no scale is applied at all.

    City|Thefts|Population (1000)
    Leeds|4,000|800
    York|600|200

- Input: "Leeds has the most per person".
- Right: 5.0 per 1,000 people. Or else the column is left out and named.
- Seen: "Leeds (5.0 per person) is the highest of 2", with no note.

### For the owner to decide

These may be deliberate, and README.md allows some of them. Each could hurt.

- **A claim about growth is tested on the figures themselves.** In bug 12's table of years, "York's growth has doubled since 2020" and "Growth in York rose every year" check out, with no word named. Its growth went from 200% to 0.1%.
- **A Population column in a table whose years run down gives no rates,** though README.md's first step says to add "a row or column". With thefts going from 700 to 861 and the population from 100,000 to 300,000, a true "287 per 100,000 people" gets "The table has no population for Thefts". The false "Thefts had the highest rate in three years" checks out, with "rate" named.
- **Correcting the units from "%" to "£" leaves the figures as percentages.** "York hit £861" checks out, and the brief is ready to send with the units "£" and the headline "York stood at 861%".
- **Trillions aren't read.** Under "GDP ($ trillion)", 2.5 checks out as "under $3bn".
- **A fraction is rounded before its hedge is tested.** A rise of 33.2% checks out as "more than a third".
- **Filling in what's measured spoils the wording for a lone series.** Under the heading "Value", with "inflation" typed, the claim becomes "Inflation in Value rose".
- **A table with no dates refuses a claim that gives its stated period.** With the period "2024", "Leeds had the most in 2024" gets "Write dates as the table does, such as “Figure”", which can't be followed.
