# Reviews

## 2027-01-09, at eb46dec

I read the rules, their claims and the code round them, and drove the page in Chromium from tests that aren't committed. I tried:

- Some thirty odd pastes, and headings that carry a rate, a scale or a currency.
- Some eighty typed claims, and thousands of random ones, followed to their verdict, chart and link. None panicked.
- Stand-ins, editing a figure and putting it back, two tabs, a new paste, and full storage.
- 1,200 months of 16 series, and 3,100 counties, from the paste to the link. Each took under 15 s.

I saw no record confirmed across a gap, no approval outlast its numbers, and no stand-in without its mark. In the tables below, `|` is a tab.

### Bugs, worst first

**1. Figures that are already a rate are divided by the population again, which can reverse the ranking.**

    City|Thefts per 100,000 people|Population
    Leeds|900|800,000
    York|400|200,000
    Hull|600|270,000

- Input: "Leeds has the lowest rate", with "The figures are" as the paste left it.
- Right: rejected, since Leeds has the highest. README.md says that where the heading gives a rate, that's the figures' unit, and the page does confirm "Leeds had 900 per 100,000 people".
- Seen: it checks out, with no caution, even with the units "per 100,000 people". Approved, it's the brief's headline, with "Leeds (1.1 per 1,000 people) is the lowest of 3". The true "Leeds has the most thefts per 100,000 people" is rejected as "Reverses per person". Choosing "Rates, prices or averages" avoids it, but nothing asks for that.

**2. A ranking ignores the thousands, millions or billions in its series' headings.**

    Year|Health (£bn)|Arts (£m)
    2023|170|440
    2024|180|450

- Input: "Arts was highest in 2024, at £450m".
- Right: rejected or refused, since £450m is less than £180bn. The page reads both headings, and confirms "Health hit £180bn" and "Arts hit £450m".
- Seen: it checks out, with "Arts (£m) (450) is the highest of 2". "Health was highest in 2024" is rejected.

**3. A paste with several currencies turns them all into one, without a note.**

    Year|US|Japan|UK
    2023|$5.50|¥450|£4.20
    2024|$5.70|¥480|£4.60

- Input: "UK hit £4.60", and "Japan was highest in 2024".
- Right: the paste is refused, as a mix of percentages and counts is, or each figure keeps its currency. Pounds and yen are never given to the desk as dollars.
- Seen: the units become "$". The first claim checks out, and the brief's headline is "UK stood at $4.60 in 2024". The second checks out with "Japan ($480.0) is the highest of 3".

**4. In a table of thousands, a ranking per person gives the desk rates that are 1,000 times too small.**

    City|Jobless (thousands)|Population
    Leeds|40|800,000
    York|6|200,000

- Input: the units "people", and "Leeds has the most per person".
- Right: 5,000 and 3,000 per 100,000 people. The page itself confirms "Leeds had 5,000 per 100,000 people", and rejects "5 per 100,000 people".
- Seen: the verdict and the brief say "Leeds (5.0 per 100,000 people)", and the rows have 5.0 and 3.0 under "Per 100,000 people". The order is right.

**5. Some claims that README.md says are refused check out as another claim.**

    Year|York|Hull
    2019|100|900
    2020|300|910
    2021|500|920
    2022|700|930
    2023|790|940
    2024|791|950

| Input | Right | Seen |
|-|-|-|
| "York saw its biggest surge on record" | Refused, as a pace. 2024's rise is its smallest. "The biggest rise in five years" is refused | Checks out as "hit a record high", with no word named as unchecked. So do "biggest increases since 2020" and "largest climb since 2020", as 4-year highs |
| "York was highest in 2024, up on 2020" | Refused, as two claims. Without its last three words it's rejected, since Hull is higher | Checks out as "hit a 4-year high", with no word named |
| "Hull was sixth highest" | Refused, as a place that's neither first nor last | Checks out as "ranked highest", with "sixth" named. "4th highest" gets a verdict too |

**6. Populations in ten thousands or hundred thousands are read as thousands.**

    City|Thefts|Population (100,000s)
    Leeds|4,000|8
    York|600|2

- Input: "Leeds had 500 per 100,000 people".
- Right: it checks out, as Leeds has 800,000 people. Or else the column is left out and named.
- Seen: the population becomes 8,000, with no note. The claim is rejected, and "50,000 per 100,000 people" checks out. Under "Population (10,000)", 20 becomes 20,000.

**7. In a table with decimal commas, a corrected cell reads its comma as thousands.**

    Jahr;Benzin
    2022;1,926
    2023;1,849
    2024;1,795

- Input: correct 2024 to "1,796".
- Right: 1.796. The note under the table says "Read commas as decimal marks, so 1,5 is one and a half."
- Seen: it becomes 1,796.000, with that note still under it, and "Benzin hit a record high" checks out.

**8. A second block of rows under its own headings is filed under the first block's.**

    Year,York,Hull
    2021,10,90
    2022,11,91

    Year,Hull,York
    2023,92,12
    2024,93,13

- Input: "York quadrupled".
- Right: the paste is refused, or York goes from 10 to 13 and the claim is rejected.
- Seen: it checks out, with "from 10 in 2021 to 93 in 2024". The only note is "Left out “Year”."

### For the owner to decide

These may be deliberate, and README.md names or allows most of them. I saw each, and each could hurt.

- **A number in full isn't converted.** In bug 4's table, "Leeds had fewer than 10,000" checks out as "less than 10,000 people", and the true "Leeds had 40,000" is rejected.
- **A ranking with a stretch of time is read as a record.** In bug 5's table, "York has had the most for five years" checks out as "hit a 5-year high", with no word named. Hull had more every year.
- **A named word can reverse the headline, and the verdict is still "Checks out".** "York hit record lows" is read as a record high. In a table of months, "rose 4% in the year to March" and "an annual rise of 4% in March 2024" are tested from February, and passed where the year's change was a fall.
- **Only the word "growth" marks a table of changes.** Under "House prices change (%)", with 9.1, 7.3 and 2.5, "House prices fell" checks out with no word named.
- **A link can be too long to open.** For 3,100 counties over five years, it opened with one approved ranking, at 1.6 million characters. With two, at 2.26 million, the test browser couldn't open it. The page copies it with no warning.
- **A stand-in can be any age.** A rival's figure from 2000 confirmed a ranking for 2024. One from 2019 rejected "highest in four years" in 2024, so the brief forbids a claim that may be true.
- **Dots between thousands are read as decimal points,** unless something else in the paste says otherwise. With tabs, 861, 950 and 1.020 "hit a record low", with no note.
- **The first heading that looks like a population is used.** "Population 16-64" wins over "Population", and "Population 2001" over "Population 2021". The one that lost is named as left out.
- **Only a bare Total starts out unranked.** "Total (thousands)" is a rival, and rejects a true "York had the most".
- **Pasting the same table in another order withdraws a ranking's approval,** and says that the figures it's compared with changed.
