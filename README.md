# News Chart Request

This is a graphics desk's request form. A reporter pastes a table and types what the chart should say, such as "doubled" or "highest in ten years". The page tests each claim against the numbers before anyone draws it. The desk then gets a brief, with a rough chart and the rows behind every statement.

The page runs in the browser with no server, and keeps its requests there. It's written in Stet, whose pages are experimental, and it has been tried only in Chromium.

## Start it

You need Stet, and Node 22.15 or later. Run this in the project's folder, and open http://127.0.0.1:8080.

```
stet run --watch
```

To put it on a host, run `stet release`, which writes the site to site/dist.

## Check a claim and send the brief

The first screen has three examples to open. To make a request of your own, follow these steps.

1. Paste this table, and press **Start the request**. Cells from a spreadsheet or a CSV file work too.

   ```
   Year,York,Hull
   2021,420,620
   2022,720,700
   2023,790,740
   2024,861,755
   Population,210000,150000
   ```

2. Type `bike thefts` under **What's measured**, `reports` under **Units** and `Police` under **Source**. The period is already filled in.

3. Type the claim `York has doubled since 2021`. The page reads it as "Bike thefts in York doubled between 2021 and 2024", and says **Checks out**. Press **Add claim**, and tick **Approve for the brief**.

4. Add the claim `York has the most`. The page rejects it as **Reverses per person**, since Hull has 5.0 per 1,000 people and York has 4.1. It offers two wordings that the numbers do support.

5. Press **Brief for the desk**. You can send the brief as a link, on paper or as text. **Copy as text** gives this:

   ```
   CHART REQUEST: Bike thefts

   Period: 2021 to 2024
   Units: reports
   Source: Police

   THE CHART SHOULD SAY

   Bike thefts in York doubled between 2021 and 2024
   It went from 420 in 2021 to 861 in 2024, a rise of 441, or 105%.
     Name | 2021 | 2024 | Change
     York | 420 | 861 | +105%

   THE CHART SHOULD NOT SAY

   York ranked highest for bike thefts in 2024
   That's true of the totals, but not per person, where York (4.1 per 1,000 people) is beaten by Hull (5.0 per 1,000 people).
     Name | 2024 | Population | Per 1,000 people
     Hull | 755 | 150,000 | 5.0
     York | 861 | 210,000 | 4.1
   ```

If you go back and change York's figure for 2024, the page withdraws the approval and says why.

## What is proved, and what is only tested

Stet's prover has shown that these hold for every table and claim, once the page has read them:

- A record high is never confirmed across a period with missing values.
- Every rejected claim comes with figures from the table that contradict it.
- Editing a number withdraws the approval of each claim that depended on it.
- A change, a figure, a ranking or a record that isn't shared checks out only if the numbers bear it out, by the meanings below.

Reading your table and your words is mostly only tested. So is writing out the numbers and the reasons, and so are the charts, links, saving and the page itself. No proof says that the page understood you, so check the table that it shows and the sentence after "Read as". [Limits](#limits) lists the known ways for those to be wrong, and [The proofs in detail](#the-proofs-in-detail) says where each proof stops.

## The rules

These are for looking up. The owner settled four of them: who approves a claim, that a bare ranking has to hold per person too, how the decimal mark is chosen, and that a link is a copy.

- The table: [Pasting a table](#pasting-a-table), [Pasting a new table](#pasting-a-new-table)
- What claims mean: [Verdicts](#verdicts), [Naming a series](#naming-a-series), [Dates](#dates), [Rises and falls](#rises-and-falls), [Records and rankings](#records-and-rankings), [Figures](#figures), [Rates](#rates), [Latest available figures](#latest-available-figures), [Tables of growth](#tables-of-growth), [Claims that are refused](#claims-that-are-refused)
- Sending it: [Approvals and the brief](#approvals-and-the-brief)

### Pasting a table

- Years, quarters or months can run down or across, or be left out. A table can have 1,200 periods and 20,000 figures. Figures are exact to four decimal places, and below 100 trillion.
- A blank, a note such as "n/a" or "<5", and a skipped period are all missing. A period whose row has no figures is still part of the table.
- Each series has one population, whatever the year. Give them in a row called Population if the series run across, or in such a column if they run down. Total, Resident or Estimated population will do too. One such as "148k" or "n/a" is given but missing.
- The reporter doesn't choose the decimal mark. One figure such as "1,23" makes every comma in the paste a decimal mark, unless another figure needs a decimal point. The form and the brief say so.
- A table has one kind of figure. A "%" in a series' heading or in any of its cells marks it as percentages. One in the corner heading marks them all, as does one over a single column of figures. In a heading, a "%" after a number, as in "Top 10%" or "Top 10 %", is only part of the name.
- Otherwise a $, £, €, ¥ or ₹ in the cells becomes the units.
- A series called Total, Grand total, All, Overall, Average, National average or Population starts out unranked. The Ranking menu changes that.
- A row that's neither a period nor a population is left out, as are titles and footnotes. A line that starts with a star is a footnote only if it's under the table and has no figure or "n/a" beside it, so "*York" is a place.
- Every row or column that's left out is named before the table is used, and in the brief. These notes, and the one on decimal commas, change no verdict or approval, and don't stop the brief being sent. A request that was saved before they were kept has none.

A paste is refused in these cases:

- **A label may be a period that's written another way,** as "Q1 2019 (est)", "Est. 2019" and "Dec-19" may. That's any label with a year or a two-digit number in it, unless it's a population, a rate "per 10,000", or about a period that has its own row, as in "Change since 2019".
- **Its years are apart from its quarters or months.** Each date has to be in one cell, as "Q4 2024". So a paste with years is refused if most of its series, and at least two, would be named for quarters or months, whichever way they run. That goes by English names such as "Q1", "First quarter" and "Jan (est)", by numbers under the heading Quarter or Month, and by names that differ only in those, as "Jan sales" and "Feb sales" do.
- **Some series are marked as percentages, and others that have figures aren't.** So one series' mark never turns another into percentages. Populations don't count, nor does anything that's left out. Beside percentages, an unmarked series of populations, with a figure for each year, is left out too.
- **It's a CSV in which an unquoted 1,200 may have pushed a figure into a blank.**

### Pasting a new table

- An old figure never fills a gap in the new table. The old populations are kept only if the paste gives none at all, and the page says so.
- The units and the measure that were typed are kept, unless the new figures have another heading or another symbol. In a request that was saved before typing was recorded, a field counts as typed if it isn't what the last paste gave.
- A measure, a currency or a "%" that an earlier paste gave is kept only if the series are the same and have no other heading. That goes for such a "%" even once it has been typed in again. Otherwise the field is as the new paste alone would leave it.
- The new paste's notes replace the old ones.

### Verdicts

- A claim checks out, is rejected, or is unconfirmed. It's unconfirmed if the table neither shows it nor contradicts it, as when a figure is missing.
- A claim with several parts checks out only if every part does. It's rejected if any part is, even if another is unconfirmed, and the verdict says which parts failed.
- A rejection shows every figure that beats the claim or breaks its streak. A figure that only ties is left out when another beats the claim.
- A claim that fails comes with wordings that the numbers do support, if the page finds any. Where only a figure is wrong, it offers the claim with the right one.
- Claims are read in English, and the verdict is only ever on the sentence after "Read as". That wording, typed back in, is read as the same claim.
- While a claim is being typed, the page names the words that played no part in its reading, apart from filler such as "the" and "has", and the words of the measure and the units. They don't change the verdict or stop the claim being added, and aren't saved with it.
- A size or a date is tested as it was typed, or is named as not checked, or gets the claim refused. [Limits](#claims) has some dates and counts of years for which that fails.
- The rules for reading words apply only as a claim is typed. One that's already in a request or a link keeps the meaning that it was given, and so its verdict and its approval.

### Naming a series

- A claim can leave off the "%" or the bracketed words that end a heading. So "Men" names "Men (%)", and "Sales" or "Sales (real)" names "Sales (real) (%)". The page's own wording keeps the full heading.
- A heading that's typed in full wins over any short name. It doesn't count as typed where it's only part of a longer name, as "York" is in "New York". Nor does an unranked Total, All, Overall or Average, as in "York has the most in total".
- A short name that's made of a claim's own words, such as "Low" or "Over 65", has to come before the rest of them. So "Low hit a record high" is about "Low (°C)" and not "High (°C)".

### Dates

- A claim with no dates covers the stated period, or its end.
- A change "by" a date, with no start given, runs from the start of the stated period. "By last year" is by its end.
- "This year", "this quarter" or "this month" is the last one of the stated period, as if its date had been typed. In a table with no dates, it's named as not checked.
- In a table of months, a month with no year is the latest such month in the stated period.
- A date just after a "from" figure is that figure's, so "rose to 861 from 720 in 2022" starts in 2022. If it's the only date and ends the stated period, it's where the change ends.
- In a table of years, a number from 1600 to 2199 with no comma is a year, unless it's a size such as "by 1900". So "rose to 2023" ends in 2023, "rose to 1961" ends in 1961 and has missing figures, and only "2,023" or "1,961" is a figure. In a table of months or quarters, such a number is a figure.
- A year that's part of the series' name, the units or what's measured isn't one of the claim's. It's taken as such beside the word that it's beside there, as in "at 2015 prices", or where no figure could be, as in "the 2015 survey".

### Rises and falls

| A claim that says | Holds if |
|-|-|
| rose, fell | the later figure is above, or below, the earlier one |
| doubled, tripled, quadrupled, halved | it began above zero, and changed at least that much. Over a tenth more gets a caution |
| rose 12%, fell 2 points, rose by 300 | the change rounds to that, at the last decimal place that was typed. So "1.0" and "2.50" keep their zeros, and "2.50 million" is tested to the nearest 10,000 |
| half a point, a quarter point, 5pp, 50 basis points | it changed by 0.5, 0.25, 5 or 0.5 percentage points. A third of a point is 0.3333, and "50.0 basis points" is 0.500 |
| a tenth, two thirds | it changed by that percent, to the nearest whole one. That goes for halves, thirds, quarters, fifths and tenths, but "fell by half" is halved |
| nearly, roughly | it's at most a tenth short, or within a tenth either way. A change that rounds to it is roughly it too. The tenth is of the change, so 100 has nearly tripled at 280 |
| at least, more than | it's that large or larger, or is larger |
| rose every year | each year is above the one before, and none is missing |
| has risen for five years, or for the past five | it rose every year for five years. A size, or "over five years", makes it the whole change. The steps are the table's own, so two years of quarters are eight |

- A size takes only the unit that's beside it. Its hedge is beside it too, or comes before the verb or last, as in "almost rose by 14%". "Half a percent" is 0.5%, and "half a million" is 0.5 million. A size with no unit is in the table's own, which for percentages are points.
- A size in points is never read as a percent, or a percent as points. Points hold only of percentages, and there a wrong size that would be right on the other scale is rejected as a mix-up. A percent of a figure that isn't above zero is unconfirmed.
- A size or a figure may hold only by rounding, as "rose 1 point" does of half a point. If the real one is over a tenth of it away, a caution gives the real one. Bounds such as "at least" and "under" get no such caution.

### Records and rankings

| A claim that says | Holds if |
|-|-|
| highest in ten years | it beats the nine years before it. "Since 2014" in 2024 means the same, and so does "between 2015 and 2024" |
| a record high, a new high, hit a high, had a high, saw a low | it beats everything earlier in the table, and in the stated period if that's longer, with or without rivals. "A five-year record" is a five-year high |
| grew fastest | it grew, and by a larger percent than every ranked rival |
| highest, most, lowest | it leads every ranked rival in total, and per person too if any populations are given and its figures can be [divided](#rates) |
| joint, matched | it ties for the lead. Without one of these words, a tie is rejected |

- Each of these needs at least one figure to compare with, and none may be missing, though a rival can have a [stand-in](#latest-available-figures). That goes for lows and shared records too.
- A bare "has the most" is rejected if it reverses per person. Once it says "in total" it checks out, and the brief carries a warning.
- "Surged to its highest" and "the surge hit a record high" are records of the figures. "Rose to a record 861" is a record high, and "fell to a record 3%" is a low.

### Figures

| A claim that says | Holds if |
|-|-|
| had 861, was 861, hit 861, stood at 861 | that period's figure rounds to it, at the last place that was typed. It may be zero or negative, and a half rounds away from zero, so -2.5 is -3 |
| nearly, roughly, at least, more than, topped, under, fewer than | it does as for a size. "Topped" is "more than" |
| passed 800, rose above 800 | the figure is above 800, and the period before wasn't. "Fell below" is the reverse |
| rose from 790 to 861, doubled to 861, a record 861, has the most, with 861 | the figure is right for the claim's last period, a "from" figure is right for its first, and the rest holds without them |
| 6.1 million, 6.1m, £2bn, 861k | it rounds to that in that unit, so 6.1 million runs from 6,050,000 to just under 6,150,000. Sizes are the same |

- A figure that was typed is tested, or the claim is refused. It's never dropped, or taken for the size of a change. A number that could be a figure is a size only where its words say so, as in "rose 71", "by 71", "a rise of 71" or "71 higher".
- A round number is converted to the table's thousands, millions or billions, if its units, the series' heading or what's measured say so, in that order. "Per million" and "Thousand Oaks" don't count, and "5m" is meters where the units, or a heading in brackets, say "m" or meters.
- The rough chart labels a figure with the table's own number.

### Rates

- "410 per 100,000 people" holds if the figure over the series' population comes to that. It's unconfirmed without a population above zero. A table of one series gets a field for its population once a claim quotes a rate.
- A rate is worked out from the figure in full, whether it's quoted or ranked, so the two never differ. In a ranking per person, "with 861" is the total.
- Only totals are divided by a population. Figures are already rates if their units, their heading or what's measured says per person, per capita or per so many, or has the word "rate" or "rates". The heading that they were pasted under still counts once what's measured has been reworded.
- Such figures are ranked as they would be under "Rates, prices or averages". A ranking of them that was approved while they were being divided has to be approved again.
- Where the figures are said to be the very rate that a claim quotes, it's their unit. If they're another rate, or aren't totals, the claim is unconfirmed. "Rate" doesn't say for how many people, so "900 per 100,000 people" is unconfirmed until the units do.
- A rival that's a rate isn't divided either. So a ranking of totals that has to hold per person is unconfirmed until that rival is left out of it, unless the others reject it.

### Latest available figures

If some places report late, tick "Use latest available figures". The box is only for tables with dates. It starts unticked, in older requests and links too, and no verdict then uses a stand-in. It's saved with the request, goes in its link, and stays as it is when a new table is pasted. While it's ticked:

- A missing figure has a **stand-in**, which is the nearest earlier figure in its own series, even from before the stated period. With none earlier, it stays missing. A population never has one. The cells, the CSV and the brief's list of gaps stay as they are.
- A note with a digit in it, such as "<5", gets no stand-in, and no earlier figure is carried past it. That lasts as long as the note is in its cell, whether it was pasted or typed, through a reload and a link, and in an older request. "Under five" has no digit, and is carried across.
- Only a ranking uses stand-ins, and only for its rivals. The figure that it's about has to be its period's own. Records, rises, falls, multiples, streaks, "fastest", lines crossed and quoted figures have the same verdict and rows, ticked or not.
- A stand-in is never shown as that period's own figure. It's marked with the period that it comes from, as in "Greece (2023 figure)", in a verdict, its rows and its rough chart. The table of numbers highlights the cell that it comes from.
- For an approved claim that uses any, the brief asks for a footnote that names each, as in "Greece: 2023 figure; Malta: 2022 figure". The reporter sees that on the claim before approving it.

Ticking or unticking the box withdraws the approval of each claim that gains or loses a stand-in, and no other. So does editing a figure that stands in, or putting a number, or a note with a digit, in a blank that it's carried across.

### Tables of growth

A series' figures are growth if the table is of percentages, and the series' heading or what's measured has the word "growth". In a claim about that series, "growth" names the figures and never means a rise. So "growth was 5.4%", "growth fell", "record growth" and "the highest growth" are about the figures as they stand, and "growth rose fastest" compares the changes in them.

### Claims that are refused

These get no verdict and can't be added, and the page says what can be typed instead.

| Kinds that aren't tested | Examples |
|-|-|
| A peak or a trough | "peaked in 2020", "was at its highest in 2020" |
| A pace, against earlier ones | "its fastest pace since 2019", "the fastest rise on record" |
| The biggest or smallest rise or fall | "its biggest surge on record", "the largest increases", "the climb was the highest" |
| A first | "for the first time since 2019", "its first fall" |
| A change for each period | "25% a year", "doubled every year" |
| Two claims in one | "grew fastest and hit a record high", "doubled to a record high" |
| A ranking joined to a rise or a fall | "highest in 2024, up on 2022", "has the most after doubling" |
| A record with a start | "a record high, up on 2020", "a new high, up on 2020", "highest since records began in 1990" |
| A denial | "doesn't have the most", "failed to rise" |
| A share | "accounts for half of all thefts" |
| A count of digits | "double-digit growth" |
| A place that's neither first nor last | "second highest", "sixth lowest", "21st highest" |

| Names and dates that would take a guess | Examples |
|-|-|
| A short name that could be two series. The page names both | "Sales", beside "Sales (cash)" and "Sales (real)" |
| A claim about [growth figures](#tables-of-growth) that doesn't say "growth", or calls it fastest | "wages fell", "UK grew fastest", "the fastest growth" |
| A date that's unclear, though "up on two years ago" is read | "the third quarter", "Nov 23", "two years ago" |
| A date that doesn't suit the table | "this year" in a table of months, or a month with no year that isn't in the stated period |
| In a table with dates, a year that's neither one of the claim's dates nor tested. The page says to add a comma if it's a figure, and otherwise to take it out | "rose to 1916 in 2024", "rose in 2020 and 2022", "rose to 2015 in 2024" whatever the units are |
| A year that's given twice, where one may be a figure | "rose to 2024 in 2024" |
| "From" or "to" one of the table's own years, in a table of months or quarters | "rose from 2023 to 2024" |

| Numbers that can't be tested as they're given | Examples |
|-|-|
| One that can't be read, or has over four decimal places | "2tn", "800-900", "0.001 basis points" |
| A size that could be on either scale | "2% points to a slump", "2% (in percentage points)" |
| A size with a misspelled unit. That's a word one slip from "percent" or "point", or in a table of percentages any unknown word after a bare number. Any other word is only named as not checked | "2 precent", "half a ponit" |
| A number that could be a size or a figure | "rose, totalling 71", "rose (71)", or of percentages "a higher rate of 6%" |
| A figure that fits none of the [forms](#figures), or a "from" figure in a record or a ranking | "was above 800", "slumped to 861" |
| A figure with "%", unless the table is of percentages | "had 861%" |
| "Nearly" or "roughly" a figure that isn't above zero | "nearly 0" |
| A figure alone, or a line crossed, for more than one period | "had 861 since 2019", "passed 800 by 2024" |
| A rate that's neither alone nor in a ranking, or is for over a million people | "rose to 410 per 100,000" |
| A figure that could be the rate or the total | "the most per person, at 861" |

A rise or a fall that has a "to" or "from" figure, and no date or stretch of time, may mean the whole stated period or just its last step. So it's judged both ways. If both are confirmed, both rejected or both unconfirmed, it's read as the whole period, with that period's reason and rows. Otherwise it's refused, with both wordings to choose from. "Falls to 2.6%", "hit 2.6%, up from 2.3%" and "is down at 2.6%" are such claims.

### Approvals and the brief

- The reporter approves, and only a claim that checks out. There are no accounts, so a link doesn't show who approved it. A claim counts as approved only while the table confirms it, even in a link that has been altered.
- An approval is withdrawn by a change to a number that its claim depended on, to the units, to what's measured, or to the rivals or years that it's compared with. To put a number back doesn't restore it. Populations don't count once the figures are a rate.
- Rewording, removing or unapproving a claim drops its approval, and leaves the others as they were. A claim that's reworded to say what another says is removed.
- The brief has a rough chart and the supporting rows for each approved claim, and lists every other claim under what the chart should not say. It uses the page's wording and not the reporter's, so it says only what was checked.
- A brief can't be copied or printed from its buttons until it has units, a source, a period and an approved claim.
- A link is a copy, so a later edit doesn't reach one that has been sent.

## Limits

These are known and still open. Many can get a false headline marked "Checks out".

### Tables

- A second block of rows under its own headings is filed under the first block's headings, even if their order differs.
- Dots between thousands are read as decimal points unless something else in the paste says otherwise, so 1.020 is about one.
- A "1,2" in a column that's left out can still make every comma a decimal mark.
- A cell that's corrected by hand is read with a decimal point, even in a table with decimal commas, so "1,796" is 1796.
- Two cells from a column, pasted into one cell of the table of numbers, can become one figure, such as 455,498.
- A figure that an unquoted comma pushed along isn't noticed in a row that's the same length as the headings.
- Years that are apart from "M01", "H1", weeks or seasons aren't noticed. A table of just April and May is refused even if they're people.
- "Population (100,000s)" and "Population (10,000)" are read as thousands, and "Population (1000)" as single people.
- The first heading that looks like a population is used, so "Population 16-64" can win over "Population".
- A Population column in a table whose years run down is just another series, and gives no rates.
- "Total (thousands)" starts out ranked, since only the bare names don't.

### Units

- A ranking in total compares the cells as they stand, so 450 under "£m" beats 180 under "£bn". No ranking takes account of a currency.
- A number that's typed in full isn't converted, so in a table of thousands, 40 is "fewer than 10,000".
- Trillions aren't read, so 2.5 under "GDP ($ trillion)" is "under $3bn".
- A paste with several currencies gives all its figures just one of them, with no note.
- A claim's currency sign is neither checked nor named, so "hit $861" checks out of £861.
- Correcting the units from "%" to "£" leaves the figures as percentages, until "The figures are" is changed too.
- Rewording "Jobless (thousands)" under "What's measured" drops the thousands, unless the units say so.
- "Incidence", "Thefts/100k", "per household" and "Average rent" aren't noticed as rates, and nor is anything in a table's corner or title. Such figures are divided until the units say that they're a rate, or "Rates, prices or averages" is chosen.
- The word "rates" counts whatever it means, so totals under "Business rates collected" aren't divided. Paste them under another heading.
- Only the word "growth" marks a table of growth, and not in the units or the corner. So under "House prices change (%)" or "Inflation", "prices fell" is tested on the figures as they stand.

### Claims

- The page goes by keywords. A word that's named as not checked can make the headline false, as "sharply" can, or reverse it: "hit record lows" is read as a record high.
- In a table of months, "in the year to March" and "an annual rise in March" are tested from February, with only "year" or "annual" named.
- Some dates and counts of years are dropped or tested as a size, with no word named. "Higher in 2020 than now" is read as a rise to 2020, "in the last quarter of 2023" as a size of 2,023, and "in four of the last five years" as a size of 4.
- A ranking with a stretch of time, such as "has had the most for five years", is read as a five-year high.
- A word that the page knows counts whatever it means, and isn't named, unless it's in a name or a measure that's typed in full. So "highest for rising damp" is refused unless "rising damp" is what's measured.
- A rise, a fall and a superlative are known by lists of words. With any other, as in "its biggest spike on record" or "highest in 2024 after a leap", the claim is read without that word, which is named.
- A superlative is taken to be of a change only if that comes next, as in "biggest annual surge", or came before with nothing else for it to describe, as in "the surge was the biggest".
- Second to fifth place are noticed anywhere in a claim, but a later one only before "highest" and the like, in the same clause. In "in sixth place, highest", it may only be named.
- Outside a table of growth, "York's growth has doubled" is tested on York's figures, and not on their growth. Inside one, a claim only has to say "growth" somewhere, so "wages fell despite growth" is a fall in the figures.
- Multiples, streaks, lines crossed, "fastest" and claims with no figure aren't judged both ways when they have no date. So "Inflation fell" checks out over the whole period, even in a month when it rose. No other stretch is ever tried, and a date that isn't read, such as "in November" in a table of years, counts as no date.
- A fraction is rounded before its hedge is tested, so a rise of 33.2% is "more than a third".
- A table with no dates refuses a claim that gives its stated period, as in "had the most in 2024", with advice that can't be followed.
- Filling in what's measured can spoil a lone series' wording, as in "Inflation in Value rose".
- A stand-in can be any age, so a rival's figure from 2000 can decide a ranking for 2024.

### Requests

- Pasting the same series in another order withdraws a ranking's approval.
- A link holds the whole table, and is copied with no warning even if it's too long to open. One for 3,100 counties with two approved rankings was. Send a large table as text and CSV.
- With 20,000 names, a key can take 1.6 seconds and the brief 8. A third approved ranking then fills the browser's storage, and the page says that it can't save.

## The proofs in detail

Each proof is of the table as the page read it, and of the sentence after "Read as". None says that the page never panics. What the form and the brief are given to draw is proved where it says so below, and drawing it is only tested.

| | Proved | Only tested |
|-|-|-|
| Pasting | Once the cells are split and turned, each figure is read from a cell in its period's row, under its name in the first row. A cell with no digit is never a number, and a period with no figures still counts. Given which series are marked as percentages, no unmarked one with figures is kept beside them. The brief is given every name that was recorded as left out | Splitting and turning the text, reading its dates, digits, marks and populations, which rows are left out and recorded, and the other refusals |
| A new paste | No old figure or note is kept, nor an old population if any is given. The measure and the units are each the paste's own, or were typed, or were for the same series. A paste never makes either count as typed | That typing is recorded, that what was typed is kept, and that another table's "%" isn't |
| Rises, falls, multiples, streaks | When each is confirmed, with any size, hedge and scale, and when a rise, a fall or a streak is rejected, is called a mix-up or gets the caution on rounding. A confirmed size is never over twice the real change | Counting the decimal places that were typed, and the other cautions |
| Records | None is confirmed across a gap. One that isn't shared is confirmed exactly when it holds | When a shared one holds |
| Rankings, fastest | Each is confirmed exactly when it holds, shared or not, in total, per person or both. Two ranked series are never both the sole leader | Which reason a failed one gets |
| Figures, lines crossed | When each is confirmed or rejected, alone or as a part, and when a figure gets the caution on rounding. Unless it's a bound, a confirmed figure is never on the other side of zero from the real one, or over twice as large | Reading thousands, millions and billions from the units or a heading, and that the right figure is offered |
| Rates | When a quoted one is confirmed, rejected or unconfirmed, and that it's the very fraction that's ranked. Figures that are said to be a rate are never divided, and are ranked as averages are | Reading "rate" and "per person" from the words, writing the rates, and their caution |
| Stand-ins | Which figure stands in, that only a ranking's rivals have one, and only with the box ticked. Each has a marked row, and is listed for a confirmed claim's footnote. The box changes no cell, and withdraws just the approvals that need a stand-in | The marks in reasons, cautions and charts, the footnote's words, saving the box, and that filling a blank withdraws an approval |
| Rejections | Each rejected part has figures from the table that are enough to reject it, and each of those has a row. Every suggested wording is confirmed, because each is checked before it's offered | That all the contradicting figures are shown, and the digits and sentences that go with them |
| Approvals | After any change to a request but approving, even one that's added later, an approved claim was approved before, on the same units and numbers. Setting a cell changes only that cell, and keeps each approval whose figures are unchanged. An altered link can't approve a false claim, and changing one claim leaves the others alone. The brief's two lists have every claim, and just the approved ones are to be said | That the page's controls change the right cell, and never put back an older copy of a request |
| Typed claims | Unless it's in the page's own wording: every size has passed a check against mixing points with percents, each number that's picked out as a figure is tested as one, a size other than a fraction gets any claim but a rise or a fall refused, and an undated change to a figure gets only a verdict that both its readings have. A size is written with "%" or "percentage points" to suit its scale. A month with no year is the latest in the period | Splitting a claim into words, picking out its names, dates, sizes and figures, choosing its kind, the refusals, tables of growth, naming unchecked words, and reading the page's own wording back |

## The code

```
stet prove --thorough              # proves the claims
stet test --thorough --scripts     # runs the tests, and needs Chromium
```

The code is in site/src, and each file's tests are beside it.

| | |
|-|-|
| rules/ | Tables, claims, verdicts and approvals. Start with request.stet and the files that end in promises.stet, which state what's proved |
| reading/ | Reads pasted tables, from table.stet, and typed claims, from headline.stet |
| words/ | Writes sentences, reasons, cautions and the brief |
| charts/ | Works out where lines and bars go |
| views/, app.stet, requests.stet | The screens, and what's saved. views/typed/ tests claims as they're typed, and views/walkthrough.tests runs the example above |

To read a typed claim, parse.stet picks it apart into a `Phrase`, and kinds.stet chooses its kind. Then sizing.stet gives it its size, and quotes.stet its figures. untested.stet refuses the kinds that aren't tested, and terms.stet has the words that they all share.

The page uses Stet's look, data_table, dialog, menus, tabs, toasts, icons and the file button of uploads. It leaves out two parts that might have fitted:

- **data_table's grid** edits a record's named fields, and these tables get their columns from the paste. So each cell of the data table has a plain field.
- **extra/undo** would bring withdrawn approvals back with the old numbers. A withdrawal says what the number was instead.
