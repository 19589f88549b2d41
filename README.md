# News Chart Request

A graphics desk's request form. It tests a reporter's claims against their numbers before anyone draws the chart. It runs in the browser with no server, and keeps its requests there. It's written in Stet, whose pages are experimental, and it's been tried only in Chromium.

1. **Paste a table** from a spreadsheet, or open one of the three examples. Years, quarters or months can run down or across, or be left out. Add a row or column called Population to rank or quote figures per person. Total, Resident or Estimated population will do too.
2. **Fill in** its units, source and period. If some places report late, tick [Use latest available figures](#latest-available-figures).
3. **Type each claim** as you'd write it: "Northgate has doubled since 2015", "fastest growing", "highest in ten years", "up 2 points", "rose 9% to 861". The page says how it read the claim, gives a verdict, and names any words that it didn't check. One that fails comes with wordings that the numbers do support, if it finds any.
4. **Approve** the claims that check out, and send the brief as a link, as text or on paper. It has a rough chart and the supporting rows for each one, and lists what the chart should not say.

```
stet run --watch                   # serves it at http://127.0.0.1:8080
stet prove --thorough              # proves the claims
stet test --thorough --scripts     # needs Node 22.15 and Chromium
stet release                       # writes the site to site/dist
```

## What the owner has settled

- **The reporter approves,** and only a claim that checks out. There are no accounts, so a link doesn't show who approved it.
- **A bare "has the most" is rejected if it reverses per person,** until it says "in total", and then the brief carries a warning.
- **The reporter doesn't choose the decimal mark.** One figure such as "1,23" makes every comma a decimal mark, and the form and the brief say so.
- **A link is a copy,** so a later edit doesn't reach one that's been sent.

## The rules that it keeps

A verdict is proved for the table as the page read it, and for the sentence after "Read as". No proof says that those are what the reporter meant. [REVIEWS.md](REVIEWS.md) has cases where they aren't.

**A record high is never confirmed across a period with missing values.**

- Proved: the rule itself, for lows and shared records too, and whether or not "Use latest available figures" is ticked. A record that isn't shared is confirmed exactly when its period has earlier figures, none is missing, and it beats them all.
- Proved: once a paste has been split into cells and turned so that its periods run down, each figure is the reading of a cell under its own name and period, and a cell with no digit is never a number. So a blank, an "n/a" or a skipped year is missing. A period whose row has no figures still counts as part of the table, and an old figure never fills a gap in a new paste. Nor does an old population, if the paste gives any.
- Only tested: splitting the text, choosing which way to turn it, which rows are left out, reading its dates and digits, and that a note such as "<5" is missing. Generated tables with gaps are pasted in four shapes, at four cadences and with four separators, and as CSV with marks on their labels.
- Only tested: that a paste whose quarters or months are apart from its years is refused. Tables are tried in four shapes, with nineteen ways of naming them.
- Only tested: that a typed claim of a record is read as one, and isn't cut short by a date beside it.

**Every rejected claim shows the figures that contradict it.**

- Proved: each part of a claim that's rejected comes with figures from the table that are enough to reject it. Each of those has a row, with its name or period, in what the form and the brief are given to draw. The brief leaves out no claim.
- Only tested: that it shows every figure that beats a claim or breaks a streak, and not just enough of them. A figure that only ties is left out when another beats the claim.
- Also only tested: writing a number's digits, the sentence that explains a verdict, the percents and rates beside the figures, and drawing the rows. Each kind of rejection is read back from the form, the brief, its text and its link. A long one is scrolled and printed.

**Editing a number withdraws the approval of each claim that depended on it.** A verdict is reached from a list of figures alone, and an approval keeps that list.

- Proved, for every method that changes a request, including one that's added later: a claim that's approved afterward was approved before, with the same units and the same numbers wherever the claim looks, including any that stand in. The one exception is approving, which leaves the table alone. Populations don't count once the figures are [a rate](#figures-that-are-already-rates). So to put a number back doesn't restore an approval.
- Proved: setting a cell changes that cell and no other, and keeps the approval of each claim whose figures are unchanged. Rewording, removing or unapproving a claim leaves the others as they were. A claim counts as approved only while the table confirms it, even in a link that's been altered. The brief's list of what the chart should say has all the approved claims, and no others.
- Only tested: that the page's controls call those methods for the right cell and never put back an older copy of a request, and that the brief is drawn and written from its list. A typed cell, a pasted cell, a population, a new paste, a file, the period, the kind of figure and the Ranking menu are each followed to the brief.

**A [stand-in](#latest-available-figures) is never shown as if it were that period's own figure.**

- Proved: a stand-in is the nearest earlier figure in its series, and while the box is ticked, one is found whenever the table has one with no note such as "<5" after it. None is for, or is carried past, a note with a digit in it. It's never a claim's own figure, a quoted one or a population. In a ranking, a rival's figure from another period is always recorded as a stand-in.
- Proved: in what the form and the brief are given to draw, a stand-in that a verdict rests on has a row that says which period it comes from, and a confirmed claim lists each of its stand-ins for the footnote.
- Only tested: the marks in reasons, cautions and charts, writing a period's name, and that the footnote is written from that list and names nothing else. It's read back from the form, the brief, its text, its link and its print.

**With that box unticked, no verdict uses a stand-in.**

- Proved: the rule itself, and that a record, or any other claim but a ranking, has the same verdict and rests on the same figures either way. Ticking or unticking changes no cell, and withdraws an approval exactly when its claim needs a stand-in.
- Only tested: that the box starts unticked, is saved and outlasts a paste, that filling a blank between a stand-in and its period withdraws an approval, and that a record's reason, rows and chart are the same either way.

**A ranking per person and a quoted rate never give different rates for the same figure.**

- Proved: the score that a series is ranked by per person is the very fraction that a quoted rate is tested against, and both are of the figure in full. No claim divides figures that are said to be a rate, and a ranking of those has the verdict that it would have under "Rates, prices or averages".
- Only tested: reading "rate", "per person" and thousands or millions from the words, and writing the rates. In generated tables, each rate in a reason, a caution, a row or a bar is typed back in as a quoted one, and has to check out.

**After a new paste, the brief has no measure or currency that came only from a table of other series.**

- Proved: after a paste, what's measured and the units are each the paste's own, or else are as they were, and were typed or were for the same series. A paste never makes either count as typed.
- Only tested: that typing is recorded, that what was typed is kept, and that the brief is written from those fields. Generated runs of pastes, typing and reloads are compared with a plain model.

**A size in points is never read as a percent,** or a percent as points.

- Checked on every claim, once it's split into words: a size isn't a percent if a word for points is in it or next after it, and isn't points if those words say only percent. Otherwise it's refused. It's proved that every size of a rise or fall has passed that check, unless the claim is letter for letter the page's own wording. The page is proved to write a percent size with "%", and one in points with "percentage points".
- Only tested: splitting a claim into words, taking out the table's names, finding where a size ends, that "by half" becomes "halved", putting the size into the page's sentence, and that fair wordings aren't refused. So is refusing a misspelled unit. That covers a word one slip from "percent" or "point", and in a table of percentages any unknown word after a bare number. Any other is named as not checked, and the size is read without it.

**A paste never turns a series into percentages because of a mark on another series.**

- Proved: given which series are marked, if any is, the paste is refused or keeps no unmarked series that has figures.
- Only tested: finding the marks, setting the kind of figure from them, that a table of one kind isn't refused, and that a new paste of other series doesn't keep the old one's "%".

**Every row or column that a paste left out is named in the brief.**

- Proved: what the brief is given to draw names each one that the table recorded, however many there are. A new paste's record replaces the old one's.
- Only tested: that the paste records them all, the note for a column with no heading, and that the form, the brief, its text, its link and its print show them.

**A size is tested to the last decimal place that was typed.**

- Proved: once a size has been read with its decimal places, it's judged to the last of them. It's picked out for a caution about rounding exactly when it's confirmed, isn't "at least" or "more than", and is over a tenth from the real change.
- Only tested: counting the places that were typed, writing their zeros back, and writing and showing the caution. Generated sizes with up to six places are followed from their words to their verdict.

**A claim with a figure checks out only if the figure is right, and the rest of the claim checks out without it.**

- Proved: once a claim has been read, it's confirmed exactly when the rest is confirmed without its figures, and each figure is by itself, for its own period. It's rejected exactly when any of those is.
- Only tested: that the rest is read as it would be without the figures, dates and all, unless the claim is refused for [having no date](#a-change-to-a-figure-with-no-date). Nine claims are tried with their figures before and after eighteen ways of giving a date.

**A figure that was typed is tested, or the claim is refused.** It's never dropped, or taken for the size of a change.

- Proved: each number that's picked out as a figure is in the claim that's tested, as its first figure, its last or its line, unless the claim is letter for letter the page's own wording. One that's picked out as a size, other than a fraction, gets any claim but a rise or a fall refused.
- Only tested: telling a figure from a size or a date, reading its digits, hedge and rate, and refusing one that can't be read, such as "2tn" or "800-900". A number is put among generated words, and has to come out as just one of those or be refused.
- Only tested: that a number which looks like a year is a date that's used, or is tested, or gets the claim refused. Years in and out of the table are put wherever a figure can go, beside six ways of giving a date.

**With no date, a rise or a fall to a figure gets a verdict only if the whole period and its last step agree.**

- Proved: if no date or stretch of time was picked out of such a claim, and it isn't refused, it's read over the stated period, and is confirmed, rejected or unconfirmed just as it would be over the last step. The page's own wording, which has its dates, is left out.
- Only tested: picking out the dates, that it's refused only when the two differ, and that both wordings are given and can be typed. Generated tables with gaps are tried at four cadences.

**Where the figures are growth, "growth" never means a rise.**

- Only tested: generated claims have to be read just as they would be with "inflation" for the figures' name, and to be refused without the word.

These verdicts are proved, against the table's own figures and with the meanings [below](#what-the-words-mean):

| | |
|-|-|
| Rose, fell | With any size, hedge and scale, it's confirmed exactly when it holds. Otherwise it's rejected, unless a figure is missing or it's a percent of a figure that isn't above zero. A confirmed size is never over twice the real change |
| A figure | With any hedge, and round or in full, it's confirmed exactly when it holds. Otherwise it's rejected, unless it's missing. Unless it's a bound such as "under", a confirmed one isn't on the other side of zero from the real one, or over twice as large. It's picked out for a caution exactly when it's confirmed, isn't a bound, and is over a tenth from the real one |
| A rate | It's confirmed exactly when it holds, of a total over a population above zero, or of figures that are already that rate. It's unconfirmed exactly when it has neither. Its caution is only tested |
| A line crossed | It's confirmed exactly when the figure is beyond the line and the one before isn't, and rejected exactly when either is there and is on the wrong side |
| Percent or points | A rejection is called a mix-up exactly when the figures are percentages and the size would be right on the other scale. Points are never confirmed of other figures |
| Doubled, tripled, quadrupled, halved | With any hedge, it's confirmed exactly when the first figure is above zero and it holds |
| Streaks | It's confirmed exactly when every step is there and goes its way, and rejected exactly when one that's there doesn't |
| Rankings, fastest | Highest or lowest, shared or not, in total, per person or both, it's confirmed exactly when it has a rival, all the figures are usable, and it holds. In a ranking, a rival's stand-in counts as its figure, and a figure that's already a rate isn't usable per person. Two ranked series are never both confirmed as the sole leader. Which reason a failed one gets is only tested |

Those proofs say little about units:

- **A ranking in total compares the cells as they stand.** It takes no account of a heading's thousands, millions or billions, so 450 under "£m" beats 180 under "£bn". No ranking takes account of a currency.
- **A number that's typed in full is compared with the cell as it stands.** So in a table of thousands, 40 is "fewer than 10,000".
- A round number such as "6.1m", a quoted rate and a ranking per person do take account of the thousands, millions, billions or rate in the units or a heading. Reading that from their words is only tested.

These are proved too:

- Every suggested wording is confirmed, because each is checked before it's offered.
- The date found for a month with no year is the latest such month in the stated period, and is found whenever there's one. Picking the month's name out of a claim is only tested.

Two rules about typed claims are only tested, on generated wordings and tables:

- **A size or a date is tested as it was typed,** or the claim is refused, or those words are named as not checked.
- **The page's own wording of a claim, typed back in, is read as that claim,** with no words left unchecked.

The rest is only tested too: which claims are refused, reading tables, populations, short names and claims, when a shared record holds, that the right figure is offered for a wrong one, the other cautions, charts, links and saving. No proof says that the page never panics.

## Claims that are refused

These kinds aren't tested. They get no verdict and can't be added, and the page says what can be typed instead.

| | |
|-|-|
| A peak or a trough | "peaked in 2020", "was at its highest in 2020" |
| A pace, against earlier ones | "its fastest pace since 2019", "the fastest rise on record" |
| The biggest or smallest rise or fall | "its biggest surge on record", "the largest increases", "the climb was the highest" |
| A first | "for the first time since 2019", "its first fall" |
| A change for each period | "25% a year", "doubled every year" |
| Two claims in one | "grew fastest and hit a record high", "doubled to a record high" |
| A ranking joined to a rise or a fall | "highest in 2024, up on 2022", "has the most after doubling" |
| A record with a start | "a record high, up on 2020", "a new high, up on 2020", "highest since records began in 1990" |
| A denial | "doesn't have the most", "failed to rise" |
| A share | "accounts for half of all thefts" |
| A count of digits | "double-digit growth" |
| A place that's neither first nor last | "second highest", "sixth lowest", "21st highest" |
| A figure that fits none of the [forms](#figures) | "was above 800", "slumped to 861", "rose to 410 per 100,000" |
| A claim about [growth figures](#tables-of-growth) that doesn't say "growth" | "wages fell", "UK grew fastest" |
| A change to a figure whose verdict depends on a [date that it doesn't give](#a-change-to-a-figure-with-no-date) | "falls to 2.6%", in a month when it rose |
| A [year](#numbers-that-look-like-years) that's neither a date nor tested | "rose to 1916 in 2024", "rose in 2020 and 2022" |

The page goes by words to refuse these, and that has limits:

- It knows a rise or a fall by a list of words such as "surge", "climb" and "plunge", and a superlative by one such as "biggest", "greatest" and "worst". With any other, as in "its biggest spike on record" or "highest in 2024 after a leap", the claim is read without that word, which is named as not checked.
- A superlative is taken to be of the change if that comes next, as in "biggest annual surge", or came before with nothing else for it to describe, as in "the surge was the biggest". "Surged to its highest" and "the surge hit a record high" are records of the figures.
- A place is noticed before "highest" and the like, in the same clause. One that's anywhere else, as in "in sixth place, highest", may only be named as not checked.
- A word counts whatever it means, unless it's in a name or a measure that's typed in full. So "highest for rising damp" is refused unless "rising damp" is what's measured.
- A claim that's already in a request or a link keeps the meaning that it was given.

## Words that aren't checked

Beside the verdict on a typed claim, the page names the words that played no part in its reading, and says that they weren't checked. It leaves out filler such as "the" and "has", and the words of the measure and the units. The named words don't change the verdict or stop the claim being added.

The limit is that the page goes by keywords, and doesn't know what the other words mean. A named word may make the headline false, as "sharply" or "because of the floods" can. A word that it knows may be meant another way, and then isn't named. So the verdict is only ever on the sentence after "Read as". The words are named while the claim is being typed, and aren't saved with it.

## What the words mean

| A claim that says | Holds if |
|-|-|
| doubled, tripled, quadrupled, halved | it changed at least that much. Over a tenth more gets a caution |
| rose 12%, fell 2 points, rose by 300 | the change rounds to that, at the last decimal place that was typed. So "1.0" and "2.50" keep their zeros, and "2.50 million" is tested to the nearest 10,000 |
| rose 1 point, when it rose by half of one | it does hold. But where a size holds only by rounding, and the real change is over a tenth of it away, a caution gives the real change |
| half a point, a quarter point, 5pp, 50 basis points | it changed by 0.5, 0.25, 5 or 0.5 percentage points. A third of a point is 0.3333 |
| a tenth, two thirds | it changed by that percent, to the nearest whole one. That goes for halves, thirds, quarters, fifths and tenths, but "fell by half" is halved |
| nearly, roughly | it's at most a tenth short, or within a tenth either way. A change that rounds to it is roughly it too |
| rose every year | each year is above the one before, and none is missing |
| has risen for five years, or for the past five | it rose every year for five years. A size, or "over five years", makes it the whole change. The steps are the table's own, so two years of quarters are eight |
| highest in ten years | it beats the nine years before it. "Since 2014" in 2024 means the same, and so does "between 2015 and 2024" |
| a record high, a new high, hit a high, had a high, saw a low | it beats everything earlier in the table, and in the stated period if that's longer, with or without rivals. "A five-year record" is a five-year high |
| grew fastest | it grew, and by a larger percent than every ranked rival |
| highest, most, lowest | it leads in total, and per person too if any populations are given and it isn't [already a rate](#figures-that-are-already-rates). One such as "148k" or "n/a" is given but missing |
| joint, matched | it ties for the lead. Without one of these words, a tie is rejected |

- A size takes only the unit and the hedge that are beside it. "Half a percent" is 0.5%, and "half a million" is 0.5 million. A size with no unit is in the table's own, which for percentages are points.
- A size or a figure with more than four decimal places is refused, since it couldn't be tested to the last. Basis points count as points, so "50.0 basis points" is 0.500.
- A size that could be on either scale, such as "2% points to a slump" or "2% (in percentage points)", is refused.
- The tenth that "nearly" and "roughly" allow is a tenth of the change, so 100 has nearly tripled at 280.
- A claim with no dates covers the stated period, or its end. A rise or a fall [to a figure](#a-change-to-a-figure-with-no-date) may be refused instead.
- A change "by" a date, with no start given, runs from the start of the stated period. "By last year" is by its end.
- In a table of months, a month with no year is the latest such month in the stated period, and is refused if there's none.
- "This year", "this quarter" or "this month" is the last one of the stated period, as if its date had been typed. It's refused in a table that goes by another unit, and named as not checked in one with no dates.
- Dates that would take a guess, such as "the third quarter", "Nov 23" or "two years ago", are refused. "Up on two years ago" is read.
- A claim that's neither shown nor contradicted, as when a figure is missing, is unconfirmed. It can't be approved.
- The brief uses the page's wording of a claim and not the reporter's, so it says only what was checked. Claims are read in English.
- An approval is also withdrawn by a change to the units, to what's measured, or to the rivals or years that it's compared with. Rewording or removing a claim drops it. A claim that's reworded to say what another says is removed.
- A paste is refused if a label may be a period that's written another way, as "Q1 2019 (est)", "Est. 2019" and "Dec-19" may. That's any label with a year or a two-digit number in it, unless it's a population, a rate "per 10,000", or about a period that has its own row, as in "Change since 2019". Any other row that's neither a period nor a population is left out, and is named before the table is used.
- A paste with years is refused if most of its series, and at least two, would be named for quarters or months, whichever way they run. Each date has to be in one cell, as "Q4 2024". That goes by English names such as "Q1", "First quarter" and "Jan (est)", by numbers under the heading Quarter or Month, and by names that differ only in those, as "Jan sales" and "Feb sales" do. So "M01", "H1", weeks and seasons aren't noticed, and a table of just April and May is refused even if they're people.
- The request keeps the names of what its paste left out, titles and footnotes too, and whether commas were read as decimal marks. A new paste replaces these notes. They change no verdict or approval, and don't stop the brief being sent. A request that was saved before they were kept has none.
- A table has one kind of figure. A series is marked as percentages by a "%" in its heading or in any of its cells. One in the corner heading marks them all, as does one over a single column of figures. In a heading, a "%" after a number, as in "Top 10%" or "Top 10 %", is only part of the name.
- A paste is refused if some series are marked, and others that have figures aren't. Populations don't count, nor does anything that's left out. So beside percentages, an unmarked series of populations, with a figure for each year, is left out too.
- A line that starts with a star is a footnote only if it's under the table and has no figure or "n/a" beside it. So "*York" is a place.
- A CSV is refused if an unquoted 1,200 may have pushed a figure into a blank. That can't be noticed in a row that's the same length as the headings.
- A new paste keeps the old populations only if it gives none at all, and says so. It keeps the units and the measure that were typed, unless its figures have another heading or another symbol. A measure, a currency or a "%" that only an earlier paste gave is kept just if the series are the same and have no other heading. Otherwise the field is as the new paste alone would leave it. In a request that was saved before typing was recorded, a field counts as typed if it isn't what the last paste gave.
- A series called Total, All, Overall or Average starts out unranked, and the Ranking menu changes that. Each series has one population, whatever the year.
- Figures are exact to four decimal places, and below 100 trillion. A table can have 1,200 periods and 20,000 figures. A link holds the whole table, so a large one is better sent as text and CSV.
- A brief can't be copied or printed from its buttons until it has units, a source, a period and an approved claim.

## Figures

| A claim that says | Holds if |
|-|-|
| had 861, was 861, hit 861, stood at 861 | that period's figure rounds to it, at the last place that was typed. It may be zero or negative |
| nearly, roughly, at least, more than, topped, under, fewer than | as for a size. "Topped" is "more than". "Nearly" and "roughly" are refused unless the figure is above zero |
| passed 800, rose above 800 | the figure is above 800, and the period before wasn't. "Fell below" is the reverse |
| rose from 790 to 861, doubled to 861, a record 861, has the most, with 861 | every part does. The figure is for the claim's last period, and a "from" figure is for its first |
| 410 per 100,000 people | the figure over the series' population comes to that. Without one, it's unconfirmed |
| 6.1 million, 6.1m, £2bn, 861k | it rounds to that in that unit, so 6.1 million runs from 6,050,000 to just under 6,150,000. Sizes are the same |

- A claim is rejected if any part is contradicted, even if another is unconfirmed. The verdict says which parts failed, and shows their figures. Where only a figure is wrong, the page offers the claim with the right one.
- A figure with "%" is refused unless the table is of percentages. A half rounds away from zero, so -2.5 is -3.
- A number that could be a figure is a size only where its words say so, as in "rose 71", "by 71", "a rise of 71" or "71 higher". "Rose, totalling 71", "rose (71)" and "a higher rate of 6%" are refused.
- A date just after a "from" figure is that figure's, so "rose to 861 from 720 in 2022" starts in 2022. If it's the only date and ends the stated period, it's where the change ends. A record or a ranking has no "from" figure.
- A figure alone, or a line crossed, is for one period. With "since" or a stretch of time it's refused, and so is "passed 800 by 2024". "Rose to a record 861" is a record high, and "fell to a record 3%" a low.
- A rate can stand alone or be in a ranking, and is refused in any other claim. It can be for up to a million people. Where the units or the heading say that the figures are that rate, it's their unit. If they say another rate, or the figures aren't totals, it's unconfirmed.
- In a ranking per person, "with 861" is the total. "At 861" is refused, since it may be either. A table of one series gets a field for its population once a claim quotes a rate.
- A round number is converted to the table's thousands, millions or billions, if its units, the series' heading or what's measured say so, in that order. A rate is worked out from the figure in full, whether it's quoted or ranked. A number that's written out in full isn't converted. "Per million" and "Thousand Oaks" don't count, and "5m" is meters where the units, or a heading in brackets, say "m" or meters.
- A figure gets the same caution about rounding as a size. The rough chart labels it with the table's own number.

A claim with a figure that fits none of these forms is refused.

### A change to a figure, with no date

"Falls to 2.6%" may mean the last step of the stated period, or all of it. So a rise or a fall that has a "to" or "from" figure, and no date or stretch of time, is judged both ways. If both are confirmed, both rejected or both unconfirmed, it's read as the whole period. Otherwise it's refused, with both wordings to choose from. "Hit 2.6%, up from 2.3%" and "is down at 2.6%" count as such claims.

The limits:

- Multiples, streaks, lines crossed, "fastest" and claims with no figure aren't covered. So "Inflation fell" and "fell 1.4 points" check out over the whole period, even in a month when it rose.
- No other stretch is tried. Where the two agree, the reason and the rows are the whole period's.
- A date that the page doesn't read, such as "in November" in a table of years, counts as no date.

### Numbers that look like years

In a table of years, a number from 1600 to 2199 with no comma reads as a year, unless it's a size such as "by 1900". In any table with dates, a claim is refused if it has a year that's neither one of its dates nor tested. The page says to add a comma if it's a figure, and otherwise to take it out. A year that's given twice is refused too where one may be a figure, as in "rose to 2024 in 2024".

The limits:

- A year that can be the claim's date is taken as that. So "York rose to 2023" ends in 2023, and "rose to 1961" ends in 1961 and has missing figures. Only "2,023" or "1,961" is a figure.
- A year that's part of the series' name, the units or what's measured doesn't count. It's taken as such beside the word that it's beside there, as in "at 2015 prices", or where no figure could be, as in "the 2015 survey". So "rose to 2015 in 2024" is refused whatever the units are.
- In a table of months or quarters, such a number is a figure, but "from" or "to" one of the table's own years is refused.

## Figures that are already rates

Figures are already rates if their units, their heading or what's measured says per person, per capita or per so many, or has the word "rate" or "rates". They're never divided by a population, and they're ranked as they would be under "Rates, prices or averages". The heading that they were pasted under still counts once what's measured has been reworded.

A rival that's a rate isn't divided either. So a ranking of totals that has to hold per person is unconfirmed until that rival is left out of it, unless the others reject it.

The limits:

- It goes by those words, in those places. "Incidence", "Thefts/100k", "per household" and "Average rent" aren't noticed, and nor is a table's corner or a title above it. Such figures are divided until the units say that they're a rate, or "Rates, prices or averages" is chosen.
- The words count whatever they mean, so totals under "Business rates collected" aren't divided. Paste them under another heading.
- "Rate" doesn't say for how many people, so a quoted "900 per 100,000 people" is unconfirmed until the units do.
- A ranking of such figures that was approved while they were being divided has to be approved again.

## Latest available figures

A table with dates has a tick box, "Use latest available figures". It starts unticked, in older requests and links too. It's saved with the request, goes in its link, and stays as it is when a new table is pasted. While it's ticked:

- A missing figure has a **stand-in**, which is the nearest earlier figure in its own series, even from before the stated period. A blank, a note such as "n/a", and a skipped period are all missing. With none earlier, it stays missing. A population never has one. The cells, the CSV and the brief's list of gaps stay as they are.
- **A note with a digit in it, such as "<5", gets no stand-in,** and no earlier figure is carried past it. That lasts as long as the note is in its cell, through a reload and a link. It goes by what the cell says, so such a note that's typed counts too, as does one in an older request. "Under five" has no digit, and is carried across.
- A ranking is judged with the stand-ins among its rivals' figures. The figure that it's about has to be its period's own.
- **A record uses no stand-ins,** and has the same verdict and rows, ticked or not. "Highest in ten years" stays unconfirmed if one of those years is missing, unless another of them contradicts it. That goes for lows and shared records too.
- Rises, falls, multiples, streaks, "fastest", lines crossed and quoted figures use none either.
- A stand-in is marked with the period that it comes from, as in "Greece (2023 figure)", in a verdict, its rows and its rough chart. The table of numbers highlights the cell that it comes from.
- For an approved claim that uses any, the brief asks for a footnote that names each, as in "Greece: 2023 figure; Malta: 2022 figure". The reporter sees that on the claim before approving it.

Ticking or unticking the box withdraws the approval of each claim that gains or loses a stand-in, and no other. So does editing a figure that stands in, or putting a number, or a note with a digit, in a blank that it's carried across.

## Tables of growth

A series' figures are growth if the table is of percentages, and the series' heading or what's measured has the word "growth". In a claim about that series, "growth" names the figures and never means a rise. So "growth was 5.4%", "growth fell", "record growth" and "the highest growth" are about the figures as they stand. A claim that doesn't say "growth" is refused, with a wording to try. So is "the fastest growth", though "growth rose fastest" compares the changes in it.

The limits:

- It goes by that one word, in those two places. A heading such as "Change (%)" or "Inflation" isn't covered, and nor is "growth" in the units or in a table's corner, or a table that isn't marked as percentages.
- A claim only has to say "growth" somewhere. "Wages fell despite growth" is read as a fall in the figures, as the sentence after "Read as" shows.
- A claim that's already in a request or a link keeps its meaning, its verdict and its approval. This rule, like the two above it, applies only as a claim is typed.

## Naming a series

A claim can leave off the "%" or the bracketed words that end a heading, so "Men" names "Men (%)", and "Sales" or "Sales (real)" names "Sales (real) (%)". The page's own wording keeps the full heading.

- A heading that's typed in full wins over any short name. It isn't counted as typed where it's only part of a longer name, as "York" is in "New York", or is an unranked Total, All, Overall or Average, as in "York has the most in total".
- A short name that could be two series is refused, naming both.
- A short name that's made of a claim's own words, such as "Low" or "Over 65", has to come before the rest of them. So "Low hit a record high" is about "Low (°C)" and not "High (°C)".

## The code

It's in site/src.

| | |
|-|-|
| rules/ | Tables, claims, verdicts and approvals. Start with promises.stet, change_promises.stet, figure_promises.stet, ranking_promises.stet, stand_in_promises.stet and request.stet, which state what's proved about them |
| reading/ | Reads pasted tables and typed claims. For claims, start with headline.stet, for their figures, mention.stet, and for their series, names.stet |
| words/ | Writes sentences, reasons, cautions and the brief |
| charts/ | Works out where lines and bars go |
| views/, app.stet, requests.stet | The screens, and what's saved |

It uses Stet's look, data_table, dialog, menus, tabs, toasts, icons and the file button of uploads. It leaves out two parts that might have fitted:

- **data_table's grid** edits a record's named fields, and these tables get their columns from the paste. So each cell of the data table has a plain field.
- **extra/undo** would bring withdrawn approvals back with the old numbers. A withdrawal says what the number was instead.
