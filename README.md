# Missed Pickup Pareto Chart

`pareto` is for the manager of a garbage fleet who wants to know what to fix first. It reads a list of
missed pickups, and finds the few causes behind most of their cost. It says which rankings could be
luck, and whether each leading cause is concentrated on one route, truck or weekday.

## An example
These commands build the program, and run it on the made-up files in examples/:

    stet build -o tmp/pareto
    tmp/pareto examples/missed.csv --pickups examples/pickups.csv --text

The second one prints this:

    4 of 10 causes account for 78% of the cost of missed pickups
    372 missed pickups cost $14,324.04. One with several causes is shared equally among them. The cutoff leaves out $478.30 logged as Other.

    Cause                        Cost  Running  Rank                 Leader      Led in
    Blocked by parked cars  $4,616.21      32%  1, firm              dependable    100%
    Lift arm fault          $2,743.05      51%  2, could be 2 to 3   dependable    100%
    Ran out of shift time   $2,233.02      66%  3, could be 2 to 4   dependable    100%
    Cart not out            $1,684.00      78%  4, could be 3 to 4   dependable    100%
    Wrong address             $763.76      84%  5, could be 5 to 7
    Overweight cart           $720.57      89%  6, could be 5 to 7
    Road works                $405.55      91%  7, could be 6 to 10
    Locked gate               $330.14      94%  8, could be 7 to 10
    Other                     $827.74     100%

    The incidents were resampled 1,000 times (seed 1). A firm rank or a dependable leader held in at least 95% of the resamples.

    Each leader is shown by the field that concentrates it most, out of: route, truck, weekday. Rates are misses per 1,000 pickups.

    Blocked by parked cars. By route: Old Town stands out
      Old Town      9.62    60 of 6,240  stands out
      Airport       1.11     4 of 3,600
      Lakeview     0.987     9 of 9,120
      Downtown     0.972   28 of 28,800
      Northgate    0.758   10 of 13,200
      Mill Road    0.651     5 of 7,680
      2 others     0.379    6 of 15,840
      Whole fleet   1.44  122 of 84,480

    Lift arm fault. By truck: T-17 stands out
      T-17          2.90  36 of 12,408  stands out
      T-12         0.395   4 of 10,128
      T-14         0.313    3 of 9,576
      T-18         0.299   3 of 10,032
      T-22         0.289   3 of 10,392
      T-11         0.281   3 of 10,680
      2 others         0   0 of 21,264
      Whole fleet  0.616  52 of 84,480

    Ran out of shift time. By weekday: Friday stands out
      Friday        2.25  38 of 16,896  stands out
      Thursday     0.533   9 of 16,896
      Monday       0.296   5 of 16,896
      Tuesday      0.296   5 of 16,896
      Wednesday    0.296   5 of 16,896
      Whole fleet  0.734  62 of 84,480

    Cart not out. By route: none stands out beyond luck
      Lakeview      1.43   13 of 9,120
      Hillcrest     1.39    7 of 5,040
      Old Town      1.28    8 of 6,240
      Northgate    0.985  13 of 13,200
      Airport      0.833    3 of 3,600
      Downtown     0.799  23 of 28,800
      2 others     0.649  12 of 18,480
      Whole fleet  0.935  79 of 84,480

So four causes lead, and three of them point to something to look at: the Old Town route, truck T-17
and Fridays. Downtown is blocked by parked cars more often than any route but Old Town, but it's the
largest route, so it isn't blamed.

## Running it
Without `--text`, the program draws the same findings as an SVG picture. That has ranked bars under a
cumulative line, and a smaller chart for each leading cause.

    tmp/pareto examples/missed.csv --pickups examples/pickups.csv -o tmp/chart.svg

To chart your own fleet, give it two UTF-8 CSV files. The **list** has a row for each missed pickup. It
needs the columns `route`, `cost` and `causes`, with semicolons between causes. To read it from
standard input, write `-` for its name.

    date,route,truck,cost,causes
    2026-09-11,Old Town,T-17,41.05,Blocked by parked cars;Ran out of shift time

The **schedule** needs a `pickups` column, which counts all the pickups that were due over the same
period, whether they were made or missed. A row can cover one stop or many, but leave out any totals.

    route,truck,weekday,pickups
    Old Town,T-17,Friday,624

Any other column that both files have is a **field** to break causes down by, and each of its values,
such as one truck, is a **group**. A `date` column also gives a `weekday` field (Monday to Sunday).
Dates are written as 2026-09-30.

| Option | What it does |
|-|-|
| `-p`, `--pickups FILE` | Names the schedule. There are no smaller charts without it. |
| `-o`, `--out FILE` | Saves the output, which is otherwise printed. |
| `--text` | Writes text in place of SVG. |
| `--by cost`, `--by count` | Says what to rank the causes by. The default is cost. |
| `--top N` | Gives this many causes a bar of their own, and puts the rest in Other. The default is 8. |
| `--cutoff PERCENT` | Says how much of the named causes' total the leaders cover. The default is 80. |
| `--field NAME` | Breaks causes down only by this field. It can be repeated. |
| `--event COLUMN` | Counts rows that agree in this column as one event. It can be repeated. |
| `--from DATE`, `--to DATE` | Charts only this period, with both ends included. Either can be given alone. |
| `--seed N` | Sets the seed for resampling. The default is 1. |

The program exits with 1 for bad data, 2 for a bad option or an unreadable file, and 3 if it can't write.

Two million missed pickups have taken from 4 to 28 seconds on four cores. They need about 800 MB, or up
to 1 GB with `--event`.

## What's proved and what's tested
A rule that's proved holds for every input, and one that's tested has been tried on many. The proofs are
about the numbers that go into the chart. Parsing the files, the resampling, the test for luck and the
drawing are only tested. `stet prove` checks the proofs, and `stet test --scripts` runs the tests.

These rules are proved, apart from the parts that each one says are only tested:
- **Cents.** An incident's shares add up to its cost to the cent, and differ by at most a cent. By
  cost, the bars add up to the whole bill. That each share goes to the right cause, so that each bar's
  own amount is right, is only tested.
- **Order.** Every named cause is ranked, from tallest to shortest, and the tallest get the bars. The
  leftover group can only be last, and never leads. The order of causes that tie is only tested.
- **Leaders.** They reach the cutoff's share of the named causes, and fewer bars wouldn't. They only
  fall short if every named bar above zero already leads. That rows logged as Other never change the
  leaders is only tested.
- **Ties and handfuls.** A rank is never firm if another cause has the same amount to two places,
  even a cause with no bar. A cause has too few to tell exactly when fewer than five events list it.
  By cost, only rows that cost something count toward the five.
- **Events.** `--event` changes no cause's amount or place, or whether it leads. Each named bar, in the
  main chart or a smaller one, counts each of its events once. Which rows make up an event, and that
  each row is its own without `--event`, is only tested. So are the events of a leftover group and of
  the fleet.
- **Verdicts.** Given a cause's results in the resamples, its range of ranks and how often it led are
  worked out correctly, and "firm" and "dependable" follow the thresholds under Reading the chart. The
  resampling itself is only tested: drawing and totaling each resample, finding its leaders, and giving
  each cause its own results.
- **Smaller charts.** Each named bar has one group's pickups, and that group's misses that list the
  cause. The bars and the leftover add up to the fleet's misses and pickups. Named bars are in order of
  rate, with the leftover after them. Which groups get a bar is only tested, so no proof says that the
  worst is shown, or that none is shown twice. Adding up the schedule, matching a row to its group, and
  building each leader's chart from the right cause and events are only tested too.
- **Standing out.** No group stands out unless its rate is above the fleet's and its misses came in at
  least five events. A group that passes the test for luck loses its mark exactly when most of the
  others fail it and did no better. Which groups pass is only tested, as is that the smaller chart
  shows just the marks that are left, and counts them correctly.
- **Periods.** Cutting the list, or a schedule with dates, keeps just the rows dated in the period,
  ends included, with their order, cells and line numbers. It never accepts a row with an unreadable
  date, and leaves a schedule with no dates whole. Each kept row of the schedule keeps its own count of
  pickups. The missed pickups charted and those left out add up to the whole list. That the chart is the
  one that files cut by hand would give is only tested.
- **Rows.** Each row of the list, or of its period, becomes one incident with its own cost, or the file
  is refused. No chart is made if any row, inside the period or outside it, has a bad cost or count of
  pickups, or is a missed pickup with a blank route or no causes. What counts as bad, as blank or as a
  cause is only tested. In the fields that are used, no group is accepted with more misses than pickups.
  No file is written until both files are accepted.

The compiler also checks that the analysis and the drawing use no clock, file or unseeded random
number. A script tests that one core and several draw the same chart.

The rest is only tested:
- Tests check how the CSV, numbers, dates and names are read, which causes a row lists, and that spacing
  inside a name changes nothing.
- They check which files are refused, and the line that's reported. That includes a blank in a field, a
  schedule's totals, and an output file that is one of the inputs. No proof says that a good file is
  accepted.
- They check that the options you give are the ones used, such as the period, the cutoff and the event
  columns.
- They check that the drawing and the wording show what was found, that the dashed line is in the right
  place and touches no text, and that there's a warning when the schedule runs past the list's days.
- They compare the choice of field, the groups that stand out and the count of others that did no better
  with a model, on made-up fleets.
- They check batch sizes, and finding the event that's most of a leader's amount. They also check that if
  every row is its own event, the verdicts, marks and fields are those without `--event`.
- They measure the rate of false alarms, with 1 to 40 fields, by simulation and by adding up exact
  chances. With batches, they only simulate it.

Indexes and overflow are checked at run time, and the proofs say nothing about a run that panics.

## Known limits
- A schedule with one dated row a week is refused unless `--field` leaves out `date` and `weekday`. Even
  then, a week that crosses an end of the period skews the rates.
- Subtotals after the first can become groups, and a large route can then stand out. A total in the
  list, repeated rows and a file that was cut short go unnoticed.
- With `--event`, false alarms can pass 1 in 20 when the routes' breakdowns differ much in size. They
  reached 17.6% in one simulation.
- "Firm" is weaker when a few costs are very large. One of two equal causes was firm in 11.5% of
  simulated lists.
- When a field has more than seven groups, only six are named, even if more stand out.
- The program can't see what feeds a pipe, so `cat missed.csv | pareto - -o missed.csv` replaces the list.
- Names in Cyrillic or Greek, or rows of emoji, can overlap in the SVG.

## Reading the chart
- **Leaders** are the fewest causes that reach the cutoff. The leftover group, Other, has the causes with
  no bar and whatever was logged as Other. It's always last, and never leads.
- The **cutoff** is a share of the named causes' total, which is everything but the shares logged as
  Other. Causes that have no bar count in it, and each resample has its own. The dashed line is at the
  amount that the leaders must reach, and the chart says how much the cutoff leaves out. The bars and
  their percentages, and the headline's, are shares of the whole.
- In the SVG, neither the dashed line nor its label touches other text. A percentage that's in the way
  moves just above the line, so it's the dot that shows whether the cutoff was reached. The room is
  measured for Helvetica or Arial, and a viewer may choose another font.
- The incidents are resampled 1,000 times. A leader is **dependable** if it led in at least 95% of
  the resamples. A rank is **firm** if the middle 95% all gave it and no other cause shows the same
  amount. Otherwise its range is shown. A cause with fewer than five incidents has **too few to tell**.
  By cost, only incidents that cost more than zero count toward the five. A cent is enough, even if
  it's shared. By count, and in the smaller charts, free incidents count too.
- Only a cause with a bar can lead, in the resamples too. So a smaller `--top` can change a verdict,
  such as from dependable to could be luck.
- A smaller chart ranks one field's groups by misses per 1,000 pickups. A group **stands out** if its
  rate is further above the fleet's than luck explains. If all pickups are equally and independently
  at risk, that's a false alarm for at most 1 cause in 20.
- A smaller chart has at most seven bars, counting its leftover group.
- It takes many pickups to rule out luck, so a large group can pass that test without being the worst.
  It doesn't stand out if more than half of the field's other groups, with or without a bar, fail the
  test and have a rate at least as high. If only some do, it stands out, and the chart says how many.
- Every group helps to unmark another, however few its misses, so tiny groups can hide a real fault. A
  route that misses 60 of 1,000, beside one that misses 20 of 20,000, loses its mark and its bar to
  seven routes that each miss 1 of 5.
- A field with a group that stands out is chosen first, and a field whose rates are all the same is
  chosen last. Beyond that, it's the one with the best evidence that its groups' rates differ (a
  Bayes factor), so a field doesn't win by having many small groups.
- Fields are looked at one at a time. If one truck always drives one route, nothing here can tell
  which of the two is at fault.

## More about the files
**A schedule's totals are refused.** A row is a total if a name in it says "total", and its pickups are
the sum of the rows above it, or of all the others. A name doesn't count if a charted miss, or every kept
row of the schedule, has it in that column, unless it ends in "total". So the route Total Wine Plaza can
still be refused in a period when it has no miss. And a sum named "All routes" counts as a group, as does
one named "Totals" if a row of the list has that name too.

**A blank is never blamed.** In a field that's used, a blank is refused by its line and column, if it's
on a charted miss or on a kept row of the schedule that has pickups. Fill it in, or choose other fields
with `--field`. A column that's blank throughout both files does no harm. A blank is a cell with nothing
but spacing in it. "Unknown", "n/a" or "(blank)" is a name like any other, and can stand out.

In causes, groups, headings and events, case is ignored, and any run of white space counts as one
space, including tabs, line breaks and no-break spaces. Zero-width spaces (U+200B, U+2060 and U+FEFF)
are ignored. The first spelling is shown, tidied in that way. Any other difference makes a new name, even
a missing space, as in "Latestart", or another invisible character, such as a soft hyphen.

A quoted cell may hold line breaks, as CSV allows. So two stray quotes, one that opens a cell and one
that ends a later cell, can swallow the rows between them with no warning.

## Charting one period
`--from` and `--to` keep the missed pickups whose `date` is in the period, in whatever order the rows
come. This is October's chart, as text. Leave out `--text` for the SVG, which has the same third line.

    tmp/pareto examples/missed.csv --text --from 2026-10-01 --to 2026-10-31

    5 of 10 causes account for 79% of the cost of missed pickups
    149 missed pickups cost $5,596.24. One with several causes is shared equally among them. The cutoff leaves out $285.09 logged as Other.
    From 2026-10-01 to 2026-10-31 (223 left out).

    Cause                        Cost  Running  Rank                 Leader         Led in
    Blocked by parked cars  $1,376.28      24%  1, could be 1 to 3   dependable       100%
    Lift arm fault          $1,078.91      43%  2, could be 1 to 4   dependable       100%
    Ran out of shift time     $995.42      61%  3, could be 1 to 4   dependable       100%
    Cart not out              $655.36      73%  4, could be 3 to 5   dependable        99%
    Overweight cart           $354.70      79%  5, could be 4 to 8   could be luck     51%
    Wrong address             $250.59      84%  6, could be 5 to 9
    Road works                $218.26      88%  7, could be 5 to 10
    Locked gate               $177.06      91%  8, could be 5 to 10
    Other                     $489.66     100%

The other rows play no part in the chart. So a route that has closed needn't be in the schedule, and an
event that crosses an end keeps only its rows inside. Line numbers are those of the file that you gave.

**Every row must still be readable.** Whatever its date, a missed pickup with a bad cost, a blank route
or no causes is refused by its line, and so is a bad count of pickups. Every row needs a readable date
too, since one without might belong to the period. Other blanks outside the period don't matter.

**The schedule must cover the same days as the chart,** or the rates will be wrong:
- **With a `date` column,** it's cut to the period too, so one schedule can serve all year. It must
  have all the pickups that were due in the period, since days that it lacks make the rates too high.
  Give each row the day that its pickups were due: a week's row is kept or dropped whole, by its date.
- **Without one,** it's used whole, and the chart says so. It must count just the period's pickups. A
  year's schedule would make a month's rates about a twelfth of what they are. examples/pickups.csv
  has no dates and covers all twelve weeks of the sample, so it doesn't suit October alone.

**The list must cover the schedule's days too,** since a day that it lacks counts as one with no misses.
Where there are rates and both files have dates, with or without a period, the chart checks for this. If
more than a tenth of the schedule's kept pickups are dated before the first charted miss or after the
last, the note on rates goes on:

    98% of the scheduled pickups fall outside 2027-01-01 to 2027-01-07, the first and last days with a miss. If the list doesn't cover them, the rates are too low: use --from and --to.

The warning changes no number, and can't tell days that the list lacks from days with no misses. There's
none for a gap in the middle of the list, for a tenth or less, or if any date in either file can't be read.

A date that isn't real, or a `--from` later than `--to`, exits with 2. A list with no `date` column, or
with no missed pickups in the period, exits with 1.

## Misses that come in batches
One breakdown that misses a dozen stops is one piece of evidence, not twelve. `--event` names the
columns that say which rows belong together. Rows that agree in all of them, ignoring case and
extra spacing, are one event, and a row that's blank in any of them is an event of its own.

Name your event or work order number if you have one. **If you don't, use `--event date --event
truck`,** which makes each truck's day one event, or `--event date --event route` if trucks aren't
logged. For weather that stops the whole fleet, use `--event date` alone. Don't name `truck` or `route`
alone: all of one truck's misses would be a single event, so no truck could ever stand out.

- Amounts, places, leaders and rates stay the same.
- Whole events are resampled, and a verdict needs five events that list the cause (by cost, on a row
  that cost something). **Events** gives that count for each named bar. A leader that has more than half
  its amount from one event gets a line that says where that event starts.
- A group's **batch** is one event's rows that are in that group and list the cause. To pass the test
  for luck, a group needs five batches, and its surprise (the exponent in that test) is divided by its
  batch size: the sum of the squares of its batches, over its misses.
- **One very large event can cost a group its mark.** Batches of 20, 2, 2, 2, 2 and 2 have a batch size
  of 14, so the group needs 14 times the surprise. A large event in another group can do it too, by
  raising the fleet's rate.
- The Bayes factor still counts misses. So where no group stands out, one large event can decide which
  field is shown.

These false alarms were measured on 1,000 made-up faultless fleets for each line. Each breakdown fell on
a random one of 12 routes, 8 trucks and 5 weekdays. So all the routes' breakdowns were alike in size.
Where they aren't, false alarms can pass 1 in 20 (see Known limits).

| Breakdowns | Some group stands out, without `--event` | With it |
|-|-:|-:|
| 10, of 12 stops each | 100% | 0.7% |
| 60, of 12 stops each | 99.2% | 0.4% |
| 60, of 1 to 30 stops each | 100% | 0% |
