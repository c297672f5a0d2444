# Reviews

## 2027-01-08, of 25c5c31
I found no wrong amount, rate or mark on files that are as README.md asks, no panic, and three small
bugs: one refuses a good schedule, and two are overlaps in the SVG.

### What I tried
- 1,500 random fleets, with periods, events, shared causes, ties and most options. The 1,318 that gave
  a chart matched files cut by hand, and my own model of the amounts, leaders, groups' counts and
  marks. The rest had no rows or no cost in the period. I didn't model the resamples or the Bayes factor.
- Odd dates, costs, quotes and line ends, a file cut short or given twice, the program's output as its
  input, an input as the output, and a full disk.
- 69 SVGs of a period, measured in Chromium for text that overlaps or is cut off.
- Two million rows took 18 s and 790 MB on four cores (README.md says about 10 s), 12 s with `--event`,
  and 2 s for one month. With a different cause on every row, they took 82 s and 1.5 GB.

### Bugs, worst first
**1. A row outside the period gets a real route refused as a total.** With these files, run
`pareto missed.csv -p pickups.csv --text --from 2026-10-01`.

    date,route,cost,causes
    2026-10-05,Total Wine Plaza,10,Late

    date,route,pickups
    2026-09-28,Total Wine Plaza,40
    2026-10-05,Total Wine Plaza,40
    2026-10-05,North,500
    2026-10-05,South,700

- Right: the chart that it gives once September's row is deleted, with Total Wine Plaza at 1 of 40. The
  ticket says that other rows "play no part, just as if I'd deleted them" (rule 11).
- Got: exit 1, "line 3: this row is the total of the others; remove it". Removing it gets the list
  refused, since the route then has no pickups.
- Any cell will do it, such as a `hauler` column that says "Total Waste" on every row. It needs no
  period either: `North,500`, `Total Wine Plaza,500`, `South,700` is refused too. NOTES.md's line on
  totals describes this test, but these rows aren't totals.

**2. Names in Cyrillic capitals run into each other in the SVG.** Run `pareto missed.csv` on:

    route,cost,causes
    A,9,ПЕРЕПОЛНЕННЫЙ КОНТЕЙНЕР
    A,8,ПОВРЕЖДЕННЫЙ КОНТЕЙНЕР
    A,1,a;b;c;d;e;f;g

- Right: each name stays under its own bar. The ticket says "Nothing in the SVG may overlap".
- Got: the first two names overlap by 10 px, about a letter, in Chromium with Liberation Sans. Names in
  English capitals were fine.

**3. A very low cutoff's label touches the last bar's name.** Run
`grep -v Other examples/missed.csv | pareto - --cutoff 1`.

- Right: no overlap, as above.
- Got: "1% cutoff" is under the axis, and its box overlaps that of "Other" by 7 by 6 px. Both can still
  be read. A cutoff of 3 was clear.

### For the owner to decide
README.md or NOTES.md names or implies each of these gaps. Each gave exit 0 and no warning.

1. **Should a schedule that runs past the list's last day get a warning?** Take a schedule for all of
   2027 (four routes, 1,000 pickups each a day), and a list up to January 7 in which every route misses
   5 a day. `--from 2027-01-01` says "By date: 7 stand out", with a fleet's rate of 0.0959 in place of
   5.00, since days that haven't come count as having no misses. Adding `--to 2027-01-31` still marks
   all seven, and `--to 2027-01-07` is right. README.md says that "one schedule can serve all year", and
   warns of days that the schedule lacks, but not of days that the list lacks.
2. **Should more kinds of total be refused?** Big misses 100 and Small 10, and the schedule is
   `Small,1000`, `North Total,1000`, `Big,10000`, `South Total,10000`, `Grand Total,11000`. North Total
   is refused. Remove it as told, and the other two become routes, and "Big stands out" at the same
   rate as Small (rule 4). One sum named `All routes` does the same.
3. **Should `-o` refuse to replace a file that's a list?** `cat missed.csv | pareto - -o missed.csv`
   replaces the list with the chart.
4. **Should a schedule's rows by week be warned of?** With rows dated each Monday, October 2026 and
   `--field route`, the misses of October 1 are kept but their week's pickups aren't. A steady 5.00
   showed as 6.25. Days that the schedule lacks also go unnoticed with `--field route`.
5. **Should a last line with no line end be warned of?** A schedule cut short from `B,1000` to `B,10`
   gives "B stands out", at 1,000 per 1,000.

These also behave as described, and are already settled or asked: two stray quotes swallowed a $500
row, seven tiny routes hid a bad one, and a bad cost dated outside the period didn't stop the chart.

## 2027-01-08, of 624295a
This second review looked where the first didn't. I found no wrong arithmetic and no panic. There are
two small bugs, both in the SVG, and the first two gaps below can blame the wrong thing.

### What I tried
- 600 random fleets against my own bootstrap and Bayes factor, half of them with `--event`, and some
  with the smallest or largest seed. All 1,052 ranks and 875 "Led in" figures agreed within sampling
  error, and all 1,114 chosen fields were the model's best.
- False alarms where the routes' breakdowns differ in size, and verdicts on causes that are truly equal.
- Markup, control characters and invisible characters in names (the SVG stayed well-formed), a
  byte-order mark, UTF-16, 17 causes in a row, and the largest cost and count of pickups.
- Links and pipes as inputs and outputs, eight runs saving to one file, and a list replaced during a run.
- 38 SVGs with no period, measured in Chromium. Greek capitals, Russian in lower case and a row of
  emoji overlap too, as in the first review's bug 2. So do bars' amounts of $30 billion, by 2 px.
- 100,000 misses took 1.5 s with a schedule of 500,000 addresses, and 6 s with a bar for each of about
  20,000 causes.

### Bugs, worst first
**1. Two different bars get the same name in the SVG.** Run `pareto missed.csv` on a list with the
heading `route,cost,causes`, 45 rows of `A,30,Snow`, and 30 of each of these. The second has two spaces.

    A,30,Late start
    A,30,Late  start

- Right: one bar of $1,800 in first place, or else two that a reader can tell apart. NOTES.md only
  ignores surrounding spaces, so the owner could want either.
- Got: Snow first at $1,350, and then two bars of $900 that are both labeled "Late start". `--text`
  does show the extra space. A no-break or zero-width space splits a cause too, and can't be seen there.

**2. The dashed cutoff line strikes through a running percentage.** Run
`pareto examples/missed.csv --from 2026-11-01 --to 2026-11-30`.

- Right: the label is clear of the line. The ticket says "Nothing in the SVG may overlap".
- Got: the line runs through the digits of "73%", which can still be read. With the default options, it
  crosses a label in 15 of 70 thirty-day periods of the sample. It needs no period: `--cutoff 100`
  strikes through "91%".

### For the owner to decide
Each of these gave exit 0 and no warning.

1. **Should "(blank)" be able to stand out?** A blank truck may mean "not written down" in the list, and
   "not yet assigned" in the schedule, but they're one group. Blank the truck on every tenth row of
   examples/missed.csv, and the list is refused. Then add `Downtown,,Monday,100` to examples/pickups.csv,
   and "(blank)" stands out for three of the four leaders. "Ran out of shift time" now says "By truck:
   (blank) stands out", and its real finding, that Friday stands out, is gone.
2. **Should README.md warn that `--event` can raise more than 1 false alarm in 20?** It says that the
   limit is only measured, but its figures (0.7% at most) are for routes whose breakdowns are alike in
   size. I gave every run the same 4% chance of being lost whole, so all pickups were equally at risk,
   and used `--event day --event route` on 1,000 fleets for each line:

   | Weekly routes (50 runs of 500 stops) | Daily routes (250 runs of 20) | Some route stands out |
   |-:|-:|-:|
   | 1 | 1 | 17.6% |
   | 2 | 2 | 9.5% |
   | 3 | 1 | 3.7% |

   For example, ten lost runs of 20 against the schedule `Daily,5000`, `Weekly,25000` give "Daily stands
   out", though at that rate Weekly has a 13% chance of losing no run. Eight equal routes gave 0.5%.
3. **Should repeated rows, or a total in the list, be warned of?** Three misses on one of two routes are
   "too few to tell". Paste them in twice, without the heading, and the cause is firm and dependable, and
   the route stands out. Adding `2026-11-30,Total,,14324.04,All` to the sample doubles the bill, and
   "All" comes first.
4. **Should a schedule's sum with no label be refused when it has no `route` column?** With `truck,pickups`
   and the rows `Big,10000`, `Small,1000` and `,11000`, the sum becomes "(blank)". With 100 misses and 10,
   "Big stands out" at the same rate as Small. This adds to the first review's gap 2.
5. **Should `--text` name every group that stands out?** With nine, it says "9 stand out", and shows the
   six with the highest rates. One of the other three had 500 of the 1,008 misses. It's inside
   "23 others", whose rate is below the fleet's, and no option shows it.
6. **Should README.md say that "firm" is weaker when a few costs are very large?** With two truly equal
   causes and 20 incidents, a rank was firm in 4.0% of 1,000 lists if all cost the same, and in 11.5% if
   the costs were widely spread (log-normal, with a sigma of 1.5).
