# Reviews

## 2027-01-08, of 25c5c31
I found no wrong amount, rate or mark on files that are as README.md asks, no panic, and three small
bugs: one refuses a good schedule, and two are overlaps in the SVG.

### What I tried
- 1,500 random fleets, with periods, events, shared causes, ties and most options. The 1,318 that gave
  a chart matched files cut by hand, and my own model of the amounts, leaders, groups' counts and
  marks. The rest had no rows or no cost in the period. I didn't model the resamples or the Bayes factor.
- Odd dates, costs, quotes and line ends, a file cut short or given twice, the program's output as its
  input, an input as the output, and a full disk.
- 69 SVGs of a period, measured in Chromium for text that overlaps or is cut off.
- Two million rows took 18 s and 790 MB on four cores (README.md says about 10 s), 12 s with `--event`,
  and 2 s for one month. With a different cause on every row, they took 82 s and 1.5 GB.

### Bugs, worst first
**1. A row outside the period gets a real route refused as a total.** With these files, run
`pareto missed.csv -p pickups.csv --text --from 2026-10-01`.

    date,route,cost,causes
    2026-10-05,Total Wine Plaza,10,Late

    date,route,pickups
    2026-09-28,Total Wine Plaza,40
    2026-10-05,Total Wine Plaza,40
    2026-10-05,North,500
    2026-10-05,South,700

- Right: the chart that it gives once September's row is deleted, with Total Wine Plaza at 1 of 40. The
  ticket says that other rows "play no part, just as if I'd deleted them" (rule 11).
- Got: exit 1, "line 3: this row is the total of the others; remove it". Removing it gets the list
  refused, since the route then has no pickups.
- Any cell will do it, such as a `hauler` column that says "Total Waste" on every row. It needs no
  period either: `North,500`, `Total Wine Plaza,500`, `South,700` is refused too. NOTES.md's line on
  totals describes this test, but these rows aren't totals.

**2. Names in Cyrillic capitals run into each other in the SVG.** Run `pareto missed.csv` on:

    route,cost,causes
    A,9,ПЕРЕПОЛНЕННЫЙ КОНТЕЙНЕР
    A,8,ПОВРЕЖДЕННЫЙ КОНТЕЙНЕР
    A,1,a;b;c;d;e;f;g

- Right: each name stays under its own bar. The ticket says "Nothing in the SVG may overlap".
- Got: the first two names overlap by 10 px, about a letter, in Chromium with Liberation Sans. Names in
  English capitals were fine.

**3. A very low cutoff's label touches the last bar's name.** Run
`grep -v Other examples/missed.csv | pareto - --cutoff 1`.

- Right: no overlap, as above.
- Got: "1% cutoff" is under the axis, and its box overlaps that of "Other" by 7 by 6 px. Both can still
  be read. A cutoff of 3 was clear.

### For the owner to decide
README.md or NOTES.md names or implies each of these gaps. Each gave exit 0 and no warning.

1. **Should a schedule that runs past the list's last day get a warning?** Take a schedule for all of
   2027 (four routes, 1,000 pickups each a day), and a list up to January 7 in which every route misses
   5 a day. `--from 2027-01-01` says "By date: 7 stand out", with a fleet's rate of 0.0959 in place of
   5.00, since days that haven't come count as having no misses. Adding `--to 2027-01-31` still marks
   all seven, and `--to 2027-01-07` is right. README.md says that "one schedule can serve all year", and
   warns of days that the schedule lacks, but not of days that the list lacks.
2. **Should more kinds of total be refused?** Big misses 100 and Small 10, and the schedule is
   `Small,1000`, `North Total,1000`, `Big,10000`, `South Total,10000`, `Grand Total,11000`. North Total
   is refused. Remove it as told, and the other two become routes, and "Big stands out" at the same
   rate as Small (rule 4). One sum named `All routes` does the same.
3. **Should `-o` refuse to replace a file that's a list?** `cat missed.csv | pareto - -o missed.csv`
   replaces the list with the chart.
4. **Should a schedule's rows by week be warned of?** With rows dated each Monday, October 2026 and
   `--field route`, the misses of October 1 are kept but their week's pickups aren't. A steady 5.00
   showed as 6.25. Days that the schedule lacks also go unnoticed with `--field route`.
5. **Should a last line with no line end be warned of?** A schedule cut short from `B,1000` to `B,10`
   gives "B stands out", at 1,000 per 1,000.

These also behave as described, and are already settled or asked: two stray quotes swallowed a $500
row, seven tiny routes hid a bad one, and a bad cost dated outside the period didn't stop the chart.
