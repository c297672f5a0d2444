# Notes

## Rules that must always hold
1. The shares of an incident's cost add up to that cost to the cent, and the bars add up to the
   whole bill.
2. Causes go from tallest to shortest, and the leftover group comes last, however tall it is.
3. The leaders are the fewest causes that reach the cutoff, and adding rows logged only as Other never
   changes which causes lead.
4. A route is never blamed just for being large. Breakdowns go by rate per pickup. No group stands
   out while most of the others are unmarked and did no better, and if any are, the chart says so.
5. A rank that's tied is never called firm.
6. However many rows they have, fewer than five events never make a cause firm or dependable, or a
   group stand out. Without `--event`, each incident is an event. By cost, only incidents that cost
   something count toward a cause's five.
7. The same files and seed give the same chart.
8. A row that can't be read is never skipped or guessed at, inside the period or outside it. Its line
   is reported, and there is no chart.
9. `--event` never changes a cause's amount, its place, whether it leads, or any group's rate. If
   every row is its own event, it doesn't change the verdicts, marks or chosen fields either, for the
   same seed.
10. Any chart of a period has the amounts, verdicts, rates and marks that files holding only that
    period's rows would give, for the same seed.
11. The missed pickups charted and those left out add up to the whole list.
12. A blank is never blamed.
13. Spacing inside a name never changes an amount, verdict or mark.

## Other rules
### Reading the files
- A cost is in dollars, may have a `$` and commas between thousands, and can't be negative or hold a
  fraction of a cent. A number such as 0,500 is refused, since its comma may be a decimal point.
- Spacing inside a cost, a count of pickups or a date makes that cell unreadable.
- Without a period, a date that can't be read is only refused if its weekday is needed. A blank date is
  a blank weekday.
- A row that's wholly blank is ignored. One that isn't well-formed CSV or has the wrong number of cells
  is refused, whatever date it seems to have.
- A kept row of the schedule that has pickups is refused if its route is blank, even if `route` isn't
  used as a field.
- A field counts as blank throughout if it's blank on every charted miss and every kept row that has
  pickups. The note on rates still lists it.
- With a period, only a row inside it is refused as a total, whether it sums the period's rows or the
  whole file's. A kept row with no pickups counts among "every kept row". A miss can show that a name
  is real in any column with the same heading, even one that isn't used as a field.
- These are refused too: a list with no incidents, ranking by cost when every cost is zero, a group
  with more misses than scheduled pickups, and an output file that is one of the inputs, even one
  that's read by `- < FILE`.

### Ranking the causes
- An incident is shared equally among its causes. Odd cents go to the causes listed first, but are
  ignored in resampling. A cause that's listed twice in a row counts once.
- Causes that tie are in order of name.
- If the named bars can't reach the cutoff, all of them that aren't zero lead, and the headline says
  "only".
- Causes that show the same amount are tied, even if only odd cents or rounding made them so. Each
  one's range of ranks covers the whole tie. Whether it's a dependable leader goes by the resamples
  alone.
- In a resample, tied causes span the same ranks, and lead only if all of them do. The order of the
  rows affects the resamples, as the seed does.
- Percentages are rounded down. A count is rounded to two places, with halves going up.
- Names are printed in full, on as many lines as they need.

### Smaller charts
- An incident counts in full for each of its causes, and its cost plays no part.
- The spelling that's shown for a group is the schedule's first.
- A field with only one group isn't used. A leader still gets its smaller chart if no group stands
  out, and the chart says so.
- Groups that stand out get bars first.
- The note that the schedule has no dates appears only with a period, and only where there are rates.

### Events
- `--event` takes a column that the list itself has, so not a `weekday` that comes from its dates, or
  a column with no heading. Its cells are compared as text, so a date there needn't be readable.
- The line about a leader's one large event goes by the amounts before they're rounded. An event of a
  single row can get one.
- A smaller chart counts an event that lists the cause even if it cost nothing, so its fleet can have
  more events than the cause's bar. In the SVG, the fleet's events are under the fleet's rate, and
  the page widens if the rows' events need the room.
- With `--event`, the caveat on a mark says "1 other has". Without it, it says "1 with fewer pickups
  has".
