# Missed Pickup Pareto Chart

`pareto` finds the few causes behind most of a garbage fleet's missed pickups. It draws them as
ranked bars under a cumulative line, says which rankings could be luck, and adds a smaller chart for
each leading cause, by the field (route, truck, weekday…) that concentrates it most.

    stet build -o tmp/pareto
    tmp/pareto examples/missed.csv --pickups examples/pickups.csv -o tmp/chart.svg
    tmp/pareto examples/missed.csv --pickups examples/pickups.csv --text --by count

The examples are made up. Two million missed pickups take about 14 seconds and 700 MB on four cores.

| Option | Meaning |
|-|-|
| `-p`, `--pickups FILE` | The schedule. There are no breakdowns without it |
| `-o`, `--out FILE` | Save the output. Otherwise it's printed |
| `--text` | Write text in place of SVG |
| `--by cost`, `--by count` | What to rank by (cost) |
| `--top N` | How many causes get a bar of their own (8). The rest go in Other |
| `--cutoff PERCENT` | How much of the total the leaders cover (80) |
| `--field NAME` | Break down only by this field. It can be repeated |
| `--seed N` | The seed for resampling (1) |

It exits with 1 for bad data, 2 for a bad option or an unreadable file, and 3 if it can't write.

## The files
Both are UTF-8 CSV. The **missed pickups** (or `-` for standard input) need `route`, `cost` and
`causes`, with semicolons between causes:

    date,route,truck,cost,causes
    2026-09-11,Old Town,T-17,41.05,Blocked by parked cars;Ran out of shift time

The **schedule** needs `pickups`, which counts all the pickups that were due over the same period,
whether they were made or missed. Its rows can be as coarse or as fine as you like:

    route,truck,weekday,pickups
    Old Town,T-17,Friday,624

Any other column that both files have is a field to break causes down by. A `date` column also gives
a `weekday` field (Monday to Sunday).

## Reading the chart
- **Leaders** are the fewest causes that reach the cutoff. Other is always last, and never leads.
- The incidents are resampled 1,000 times. A leader is **dependable** if it led in at least 95% of
  the resamples. A rank is **firm** if the middle 95% all gave it, and otherwise its range is shown.
  A cause with fewer than five incidents has **too few to tell**.
- A smaller chart ranks one field's groups by misses per 1,000 pickups. A group **stands out** if its
  rate is further above the fleet's than luck explains. If all pickups are equally and independently
  at risk, that's a false alarm for at most 1 cause in 20.
- A field with a group that stands out is chosen first, and a field whose rates are all the same is
  chosen last. Beyond that, it's the one with the best evidence that its groups' rates differ (a
  Bayes factor), so a field doesn't win by having many small groups.
- Fields are looked at one at a time. If one truck always drives one route, nothing here can tell
  which of the two is at fault.

## What's proved and what's tested
Proved, for the numbers that go into the chart:
- An incident's shares add up to its cost to the cent, and differ by at most a cent. The bars add up
  to the total cost of the incidents.
- Named causes go from tallest to shortest. The leftover group can only be last, and never leads.
- The count of leaders stops at the first amount that reaches the cutoff, or when the amounts above
  zero run out. Giving it the right amounts is only tested.
- A verdict is dependable or firm exactly when the resamples' tally meets the thresholds above.
  Making the tally is only tested.
- A breakdown's named groups are in order of rate per pickup, and its leftover group is listed after
  them. No group stands out unless its rate is above the fleet's. Counting each group's misses and
  pickups is only tested.

Only tested: reading the files and refusing bad rows, which cause gets which share and which causes
get bars (against a simple model), the resampling and its repeatability, the choice of field, finding
the groups that stand out, the rate of false alarms, and all the drawing and wording. Indexes and
overflow are checked at run time.
