# Notes

## Open questions
- **Where do the numbers of pickups come from?** A rate per pickup needs them, and a list of missed
  pickups doesn't have them. They come from a second file. Without it there are no breakdowns, and
  the chart says why, since raw counts would blame the largest route.
- **Are causes ranked by cost or by complaints?** The spec speaks of both. Cost is the default, and
  `--by count` ranks by missed pickups.
- **How much is "most", and how sure is "dependable"?** 80%, which an option changes, and 95% of the
  resamples.

## Rules that must always hold
1. The shares of an incident's cost add up to that cost to the cent, and the bars add up to the
   whole bill.
2. Causes go from tallest to shortest, and the leftover group comes last, however tall it is.
3. The leaders are the fewest causes that reach the cutoff.
4. A route is never blamed just for being large. Breakdowns go by rate per pickup.
5. A rank that's tied is never called firm, and a handful of incidents is never called dependable.
6. The same files and seed give the same chart.
7. A row that can't be read is never skipped or guessed at. I'm told its line, and get no chart.
