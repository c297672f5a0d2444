#!/bin/sh
# However an input and the output are named, the input is kept. Only saving over it is refused.
set -eu

printf 'route,cost,causes\nR1,1.00,Snow\n' > missed.kept
printf 'route,pickups\nR1,5\nR2,5\n' > pickups.kept
for name in missed pickups; do
  cp $name.kept $name.csv
  ln -s $name.csv $name.link
  ln $name.csv $name.hard
done

for list in missed.csv missed.link missed.hard /dev/stdin -; do
  for schedule in pickups.csv pickups.link pickups.hard; do
    for out in chart.svg missed.csv missed.link missed.hard "$PWD/missed.csv" \
        pickups.csv pickups.link pickups.hard; do
      expected=2
      if [ "$out" = chart.svg ]; then expected=0; fi
      code=0
      "$PROGRAM" $list -p $schedule -o "$out" < missed.csv 2> err || code=$?
      if [ $code != $expected ]; then
        echo "$list -p $schedule -o $out: expected exit code $expected, but got $code: $(cat err)"
        exit 1
      fi

      cmp missed.csv missed.kept
      cmp pickups.csv pickups.kept
    done
  done
done

# A pipe is no file, so it can't be the output.
cat missed.csv | "$PROGRAM" - -o chart.svg
