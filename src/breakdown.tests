import arrays
import random
import ./sheet

// Each row is a route, a truck, its pickups and its misses. All the misses have one cause.
fn breakdown_of(rows: [(Text, Text, Int, Int)]) -> Breakdown? {
  var schedule = "route,truck,pickups\n", list = "route,truck,cost,causes\n"
  for (route, truck, pickups, misses) in rows {
    schedule.add("{route},{truck},{pickups}\n")
    list.add("{route},{truck},1,Late\n".repeat(misses))
  }

  missed = sheet.parse(list)
  scheduled = fields.read_schedule(sheet.parse(schedule), missed, [])
  choose(incidents.read(missed), 0, scheduled.map(field => field.match_incidents(missed)))
}

// Lists the bars in order, with a ! after each hot spot.
fn outline(rows: [(Text, Text, Int, Int)]) -> Text {
  found = breakdown_of(rows) else return "none"
  var labels = found.bars.map(bar => "{bar.label}{if bar.is_hot_spot { "!" } else { "" }}")
  if found.leftover is some(rest) {
    labels.push("{rest.label} ({rest.rate.missed}/{rest.rate.pickups})")
  }

  "{found.field}: {labels.join(", ")}"
}

test "a route with nine tenths of the misses isn't blamed if it has nine tenths of the pickups" {
  expect outline([
    ("Big", "T1", 4500, 27),
    ("Big", "T2", 4500, 63),
    ("Small", "T1", 500, 3),
    ("Small", "T2", 500, 7),
  ]) == "truck: T2!, T1"
}

test "a small route with a high rate goes before a large one with more misses" {
  expect outline([("Big", "T1", 9000, 45), ("Small", "T1", 500, 20)]) == "route: Small!, Big"
}

test "a bad truck is chosen over the several routes that it drives" {
  expect outline([
    ("R1", "T1", 1000, 44),
    ("R2", "T1", 1000, 37),
    ("R3", "T1", 1000, 40),
    ("R4", "T2", 1000, 4),
    ("R5", "T2", 1000, 6),
    ("R6", "T2", 1000, 5),
  ]) == "truck: T1!, T2"
}

test "a bad route is chosen over the truck that drives it" {
  expect outline([("R1", "T1", 1000, 70), ("R2", "T1", 1000, 6), ("R3", "T2", 2000, 9)])
    == "route: R1!, R2, R3"
}

test "tiny routes don't crowd out a hot spot, and the leftover is last though its rate is higher" {
  var rows: List<(Text, Text, Int, Int)> = [("Bad", "T1", 1000, 60), ("Good", "T1", 20_000, 20)]
  for number in 1..=7 { rows.push(("t{number}", "T1", 5, 1)) }
  expect outline(rows) == "route: t1, t2, t3, t4, t5, Bad!, 3 others (22/20010)"
}

test "a small difference is shown, but nobody is blamed" {
  expect outline([("R1", "T1", 1000, 10), ("R2", "T1", 1000, 12)]) == "route: R2, R1"
  expect outline([("R1", "T1", 1000, 10)]) == "none"
}

test "a route is never blamed for its size" (sizes: List<u8>, first: u8) {
  var rows = List<(Text, Text, Int, Int)>()
  for at, size in [first] + sizes {
    rows.push(("R{at}", "T{at % 3}", (Int(size) + 1) * 70, Int(size) + 1))
  }

  expect not outline(rows).contains("!")
}

const field_names: List<Text> = ["route", "truck", "crew"]
const cause_lists: List<Text> = ["Late", "Snow", "Late;Snow", "Dog;SNOW;late;Late"]

// A row of the schedule. It has a group for each of `field_names`, and a number of misses for each
// of `cause_lists`.
data Shift { groups: [Int; 3], pickups: Int, misses: [Int; 4] }

fn Shift.misses_from(self, cause: Str) -> Int {
  match cause.lower_ascii() {
    "late" => @misses[0] + @misses[2] + @misses[3]
    "snow" => @misses[1] + @misses[2] + @misses[3]
    else => @misses[3]
  }
}

// Most shifts miss in exact proportion to their size, so that some fields have no differences at
// all, some have small ones, and some have hot spots.
fn made_up_fleet(seed: Int) -> List<Shift> {
  var rng = random.new(seed)
  group_counts = [rng.between(1, 14), rng.between(1, 4), rng.between(1, 2)]
  odd_shifts = rng.below(4)
  List.filled_by(rng.between(1, 16), at => {
    size = rng.between(1, 4)
    groups = arrays.map(group_counts, count => rng.below(count))
    if at < odd_shifts {
      Shift {
        groups,
        pickups: rng.between(40, 400),
        misses: arrays.map([11, 11, 4, 4], limit => rng.below(limit)),
      }
    } else {
      Shift { groups, pickups: size * 100, misses: [size; 4] }
    }
  })
}

// Writes the fleet's two files, and returns each cause with its breakdown.
fn breakdowns_of(shifts: [Shift]) -> List<(Text, Breakdown?)> {
  var schedule = "route,truck,crew,pickups\n", list = "crew,route,truck,cost,causes\n"
  for at, shift in shifts {
    [route, truck, crew] = shift.groups
    schedule.add("G{route},G{truck},G{crew},{shift.pickups}\n")
    for kind, causes in cause_lists {
      list.add("g{crew},g{route},g{truck},{at},{causes}\n".repeat(shift.misses[kind]))
    }
  }

  if shifts.all(shift => shift.misses.sum() == 0) { return [] }
  missed = sheet.parse(list)
  history = incidents.read(missed)
  scheduled = fields.read_schedule(sheet.parse(schedule), missed, [])
  matched = scheduled.map(field => field.match_incidents(missed))
  List.filled_by(history.causes.size, id => (copy history.causes[id], choose(history, id, matched)))
}

fn model_rate(shifts: [Shift], cause: Str) -> Rate {
  Rate {
    missed: shifts.sum(shift => shift.misses_from(cause)),
    pickups: shifts.sum(shift => shift.pickups),
  }
}

fn model_groups(shifts: [Shift], cause: Str, field: Size) -> List<Bar> {
  Set.of(shifts.map(shift => shift.groups[field])).keys().map(group => {
    Bar {
      label: "G{group}",
      rate: model_rate(shifts.filter(shift => shift.groups[field] == group), cause),
    }
  })
}

fn Breakdown.field_number(self) -> Size {
  field_names.find(@field) else panic("the field is one of the fleet's")
}

test "an incident counts in full for each of its causes, in its own group" (seed: Int) {
  shifts = made_up_fleet(seed)
  for (cause, chosen) in breakdowns_of(shifts) {
    found = chosen else continue
    field = found.field_number()
    groups = model_groups(shifts, cause, field)
    expect found.fleet == model_rate(shifts, cause)
    expect found.all_bars().size == min(groups.size, 7)

    labels = Set.of(found.bars.map(bar => copy bar.label))
    expect labels.size == found.bars.size
    for bar in found.bars {
      expect groups.first_where(group => group.label == bar.label)?.rate == bar.rate
    }

    rest = shifts.filter(shift => not labels.has("G{shift.groups[field]}"))
    leftover: Bar? = if rest.is_empty() {
      none
    } else {
      Bar { label: "{groups.size - 6} others", rate: model_rate(rest, cause) }
    }

    expect found.leftover == leftover
  }
}
