import ./sheet

// Each row is a route, a truck, its pickups and its misses. All the misses have one cause.
fn breakdown_of(rows: [(Text, Text, Int, Int)]) -> Breakdown? {
  var schedule = "route,truck,pickups\n", list = "route,truck,cost,causes\n"
  for (route, truck, pickups, misses) in rows {
    schedule.add("{route},{truck},{pickups}\n")
    list.add("{route},{truck},1,Late\n".repeat(misses))
  }

  missed = sheet.parse(list)
  scheduled = fields.read_schedule(sheet.parse(schedule), missed, [])
  choose(incidents.read(missed), 0, scheduled.map(field => field.match_incidents(missed)))
}

// Lists the bars in order, with a ! after each hot spot.
fn outline(rows: [(Text, Text, Int, Int)]) -> Text {
  found = breakdown_of(rows) else return "none"
  var labels = found.bars.map(bar => "{bar.label}{if bar.is_hot_spot { "!" } else { "" }}")
  if found.leftover is some(rest) {
    labels.push("{rest.label} ({rest.rate.missed}/{rest.rate.pickups})")
  }

  "{found.field}: {labels.join(", ")}"
}

test "a route with nine tenths of the misses isn't blamed if it has nine tenths of the pickups" {
  expect outline([
    ("Big", "T1", 4500, 27),
    ("Big", "T2", 4500, 63),
    ("Small", "T1", 500, 3),
    ("Small", "T2", 500, 7),
  ]) == "truck: T2!, T1"
}

test "a small route with a high rate goes before a large one with more misses" {
  expect outline([("Big", "T1", 9000, 45), ("Small", "T1", 500, 20)]) == "route: Small!, Big"
}

test "a bad truck is chosen over the several routes that it drives" {
  expect outline([
    ("R1", "T1", 1000, 44),
    ("R2", "T1", 1000, 37),
    ("R3", "T1", 1000, 40),
    ("R4", "T2", 1000, 4),
    ("R5", "T2", 1000, 6),
    ("R6", "T2", 1000, 5),
  ]) == "truck: T1!, T2"
}

test "a bad route is chosen over the truck that drives it" {
  expect outline([("R1", "T1", 1000, 70), ("R2", "T1", 1000, 6), ("R3", "T2", 2000, 9)])
    == "route: R1!, R2, R3"
}

test "tiny routes don't crowd out a hot spot, and the leftover is last though its rate is higher" {
  var rows: List<(Text, Text, Int, Int)> = [("Bad", "T1", 1000, 60), ("Good", "T1", 20_000, 20)]
  for number in 1..=7 { rows.push(("t{number}", "T1", 5, 1)) }
  expect outline(rows) == "route: t1, t2, t3, t4, t5, Bad!, 3 others (22/20010)"
}

test "a small difference is shown, but nobody is blamed" {
  expect outline([("R1", "T1", 1000, 10), ("R2", "T1", 1000, 12)]) == "route: R2, R1"
  expect outline([("R1", "T1", 1000, 10)]) == "none"
}

test "a route is never blamed for its size" (sizes: List<u8>, first: u8) {
  var rows = List<(Text, Text, Int, Int)>()
  for at, size in [first] + sizes {
    rows.push(("R{at}", "T{at % 3}", (Int(size) + 1) * 70, Int(size) + 1))
  }

  expect not outline(rows).contains("!")
}
