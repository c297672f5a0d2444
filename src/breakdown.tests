import random
import ./schedules
import ./sheet
import ./wording

// Each row is a route, a truck, its pickups and its misses. All the misses have one cause.
fn breakdown_of(rows: [(Text, Text, Int, Int)]) -> Breakdown? {
  var schedule = "route,truck,pickups\n", list = "route,truck,cost,causes\n"
  for (route, truck, pickups, misses) in rows {
    schedule.add("{route},{truck},{pickups}\n")
    list.add("{route},{truck},1,Late\n".repeat(misses))
  }

  missed = sheet.parse(list)
  scheduled = schedules.read(sheet.parse(schedule), missed, none, []).fields
  matched = scheduled.map(field => field.match_incidents(missed))
  choose(incidents.read(missed), events.read(missed, []), 0, matched)
}

// Lists the bars in order, with a ! after each group that stands out.
fn outline(rows: [(Text, Text, Int, Int)]) -> Text {
  found = breakdown_of(rows) else return "none"
  var labels = found.bars.map(bar => "{bar.label}{if bar.stands_out { "!" } else { "" }}")
  if found.leftover is some(rest) {
    labels.push("{rest.label} ({rest.rate.missed}/{rest.rate.pickups})")
  }

  "{found.field}: {labels.join(", ")}"
}

test "a route with nine tenths of the misses isn't blamed if it has nine tenths of the pickups" {
  expect outline([
    ("Big", "T1", 4500, 27),
    ("Big", "T2", 4500, 63),
    ("Small", "T1", 500, 3),
    ("Small", "T2", 500, 7),
  ]) == "truck: T2!, T1"
}

test "a small route with a high rate goes before a large one with more misses" {
  expect outline([("Big", "T1", 9000, 45), ("Small", "T1", 500, 20)]) == "route: Small!, Big"
}

test "a bad truck is chosen over the several routes that it drives" {
  expect outline([
    ("R1", "T1", 1000, 44),
    ("R2", "T1", 1000, 37),
    ("R3", "T1", 1000, 40),
    ("R4", "T2", 1000, 4),
    ("R5", "T2", 1000, 6),
    ("R6", "T2", 1000, 5),
  ]) == "truck: T1!, T2"
}

test "a bad route is chosen over the truck that drives it" {
  expect outline([("R1", "T1", 1000, 70), ("R2", "T1", 1000, 6), ("R3", "T2", 2000, 9)])
    == "route: R1!, R2, R3"
}

test "tiny routes don't crowd out one that stands out, and the leftover is last despite its rate" {
  var rows: List<(Text, Text, Int, Int)> = [("Bad", "T1", 1000, 60), ("Good", "T1", 14_000, 20)]
  for number in 1..=7 { rows.push(("t{number}", "T1", 5, 1)) }
  for number in 1..=6 { rows.push(("fine{number}", "T1", 1000, 0)) }
  expect outline(rows) == "route: t1, t2, t3, t4, t5, Bad!, 9 others (22/20010)"
}

test "groups with no bar count too, and a route that loses its mark has no claim on a bar" {
  // Only with the seventh tiny route did most of the 13 others do no better.
  var rows: List<(Text, Text, Int, Int)> = [("Bad", "T1", 1000, 60), ("Good", "T1", 15_000, 20)]
  for number in 1..=7 { rows.push(("t{number}", "T1", 5, 1)) }
  for number in 1..=5 { rows.push(("fine{number}", "T1", 1000, 0)) }
  expect outline(rows) == "route: t1, t2, t3, t4, t5, t6, 8 others (81/21005)"
}

test "a route that loses its mark doesn't decide the field" {
  // Big is beyond luck, and the routes have the better score.
  var rows: List<(Text, Text, Int, Int)> = [("Big", "T1", 4000, 30), ("Big", "T2", 2000, 30)]
  rows.push(("Rural", "T1", 6000, 0))
  expect outline(rows) == "route: Big!, Rural"
  for number in 1..=4 { rows.push(("s{number}", "T1", 500, 6)) }
  expect outline(rows) == "truck: T2!, T1"
}

test "a small difference is shown, but nobody is blamed" {
  expect outline([("R1", "T1", 1000, 10), ("R2", "T1", 1000, 12)]) == "route: R2, R1"
  expect outline([("R1", "T1", 1000, 10)]) == "none"
}

test "a route is never blamed for its size" (sizes: List<u8>, first: u8) {
  var rows = List<(Text, Text, Int, Int)>()
  for at, size in [first] + sizes {
    rows.push(("R{at}", "T{at % 3}", (Int(size) + 1) * 70, Int(size) + 1))
  }

  expect not outline(rows).contains("!")
}

test "a large route isn't named alone when smaller ones miss as often" {
  // The cause never arises on Rural, which puts every other route above the fleet's rate.
  var rows: List<(Text, Text, Int, Int)> = [("Big", "T1", 50_000, 500), ("Rural", "T1", 10_000, 0)]
  misses = each(10, 13)
  for number in 1..=4 { rows.push(("s{number}", "T1", 1000, misses)) }
  found = breakdown_of(rows) else panic("there are six routes")
  expect wording.finding(found, false) == "By route: none stands out beyond luck"
}

const field_names: List<Text> = ["route", "truck", "crew"]
const cause_lists: List<Text> = ["Late", "Snow", "Late;Snow", "Dog;SNOW;late;Late"]

// A row of the schedule. It has a group for each of `field_names`, and a number of misses for each
// of `cause_lists`. The misses of each kind take turns among `jobs`, which name their events.
data Shift { groups: [Int; 3], pickups: Int, misses: [Int; 4], jobs: List<Text> = [""] }

// Returns the job of each miss of one kind.
fn Shift.jobs_of(self, kind: Size) -> List<Text> {
  List.filled_by(@misses[kind], turn => copy @jobs[(kind + turn) % @jobs.size])
}

fn Shift.misses_from(self, cause: Str) -> List<Text> {
  match cause.lower_ascii() {
    "late" => @jobs_of(0) + @jobs_of(2) + @jobs_of(3)
    "snow" => @jobs_of(1) + @jobs_of(2) + @jobs_of(3)
    else => @jobs_of(3)
  }
}

// Gives about half of the shifts a few jobs. Some are the shift's own, and some are storms that
// other shifts share.
fn with_jobs(shifts: [Shift], seed: Int) -> List<Shift> {
  var rng = random.stream(seed, 1)
  List.filled_by(shifts.size, at => {
    if rng.below(2) == 0 { return copy shifts[at] }
    jobs = List.filled_by(rng.between(1, 9), number => match rng.below(4) {
      0 => ""
      1 => "storm {rng.below(3)}"
      else => "job {at}.{number}"
    })

    Shift { ..shifts[at], jobs }
  })
}

fn has_jobs(shifts: [Shift]) -> Bool { shifts.any(shift => shift.jobs != [""]) }

// Most shifts miss in exact proportion to their size, so that some fields have no differences at
// all, some have small ones, and some have groups that stand out.
fn made_up_fleet(seed: Int) -> List<Shift> {
  var rng = random.new(seed)
  (routes, trucks, crews) = (rng.between(1, 14), rng.between(1, 4), rng.between(1, 2))
  odd_shifts = rng.below(4)
  List.filled_by(rng.between(1, 16), at => {
    size = rng.between(1, 4)
    groups = [rng.below(routes), rng.below(trucks), rng.below(crews)]
    if at < odd_shifts {
      Shift {
        groups,
        pickups: rng.between(26, 120),
        misses: [rng.below(11), rng.below(11), rng.below(4), rng.below(4)],
      }
    } else {
      Shift { groups, pickups: size * 100, misses: [size; 4] }
    }
  })
}

// Writes the fleet's two files, and returns each cause with its breakdown.
fn breakdowns_of(shifts: [Shift]) -> List<(Text, Breakdown?)> {
  var schedule = "route,truck,crew,pickups\n", list = "job,crew,route,truck,cost,causes\n"
  for at, shift in shifts {
    [route, truck, crew] = shift.groups
    schedule.add("G{route},G{truck},G{crew},{shift.pickups}\n")
    for kind, causes in cause_lists {
      for job in shift.jobs_of(kind) { list.add("{job},g{crew},g{route},g{truck},{at},{causes}\n") }
    }
  }

  if shifts.all(shift => shift.misses.sum() == 0) { return [] }
  missed = sheet.parse(list)
  history = incidents.read(missed)
  scheduled = schedules.read(sheet.parse(schedule), missed, none, []).fields
  matched = scheduled.map(field => field.match_incidents(missed))
  grouped = if has_jobs(shifts) { events.read(missed, ["job"]) } else { events.read(missed, []) }
  List.filled_by(
    history.causes.size,
    id => (copy history.causes[id], choose(history, grouped, id, matched)),
  )
}

fn model_rate(shifts: [Shift], cause: Str) -> Rate {
  Rate {
    missed: shifts.sum(shift => shift.misses_from(cause).size),
    pickups: shifts.sum(shift => shift.pickups),
  }
}

fn model_batches(shifts: [Shift], cause: Str) -> Batches {
  var sizes = List<Int>()
  for job, misses in shifts.flat_map(shift => shift.misses_from(cause)).group_by(job => copy job) {
    if job == "" { sizes.grow_by(misses.size, 1) } else { sizes.push(misses.size) }
  }

  Batches { count: sizes.size, sum_of_squares: sizes.sum(size => size * size) }
}

fn model_groups(shifts: [Shift], cause: Str, field: Size) -> List<Bar> {
  numbers = Set.of(shifts.map(shift => shift.groups[field])).keys()
  List.filled_by(numbers.size, group => {
    own = shifts.filter(shift => shift.groups[field] == numbers[group])
    Bar {
      group,
      label: "G{numbers[group]}",
      rate: model_rate(own, cause),
      batches: model_batches(own, cause),
    }
  })
}

fn Breakdown.field_number(self) -> Size {
  field_names.find(@field) else panic("the field is one of the fleet's")
}

test "an incident counts in full for each of its causes, in its own group" (seed: Int) {
  shifts = if each(false, true) {
    with_jobs(made_up_fleet(seed), seed)
  } else {
    made_up_fleet(seed)
  }

  for (cause, chosen) in breakdowns_of(shifts) {
    found = chosen else continue
    field = found.field_number()
    groups = model_groups(shifts, cause, field)
    expect found.fleet == model_rate(shifts, cause)
    expect found.fleet_events == model_batches(shifts, cause).count
    expect found.all_bars().size == min(groups.size, 7)

    labels = Set.of(found.bars.map(bar => copy bar.label))
    expect labels.size == found.bars.size
    for bar in found.bars { expect groups.has(Bar { ..bar, stands_out: false }) }

    rest = shifts.filter(shift => not labels.has("G{shift.groups[field]}"))
    leftover: Bar? = if rest.is_empty() {
      none
    } else {
      Bar {
        group: none,
        label: "{groups.size - 6} others",
        rate: model_rate(rest, cause),
        batches: model_batches(rest, cause),
      }
    }

    expect found.leftover == leftover
  }
}

fn fraction(rate: Rate) -> F64 { F64(rate.missed) / F64(rate.pickups) }

// Chernoff's bound on the group's luck has to be below its equal part of the 1 in 20. Dividing
// its exponent by the batch size is the same as raising that part to the batch size.
fn model_is_beyond_luck(bar: Bar, fleet: Rate, comparisons: Int) -> Bool {
  group = bar.rate
  expected = F64(group.pickups) / F64(fleet.pickups)
  seen = F64(group.missed) / F64(fleet.missed)
  if bar.batches.count < 5 or seen <= expected { return false }

  var bound = (expected / seen).powi(group.missed)
  for _ in group.missed..fleet.missed { bound *= (1.0 - expected) / (1.0 - seen) }
  bound < (0.05 / F64(comparisons)).pow(F64(bar.batches.sum_of_squares) / F64(group.missed))
}

fn model_stands_out(group: Bar, groups: [Bar], fleet: Rate, comparisons: Int) -> Bool {
  others = groups.filter(other => other.label != group.label)
  no_better = others.count(other => {
    not model_is_beyond_luck(other, fleet, comparisons)
      and fraction(other.rate) >= fraction(group.rate)
  })

  model_is_beyond_luck(group, fleet, comparisons) and no_better * 2 <= others.size
}

// Multiplies, a miss at a time, its chance given the earlier ones over its chance at equal rates.
// Returns the logarithm, since the product can be too large for a float.
fn model_bayes_factor(groups: [Bar], fleet: Rate) -> F64 {
  var logs = List<F64>()
  for level in -1..5 {
    weight = F64(4).powi(level) * F64(groups.size)
    var log = 0.0, earlier = 0
    for group in groups {
      share = F64(group.rate.pickups) / F64(fleet.pickups)
      for own in 0..group.rate.missed {
        log += ((weight * share + F64(own)) / (weight + F64(earlier)) / share).ln()
        earlier += 1
      }
    }

    logs.push(log)
  }

  largest = logs.max() else panic("there are six levels")
  var sum = 0.0
  for log in logs { sum += (log - largest).exp() }
  largest + (sum / 6.0).ln()
}

// In order, from the last to be chosen to the first.
type Evidence = equal_rates | unequal_rates | standout

data Candidate { field: Size, groups: List<Bar>, evidence: Evidence, bayes_factor: F64 }

fn model_candidates(shifts: [Shift], cause: Str) -> List<Candidate> {
  fleet = model_rate(shifts, cause)
  usable = [0, 1, 2].filter(field => model_groups(shifts, cause, field).size >= 2)
  usable.map(field => {
    unmarked = model_groups(shifts, cause, field)
    comparisons = usable.size * unmarked.size
    groups = unmarked.map(group => {
      Bar { ..group, stands_out: model_stands_out(group, unmarked, fleet, comparisons) }
    })

    var evidence = Evidence.equal_rates
    if groups.any(group => fraction(group.rate) != fraction(fleet)) { evidence = :unequal_rates }
    if groups.any(group => group.stands_out) { evidence = :standout }
    Candidate { field, groups, evidence, bayes_factor: model_bayes_factor(groups, fleet) }
  })
}

// Compares each cause's breakdown with the model's, and returns the evidence for each choice.
fn check_choices(shifts: [Shift]) -> List<Evidence> {
  var seen = List<Evidence>()
  for (cause, chosen) in breakdowns_of(shifts) {
    candidates = model_candidates(shifts, cause)
    expect (chosen is none) == candidates.is_empty()
    found = chosen else continue
    winner = candidates.first_where(candidate => candidate.field == found.field_number())
      else panic("a field with one group was chosen")
    for rival in candidates {
      expect Int(rival.evidence) <= Int(winner.evidence)

      // Two fields that divide the fleet in the same way tie, apart from rounding.
      if rival.evidence == winner.evidence {
        expect (rival.bayes_factor - winner.bayes_factor).exp() < 1.0 + 1e-9
      }
    }

    by_priority = winner.groups.sorted_by(bar => (not bar.stands_out, -fraction(bar.rate)))
    kept = by_priority.first_items(if by_priority.size > 7 { 6 } else { 7 })
    expect found.bars == kept.sorted_by(bar => -fraction(bar.rate))
    expect found.standout_count == winner.groups.count(bar => bar.stands_out)
    seen.push(winner.evidence)
  }

  seen
}

test "the field with the best evidence is chosen, and the right groups stand out" (seed: Int) {
  _ = check_choices(made_up_fleet(seed))
}

// Checks each cause's finding, and returns how many of them had a caveat.
fn check_findings(shifts: [Shift]) -> Int {
  var with_caveat = 0
  for (cause, chosen) in breakdowns_of(shifts) {
    found = chosen else continue
    groups = model_candidates(shifts, cause)
        .first_where(candidate => candidate.field == found.field_number())?.groups
      else panic("a field with one group was chosen")

    // These groups did no better than one that stands out, and only their size or their batches
    // kept them from a mark.
    var no_better = Set<Text>()
    for blamed in groups.filter(group => group.stands_out) {
      for other in groups {
        if other.stands_out or fraction(other.rate) < fraction(blamed.rate) { continue }
        expect has_jobs(shifts) or other.rate.pickups < blamed.rate.pickups
        _ = no_better.add(other.label)
      }
    }

    finding = wording.finding(found, has_jobs(shifts))
    if no_better.is_empty() {
      expect not finding.contains("but")
    } else {
      others = if no_better.size == 1 { "other has" } else { "others have" }
      expect finding.contains(
        ", but {no_better.size} {if has_jobs(shifts) { others } else { "with fewer pickups" }} "
      )
      with_caveat += 1
    }
  }

  with_caveat
}

// Sizes differ a thousandfold, and the rates are often level.
fn uneven_fleet(seed: Int) -> List<Shift> {
  var rng = random.new(seed)
  List.filled_by(rng.between(2, 12), route => {
    size = [1, 2, 5, 40, 1000][rng.below(5)]
    misses = min(size * rng.below(4), 120)
    Shift { groups: [route, rng.below(3), 0], pickups: size * 100, misses: [misses, 0, 0, 0] }
  })
}

test "whoever stands out, the finding counts the other groups that did no better" (seed: Int) {
  _ = check_findings(uneven_fleet(seed))
}

test "the uneven fleets often have such groups" {
  expect List.filled_by(100, seed => check_findings(uneven_fleet(seed))).sum() >= 20
}

// The cause never arises on the first route, which is large, so the rest are above the fleet's
// rate. Their rates are close or level, and only those that are large too can be beyond luck.
fn lopsided_fleet(seed: Int) -> List<Shift> {
  var rng = random.new(seed)
  faultless = Shift { groups: [0, rng.below(3), 0], pickups: 8000, misses: [0; 4] }
  [faultless] + List.filled_by(rng.between(1, 12), at => {
    size = [1, 1, 2, 15][rng.below(4)]
    misses = size * rng.between(1, 3)
    Shift { groups: [at + 1, rng.below(3), 0], pickups: size * 100, misses: [misses, 0, 0, 0] }
  })
}

test "a group that's beyond luck stands out unless most others did no better" (seed: Int) {
  _ = check_choices(lopsided_fleet(seed))
  _ = check_findings(lopsided_fleet(seed))
}

test "the lopsided fleets often leave some or all of those groups unmarked" {
  var some_unmarked = 0, all_unmarked = 0
  for seed in 0..200 {
    shifts = lopsided_fleet(seed)
    candidates = model_candidates(shifts, "Late")
    routes = candidates[0].groups
    beyond_luck = routes.count(route => {
      model_is_beyond_luck(route, model_rate(shifts, "Late"), candidates.size * routes.size)
    })

    marked = routes.count(route => route.stands_out)
    if 0 < marked < beyond_luck { some_unmarked += 1 }
    if 0 == marked < beyond_luck { all_unmarked += 1 }
  }

  expect some_unmarked >= 10 and all_unmarked >= 10
}

test "with events, the marks, the field and the finding follow from each group's batches" (
  seed: Int,
) {
  shifts = with_jobs(each(made_up_fleet(seed), uneven_fleet(seed), lopsided_fleet(seed)), seed)
  _ = check_choices(shifts)
  _ = check_findings(shifts)
}

test "the jobs often cost a group its mark, and often leave a mark on a group with batches" {
  var lost = 0, kept = 0
  for seed in 0..100 {
    singly = model_candidates(uneven_fleet(seed), "Late")[0].groups
    for at, route in model_candidates(with_jobs(uneven_fleet(seed), seed), "Late")[0].groups {
      if route.batches.count < 5 or route.batches.count == route.rate.missed { continue }
      if route.stands_out { kept += 1 } else if singly[at].stands_out { lost += 1 }
    }
  }

  expect lost >= 10 and kept >= 5
}

test "the made-up fleets have every kind of evidence" {
  seen = List.filled_by(400, seed => check_choices(made_up_fleet(seed))).join([])
  for kind in Evidence.all { expect seen.count(found => found == kind) >= 100 }
}

test "a field with a group that stands out is chosen over one with a better score" {
  // The routes differ widely, but none by enough to stand out among so many.
  shifts = List.filled_by(40, route => {
    misses = if route % 2 == 0 { 8 } else { 0 }
    truck = if route % 2 == 0 and route < 8 { 1 } else { 0 }
    Shift { groups: [route, truck, 0], pickups: 1000, misses: [misses, 0, 0, 0] }
  })

  [by_route, by_truck] = model_candidates(shifts, "Late") else panic("two fields are usable")
  expect by_route.bayes_factor > by_truck.bayes_factor
  expect breakdowns_of(shifts)[0].1?.field == "truck"
}

test "a field whose rates are all the same is chosen last, though its score is better" {
  shifts = List.filled_by(8, route => {
    Shift { groups: [route, route / 4, 0], pickups: 1000, misses: [50 + route % 2, 0, 0, 0] }
  })

  [by_route, by_truck] = model_candidates(shifts, "Late") else panic("two fields are usable")
  expect by_truck.bayes_factor > by_route.bayes_factor
  expect breakdowns_of(shifts)[0].1?.field == "route"
}

// Returns a field whose groups get the misses by luck, in proportion to their sizes.
fn field_by_luck(sizes: [Int], misses: Size, edit rng: random.Rng) -> Field {
  weights = sizes.map(size => F64(size))
  Field {
    name: "luck",
    groups: sizes.map(size => fields.Group { label: "{size}", pickups: size }),
    group_of: List.filled_by(misses, _ => rng.weighted(weights) else panic("sizes are positive")),
  }
}

test "luck alone blames someone for at most 1 cause in 20, however many fields there are" {
  (field_count, misses) = (each(2, 5, 40), each(12, 80))
  sizes = [9000, 8000, 50_000, 4000, 2000, 400]
  history = History {
    causes: ["Late"],
    incidents: List.filled(misses, Incident { cents: 1, causes: [0] }),
  }

  singly = Events {
    first_lines: List.filled_by(misses, at => at + 2),
    event_of: List.filled_by(misses, at => at),
  }

  var rng = random.new(5), false_alarms = 0
  for _ in 0..200 {
    drawn = List.filled_by(field_count, at => field_by_luck(sizes[..2 + at % 5], misses, edit rng))
    found = choose(history, singly, 0, drawn) else panic("each field has two groups")
    if found.standout_count > 0 { false_alarms += 1 }
  }

  expect false_alarms <= 10
}

// Counts the faultless fleets, out of 1,000, in which some group stands out: first with each miss
// taken singly, and then with each breakdown as an event. A breakdown misses one of `sizes` stops,
// on a random one of 12 routes, 8 trucks and 5 weekdays.
fn false_alarms_with_batches(breakdowns: Size, sizes: [Size]) -> (Int, Int) {
  var rng = random.new(5), singly = 0, by_event = 0
  for _ in 0..1000 {
    var event_of = List<Size>()
    for event in 0..breakdowns { event_of.grow_by(sizes[rng.below(sizes.size)], event) }
    drawn = [12, 8, 5].map(group_count => {
      field = field_by_luck(List.filled(group_count, 120_000 / group_count), breakdowns, edit rng)
      Field { ..field, group_of: event_of.map(event => field.group_of[event]) }
    })

    if has_standout(drawn, List.filled_by(event_of.size, at => at)) { singly += 1 }
    if has_standout(drawn, event_of) { by_event += 1 }
  }

  (singly, by_event)
}

// All the misses have one cause.
fn has_standout(drawn: [Field], event_of: [Size]) -> Bool {
  history = History {
    causes: ["Late"],
    incidents: List.filled(event_of.size, Incident { cents: 1, causes: [0] }),
  }

  grouped = Events { first_lines: Set.of(event_of).keys(), event_of }
  (choose(history, grouped, 0, drawn) else panic("each field has two groups")).standout_count > 0
}

// README.md gives these rates. Those by event have to stay under 1 in 20.
test "batches of misses nearly always raise a false alarm, unless they're named as events" {
  set_time_limit(120s)
  expect false_alarms_with_batches(10, [12]) == (1000, 7)
  expect false_alarms_with_batches(60, [12]) == (992, 4)
  expect false_alarms_with_batches(60, [1, 1, 1, 2, 5, 30]) == (1000, 0)
}

test "one very large event can cost a group its mark, wherever it falls" {
  bad = Shift { groups: [0, 0, 0], pickups: 1000, misses: [20, 0, 0, 0] }
  good = Shift { groups: [1, 0, 0], pickups: 3000, misses: [5, 0, 0, 0] }
  expect breakdowns_of([bad, good])[0].1?.standout_count == 1
  storm = Shift {
    groups: [each(0, 1), 0, 0],
    pickups: 1000,
    misses: [100, 0, 0, 0],
    jobs: ["storm"],
  }

  expect breakdowns_of([bad, good, storm])[0].1?.standout_count == 0
}

// Returns the exact chance that a group of `size` stands out by luck, in a field with one other.
fn chance_of_blame(size: Int, other_size: Int, misses: Size, field_count: Size) -> F64 {
  share = F64(size) / F64(size + other_size)
  groups: List<fields.Group> = [
    fields.Group { label: "own", pickups: size },
    fields.Group { label: "other", pickups: other_size },
  ]
  field = Field { name: "luck", groups, group_of: [] }
  var chance = 0.0, ways = 1.0
  for own in 0..=misses {
    ids = [List.filled_by(own, at => Size(at)), List.filled_by(misses - own, at => Size(own + at))]
    found = rank_groups("luck", bar_for_each_group(field, ids), ids, field_count)
    if found.bars.any(bar => bar.label == "own" and bar.stands_out) {
      chance += ways * share.powi(own) * (1.0 - share).powi(misses - own)
    }

    ways *= F64(misses - own) / F64(own + 1)
  }

  chance
}

// Adding the chances covers fields that depend on each other too, as routes and trucks do.
test "the exact chances of a false alarm in each field add up to at most 1 in 20" {
  (field_count, misses, size) = (each(1, 3, 40), each(20, 90, 300), each(500, 2000, 5000))
  per_field = chance_of_blame(size, 10_000 - size, misses, field_count)
    + chance_of_blame(10_000 - size, size, misses, field_count)
  expect 0.0 < per_field * F64(field_count) <= 0.05
}
