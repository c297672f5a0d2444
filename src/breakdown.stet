// Chooses the field that concentrates a cause most, and ranks its groups by rate per pickup.
import ./fields { Field }
import ./incidents { History, Incident, times_listed }
import ./rates { Rate, exceeds }

// This includes the leftover group's bar, and is enough for the days of the week.
const most_bars = 7

pub data Bar { label: Text, rate: Rate, is_hot_spot: Bool = false }

pub data Breakdown {
  field: Text,
  fleet: Rate,
  bars: List<Bar>,  // highest rate first
  leftover: Bar?,   // the groups that have no bar of their own
  hot_spot_count: Size,
  // the groups that are too small to stand out, but no better than one that does
  spared_count: Size,
}

// Returns the bars in the order that they're shown.
pub fn Breakdown.all_bars(self) -> List<Bar> {
  claim result.size == @bars.size + if @leftover is none { 0 } else { 1 }
  claim result.first_items(@bars.size) == @bars
  claim if @leftover is some(rest) { result.last() == rest }

  if @leftover is some(rest) { @bars + [rest] } else { @bars }
}

// The bars are in order of rate. However many misses a group has, it's only blamed if its rate is
// above the fleet's.
spec fn goes_by_rate(found: Breakdown) -> Bool {
  (every at in 1..found.bars.size { not exceeds(found.bars[at].rate, found.bars[at - 1].rate) })
    and every bar in found.bars {
      if bar.is_hot_spot { exceeds(bar.rate, found.fleet) }
    }
}

// No miss or pickup is lost or counted twice.
spec fn adds_up(found: Breakdown) -> Bool {
  rest_missed = if found.leftover is some(rest) { rest.rate.missed } else { 0 }
  rest_pickups = if found.leftover is some(rest) { rest.rate.pickups } else { 0 }
  found.bars.sum(bar => bar.rate.missed) + rest_missed == found.fleet.missed
    and found.bars.sum(bar => bar.rate.pickups) + rest_pickups == found.fleet.pickups
}

// Counts those of the `listed` incidents that are in a group and list the cause, in any position.
spec fn misses_in(listed: [Incident], cause: Size, field: Field, group: Int) -> Int {
  range_list(0, listed.size).count(at => {
    listed.get(at) is some(incident)
      and incident.causes.has(cause)
      and field.group_of.get(at) is some(own)
      and own == group
  })
}

spec fn is_bar_for(bar: Bar, history: History, cause: Size, field: Field, group: Int) -> Bool {
  field.groups.get(group) is some(scheduled)
    and bar.label == scheduled.label
    and bar.rate.pickups == scheduled.pickups
    and bar.rate.missed == misses_in(history.incidents, cause, field, group)
}

// Each bar has one group's own misses and pickups, and the fleet has them all.
spec fn is_counted_from(found: Breakdown, history: History, cause: Size, field: Field) -> Bool {
  found.field == field.name
    and found.fleet.missed == times_listed(history, cause)
    and found.fleet.pickups == field.groups.sum(group => group.pickups)
    and every bar in found.bars {
      any group in 0..field.groups.size { is_bar_for(bar, history, cause, field, group) }
    }
}

// Returns none if no field has two groups to compare.
pub fn choose(history: History, cause: Size, all_fields: [Field]) -> Breakdown? {
  claim (result is not none) == all_fields.any(field => field.groups.size >= 2)
  claim if result is some(found) { goes_by_rate(found) }
  claim if result is some(found) { adds_up(found) }
  claim if result is some(found) {
    any field in all_fields { is_counted_from(found, history, cause, field) }
  }

  usable = all_fields.filter(field => field.groups.size >= 2)
  candidates = usable.map(field => break_down(history, cause, field, usable.size))
  best = try candidates.max_by(((found, score)) => (found.strength(), score))
  best.0
}

// Returns the breakdown by one field, and its score.
fn break_down(history: History, cause: Size, field: Field, field_count: Size) -> (Breakdown, F64) {
  claim goes_by_rate(result.0) and adds_up(result.0)
  claim is_counted_from(result.0, history, cause, field)

  groups = count_misses(history, cause, field)
  (rank_groups(field.name, groups, field_count), rates.concentration(groups.map(bar => bar.rate)))
}

// The score only decides between fields of the same strength. So a hot spot is never passed over
// for a field without one, and nor is any difference for a field whose rates are all the same.
fn Breakdown.strength(self) -> Int {
  if @hot_spot_count > 0 { 2 } else if @bars[0].rate.is_above(@fleet) { 1 } else { 0 }
}

// An incident counts in full for each of its causes, since each of them did stop that pickup.
fn count_misses(history: History, cause: Size, field: Field) -> List<Bar> {
  claim result.size == field.groups.size
  claim every group, bar in result { is_bar_for(bar, history, cause, field, group) }
  claim result.sum(bar => bar.rate.missed) == times_listed(history, cause)
  claim result.sum(bar => bar.rate.pickups) == field.groups.sum(group => group.pickups)

  var bars = field.groups.map(group => {
    Bar { label: group.label, rate: Rate { missed: 0, pickups: group.pickups } }
  })

  for at, incident in history.incidents {
    invariant bars.size == field.groups.size
    invariant every group, bar in bars {
      bar.label == field.groups[group].label and bar.rate.pickups == field.groups[group].pickups
    }

    invariant every group, bar in bars {
      bar.rate.missed == misses_in(history.incidents[..at], cause, field, group)
    }

    invariant bars.sum(bar => bar.rate.pickups) == field.groups.sum(group => group.pickups)

    if incident.causes.has(cause) { bars[field.group_of[at]].rate.missed += 1 }
  }

  bars
}

spec fn is_one_of(bar: Bar, groups: [Bar]) -> Bool {
  any group in groups { group.label == bar.label and group.rate == bar.rate }
}

fn rank_groups(field: Str, groups: [Bar], field_count: Size) -> Breakdown {
  require not groups.is_empty()
  claim result.fleet.missed == groups.sum(group => group.rate.missed)
  claim result.fleet.pickups == groups.sum(group => group.rate.pickups)
  claim result.field == field
  claim goes_by_rate(result)
  claim adds_up(result)
  claim every bar in result.bars { is_one_of(bar, groups) }

  fleet = rates.combine(groups.map(group => group.rate))
  var bars = mark_hot_spots(groups, fleet, field_count)
  hot_spot_count = bars.count(bar => bar.is_hot_spot)
  spared_count = count_spared(bars)

  // Hot spots get bars first, or tiny groups with one unlucky miss could crowd them out.
  bars.sort_by(bar => not bar.is_hot_spot)

  // These steps keep the proof of `adds_up` short.
  prove bars.sum(bar => bar.rate.missed) == fleet.missed
  prove bars.sum(bar => bar.rate.pickups) == fleet.pickups
  rest = bars.split_off(if bars.size > most_bars { most_bars - 1 } else { bars.size })
  sort_by_rate(edit bars)
  Breakdown { field, fleet, bars, leftover: leftover_bar(rest), hot_spot_count, spared_count }
}

// More than half of the other groups are unmarked, and have a rate at least as high as this one's.
spec fn most_did_no_better(marked: Bar, all: [Bar]) -> Bool {
  all.count(other => not other.is_hot_spot and not exceeds(marked.rate, other.rate)) * 2
    > all.size - 1
}

// Returns all the groups, highest rate first.
fn mark_hot_spots(groups: [Bar], fleet: Rate, field_count: Size) -> List<Bar> {
  claim every bar in result { not (bar.is_hot_spot and most_did_no_better(bar, result)) }
  claim every bar in result {
    if bar.is_hot_spot { exceeds(bar.rate, fleet) }
  }

  claim every bar in result { is_one_of(bar, groups) }
  claim result.size == groups.size
  claim result.sum(bar => bar.rate.missed) == groups.sum(group => group.rate.missed)
  claim result.sum(bar => bar.rate.pickups) == groups.sum(group => group.rate.pickups)

  var bars = groups.map(group => {
    Bar { ..group, is_hot_spot: rates.is_beyond_luck(group.rate, fleet, field_count * groups.size) }
  })

  sort_by_rate(edit bars)
  marked = excuse_groups(bars)
  prove every at, bar in marked { not (bar.is_hot_spot and most_did_no_better(bar, marked)) } by {
    one_pass_is_enough(bars, marked, at)
  }

  marked
}

// A group loses its mark if most of the others have none, and did no better.
fn excuse_groups(highest_first: [Bar]) -> List<Bar> {
  proved require is_by_rate(highest_first)
  claim is_excused_from(result, highest_first)
  claim result.sum(bar => bar.rate.missed) == highest_first.sum(bar => bar.rate.missed)
  claim result.sum(bar => bar.rate.pickups) == highest_first.sum(bar => bar.rate.pickups)

  unmarked = highest_first.filter(bar => not bar.is_hot_spot)
  highest_first.map(bar => {
    Bar {
      ..bar,
      is_hot_spot: bar.is_hot_spot and count_no_better(bar.rate, unmarked) * 2 < highest_first.size,
    }
  })
}

spec fn is_excused_from(after: [Bar], before: [Bar]) -> Bool {
  after.size == before.size and every at, bar in before {
    after[at].label == bar.label
      and after[at].rate == bar.rate
      and after[at].is_hot_spot == (bar.is_hot_spot and not most_did_no_better(bar, before))
  }
}

// The groups that lose their marks did better than any that keeps one, so they excuse no others.
proof fn one_pass_is_enough(before: [Bar], after: [Bar], kept: Int) {
  require is_excused_from(after, before), 0 <= kept < after.size
  claim not (after[kept].is_hot_spot and most_did_no_better(after[kept], after))

  if after[kept].is_hot_spot {
    own = before[kept].rate
    prove every bar in before {
      exceeds(own, bar.rate) or not most_did_no_better(bar, before)
    }
  }
}

fn count_no_better(own: Rate, highest_first: [Bar]) -> Size {
  proved require is_by_rate(highest_first)
  claim result == highest_first.count(bar => not exceeds(own, bar.rate))

  highest_first.partition_point(bar => not own.is_above(bar.rate))
}

spec fn is_by_rate(bars: [Bar]) -> Bool {
  every later in 0..bars.size {
    every at in 0..later { not exceeds(bars[later].rate, bars[at].rate) }
  }
}

fn count_spared(highest_first: [Bar]) -> Size {
  mildest = highest_first.last_where(bar => bar.is_hot_spot) else return 0
  highest_first.count(bar => not bar.is_hot_spot and not mildest.rate.is_above(bar.rate))
}

fn sort_by_rate(edit bars: List<Bar>) {
  claim is_permutation(bars, old bars)
  claim every at in 1..bars.size { not exceeds(bars[at].rate, bars[at - 1].rate) }

  bars.sort_with((a, b) => a.rate.is_above(b.rate))
}

fn leftover_bar(rest: [Bar]) -> Bar? {
  if rest.is_empty() { return none }
  Bar { label: "{rest.size.with_commas()} others", rate: rates.combine(rest.map(bar => bar.rate)) }
}
