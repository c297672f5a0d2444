// Chooses the field that concentrates a cause most, and ranks its groups by rate per pickup.
import ./events { Batches, Events }
import ./fields { Field }
import ./incidents { History, Incident, times_listed }
import ./rates { Rate, exceeds }

// This includes the leftover group's bar, and is enough for the days of the week.
const most_bars = 7

// `group` is a position in the field's groups, or none for the leftover group.
pub data Bar { group: Size?, label: Text, rate: Rate, batches: Batches, stands_out: Bool = false }

pub data Breakdown {
  field: Text,
  fleet: Rate,
  fleet_events: Size,  // an event counts once, however many groups it touches
  bars: List<Bar>,     // highest rate first
  leftover: Bar?,      // the groups that have no bar of their own
  // the groups that stand out, with or without a bar
  standout_count: Size,
  // the groups that don't stand out, but did no better than one that does
  unmarked_no_better_count: Size,
}

// Returns the bars in the order that they're shown.
pub fn Breakdown.all_bars(self) -> List<Bar> {
  claim result.size == @bars.size + if @leftover is none { 0 } else { 1 }
  claim result.first_items(@bars.size) == @bars
  claim if @leftover is some(rest) { result.last() == rest }

  if @leftover is some(rest) { @bars + [rest] } else { @bars }
}

// The bars are in order of rate. However many misses a group has, it's only blamed if its rate is
// above the fleet's, and they came in at least five batches.
spec fn goes_by_rate(found: Breakdown) -> Bool {
  (every at in 1..found.bars.size { not exceeds(found.bars[at].rate, found.bars[at - 1].rate) })
    and every bar in found.bars {
      if bar.stands_out { exceeds(bar.rate, found.fleet) and bar.batches.count >= 5 }
    }
}

// No miss or pickup is lost or counted twice.
spec fn adds_up(found: Breakdown) -> Bool {
  rest_missed = if found.leftover is some(rest) { rest.rate.missed } else { 0 }
  rest_pickups = if found.leftover is some(rest) { rest.rate.pickups } else { 0 }
  found.bars.sum(bar => bar.rate.missed) + rest_missed == found.fleet.missed
    and found.bars.sum(bar => bar.rate.pickups) + rest_pickups == found.fleet.pickups
}

// Returns the event of each of the `listed` incidents that's in a group and lists the cause, in any
// position.
spec fn misses_in(
  listed: [Incident],
  grouped: Events,
  cause: Size,
  field: Field,
  group: Int,
) -> [Size] {
  last = listed.last() else return []
  at = listed.size - 1
  earlier = misses_in(listed[..at], grouped, cause, field, group)
  is_miss = last.causes.has(cause) and field.group_of.get(at) is some(own) and own == group
  if is_miss and grouped.event_of.get(at) is some(event) { earlier + [event] } else { earlier }
}

spec fn is_bar_for(bar: Bar, history: History, grouped: Events, cause: Size, field: Field) -> Bool {
  bar.group is some(group)
    and field.groups.get(group) is some(scheduled)
    and bar.label == scheduled.label
    and bar.rate.pickups == scheduled.pickups
    and bar.rate.missed == misses_in(history.incidents, grouped, cause, field, group).size
    and bar.batches.count
      == events.distinct(misses_in(history.incidents, grouped, cause, field, group))
}

// Each bar has one group's own misses, events and pickups, and the fleet has them all.
spec fn is_counted_from(
  found: Breakdown,
  history: History,
  grouped: Events,
  cause: Size,
  field: Field,
) -> Bool {
  found.field == field.name
    and found.fleet.missed == times_listed(history, cause)
    and found.fleet.pickups == field.groups.sum(group => group.pickups)
    and every bar in found.bars { is_bar_for(bar, history, grouped, cause, field) }
}

// Returns none if no field has two groups to compare.
pub fn choose(history: History, grouped: Events, cause: Size, all_fields: [Field]) -> Breakdown? {
  claim (result is not none) == all_fields.any(field => field.groups.size >= 2)
  claim if result is some(found) { goes_by_rate(found) }
  claim if result is some(found) { adds_up(found) }
  claim if result is some(found) {
    any field in all_fields { is_counted_from(found, history, grouped, cause, field) }
  }

  usable = all_fields.filter(field => field.groups.size >= 2)
  candidates = usable.map(field => break_down(history, grouped, cause, field, usable.size))
  best = try candidates.max_by(((found, score)) => (found.strength(), score))
  best.0
}

// Returns the breakdown by one field, and its score.
fn break_down(
  history: History,
  grouped: Events,
  cause: Size,
  field: Field,
  field_count: Size,
) -> (Breakdown, F64) {
  claim goes_by_rate(result.0) and adds_up(result.0)
  claim is_counted_from(result.0, history, grouped, cause, field)

  misses = gather_misses(history, grouped, cause, field)
  groups = bar_for_each_group(field, misses)
  (
    rank_groups(field.name, groups, misses, field_count),
    rates.concentration(groups.map(bar => bar.rate)),
  )
}

// The score only decides between fields of the same strength. So a group that stands out is never
// passed over for a field without one, and nor is any difference for a field whose rates are all
// the same.
fn Breakdown.strength(self) -> Int {
  if @standout_count > 0 { 2 } else if @bars[0].rate.is_above(@fleet) { 1 } else { 0 }
}

// Returns, for each group, the event of each of its misses. An incident counts in full for each of
// its causes, since each of them did stop that pickup.
fn gather_misses(history: History, grouped: Events, cause: Size, field: Field) -> List<List<Size>> {
  claim result.size == field.groups.size
  claim every group, ids in result {
    ids == misses_in(history.incidents, grouped, cause, field, group)
  }

  claim result.sum(ids => ids.size) == times_listed(history, cause)

  var misses = List.filled(field.groups.size, List<Size>())
  for at, incident in history.incidents {
    if incident.causes.has(cause) { misses[field.group_of[at]].push(grouped.event_of[at]) }
  }

  misses
}

fn bar_for_each_group(field: Field, misses: [List<Size>]) -> List<Bar> {
  require misses.size == field.groups.size
  claim result.size == field.groups.size
  claim every at, bar in result {
    bar.group == at
      and bar.label == field.groups[at].label
      and bar.rate.pickups == field.groups[at].pickups
      and bar.rate.missed == misses[at].size
      and bar.batches.count == events.distinct(misses[at])
  }

  claim result.sum(bar => bar.rate.missed) == misses.sum(ids => ids.size)
  claim result.sum(bar => bar.rate.pickups) == field.groups.sum(group => group.pickups)

  var bars = List<Bar>()
  for at, group in field.groups {
    rate = Rate { missed: misses[at].size, pickups: group.pickups }
    bars.push(Bar { group: at, label: group.label, rate, batches: events.batches_of(misses[at]) })
  }

  bars
}

spec fn is_one_of(bar: Bar, groups: [Bar]) -> Bool {
  any group in groups { has_same_counts(bar, group) }
}

// The bars differ at most in their marks.
spec fn has_same_counts(bar: Bar, other: Bar) -> Bool {
  bar.group == other.group
    and bar.label == other.label
    and bar.rate == other.rate
    and bar.batches == other.batches
}

fn rank_groups(field: Str, groups: [Bar], misses: [List<Size>], field_count: Size) -> Breakdown {
  require not groups.is_empty()
  claim result.fleet.missed == groups.sum(group => group.rate.missed)
  claim result.fleet.pickups == groups.sum(group => group.rate.pickups)
  claim result.field == field
  claim goes_by_rate(result)
  claim adds_up(result)
  claim every bar in result.bars { is_one_of(bar, groups) }

  fleet = rates.combine(groups.map(group => group.rate))
  var bars = mark_standouts(groups, fleet, field_count)
  standout_count = bars.count(bar => bar.stands_out)
  unmarked_no_better_count = count_unmarked_no_better(bars)

  // Groups that stand out get bars first, or tiny ones with one unlucky miss could crowd them out.
  bars.sort_by(bar => not bar.stands_out)

  // These steps keep the proof of `adds_up` short.
  prove bars.sum(bar => bar.rate.missed) == fleet.missed
  prove bars.sum(bar => bar.rate.pickups) == fleet.pickups
  rest = bars.split_off(if bars.size > most_bars { most_bars - 1 } else { bars.size })
  sort_by_rate(edit bars)
  Breakdown {
    field,
    fleet,
    fleet_events: events.count_distinct(misses.join([])),
    bars,
    leftover: leftover_bar(rest, misses),
    standout_count,
    unmarked_no_better_count,
  }
}

// More than half of the other groups are unmarked, and have a rate at least as high as this one's.
spec fn most_did_no_better(marked: Bar, all: [Bar]) -> Bool {
  all.count(other => not other.stands_out and not exceeds(marked.rate, other.rate)) * 2
    > all.size - 1
}

// Returns all the groups, highest rate first.
fn mark_standouts(groups: [Bar], fleet: Rate, field_count: Size) -> List<Bar> {
  claim every bar in result { not (bar.stands_out and most_did_no_better(bar, result)) }
  claim every bar in result {
    if bar.stands_out { exceeds(bar.rate, fleet) and bar.batches.count >= 5 }
  }

  claim every bar in result { is_one_of(bar, groups) }
  claim result.size == groups.size
  claim result.sum(bar => bar.rate.missed) == groups.sum(group => group.rate.missed)
  claim result.sum(bar => bar.rate.pickups) == groups.sum(group => group.rate.pickups)

  comparisons = field_count * groups.size
  var bars = groups.map(group => {
    Bar { ..group, stands_out: rates.is_beyond_luck(group.rate, group.batches, fleet, comparisons) }
  })

  sort_by_rate(edit bars)
  marked = withdraw_marks(bars)
  prove every at, bar in marked { not (bar.stands_out and most_did_no_better(bar, marked)) } by {
    one_pass_is_enough(bars, marked, at)
  }

  marked
}

// A group loses its mark if most of the others have none, and did no better.
fn withdraw_marks(highest_first: [Bar]) -> List<Bar> {
  proved require is_by_rate(highest_first)
  claim has_marks_withdrawn(result, highest_first)
  claim result.sum(bar => bar.rate.missed) == highest_first.sum(bar => bar.rate.missed)
  claim result.sum(bar => bar.rate.pickups) == highest_first.sum(bar => bar.rate.pickups)

  unmarked = highest_first.filter(bar => not bar.stands_out)
  highest_first.map(bar => {
    Bar {
      ..bar,
      stands_out: bar.stands_out and count_no_better(bar.rate, unmarked) * 2 < highest_first.size,
    }
  })
}

spec fn has_marks_withdrawn(after: [Bar], before: [Bar]) -> Bool {
  after.size == before.size and every at, bar in before {
    has_same_counts(after[at], bar)
      and after[at].stands_out == (bar.stands_out and not most_did_no_better(bar, before))
  }
}

// The groups that lose their marks did better than any that keeps one, so they cost no other group
// its mark.
proof fn one_pass_is_enough(before: [Bar], after: [Bar], kept: Int) {
  require has_marks_withdrawn(after, before), 0 <= kept < after.size
  claim not (after[kept].stands_out and most_did_no_better(after[kept], after))

  if after[kept].stands_out {
    own = before[kept].rate
    prove every bar in before {
      exceeds(own, bar.rate) or not most_did_no_better(bar, before)
    }
  }
}

fn count_no_better(own: Rate, highest_first: [Bar]) -> Size {
  proved require is_by_rate(highest_first)
  claim result == highest_first.count(bar => not exceeds(own, bar.rate))

  highest_first.partition_point(bar => not own.is_above(bar.rate))
}

spec fn is_by_rate(bars: [Bar]) -> Bool {
  every later in 0..bars.size {
    every at in 0..later { not exceeds(bars[later].rate, bars[at].rate) }
  }
}

fn count_unmarked_no_better(highest_first: [Bar]) -> Size {
  mildest = highest_first.last_where(bar => bar.stands_out) else return 0
  highest_first.count(bar => not bar.stands_out and not mildest.rate.is_above(bar.rate))
}

fn sort_by_rate(edit bars: List<Bar>) {
  claim is_permutation(bars, old bars)
  claim every at in 1..bars.size { not exceeds(bars[at].rate, bars[at - 1].rate) }

  bars.sort_with((a, b) => a.rate.is_above(b.rate))
}

// An event that touches several of these groups is one batch here.
fn leftover_bar(rest: [Bar], misses: [List<Size>]) -> Bar? {
  if rest.is_empty() { return none }
  ids = rest.flat_map(bar => copy misses[bar.group else panic("each of these is one group")])
  Bar {
    group: none,
    label: "{rest.size.with_commas()} others",
    rate: rates.combine(rest.map(bar => bar.rate)),
    batches: events.batches_of(ids),
  }
}
