// Chooses the field that concentrates a cause most, and ranks its groups by rate per pickup.
import ./fields { Field }
import ./incidents { History }
import ./rates { Rate, exceeds }

// This includes the leftover group's bar, and is enough for the days of the week.
const most_bars = 7

pub data Bar { label: Text, rate: Rate, is_hot_spot: Bool = false }

pub data Breakdown {
  field: Text,
  fleet: Rate,
  bars: List<Bar>,  // highest rate first
  leftover: Bar?,   // the groups that have no bar of their own
  hot_spot_count: Size,
}

// Returns the bars in the order that they're shown.
pub fn Breakdown.all_bars(self) -> List<Bar> {
  claim result.first_items(@bars.size) == @bars
  claim if @leftover is some(rest) { result.last() == rest }

  if @leftover is some(rest) { @bars + [rest] } else { @bars }
}

// The bars are in order of rate. However many misses a group has, it's only blamed if its rate is
// above the fleet's.
spec fn goes_by_rate(found: Breakdown) -> Bool {
  (every at in 1..found.bars.size { not exceeds(found.bars[at].rate, found.bars[at - 1].rate) })
    and every bar in found.bars {
      if bar.is_hot_spot { exceeds(bar.rate, found.fleet) }
    }
}

// Returns none if no field has two groups to compare.
pub fn choose(history: History, cause: Size, all_fields: [Field]) -> Breakdown? {
  claim (result is not none) == all_fields.any(field => field.groups.size >= 2)
  claim if result is some(found) { goes_by_rate(found) }

  usable = all_fields.filter(field => field.groups.size >= 2)
  candidates = usable.map(field => {
    groups = count_misses(history, cause, field)
    (rank_groups(field.name, groups, usable.size), rates.concentration(groups.map(bar => bar.rate)))
  })

  best = try candidates.max_by(((found, score)) => (found.strength(), score))
  best.0
}

// The score only decides between fields of the same strength. So a hot spot is never passed over
// for a field without one, and nor is any difference for a field whose rates are all the same.
fn Breakdown.strength(self) -> Int {
  if @hot_spot_count > 0 { 2 } else if @bars[0].rate.is_above(@fleet) { 1 } else { 0 }
}

// An incident counts in full for each of its causes, since each of them did stop that pickup.
fn count_misses(history: History, cause: Size, field: Field) -> List<Bar> {
  var bars = field.groups.map(group => {
    Bar { label: group.label, rate: Rate { missed: 0, pickups: group.pickups } }
  })

  for at, incident in history.incidents {
    if incident.causes.has(cause) { bars[field.group_of[at]].rate.missed += 1 }
  }

  bars
}

fn rank_groups(field: Str, groups: [Bar], field_count: Size) -> Breakdown {
  require not groups.is_empty()
  claim result.fleet.missed == groups.sum(group => group.rate.missed)
  claim result.fleet.pickups == groups.sum(group => group.rate.pickups)

  claim goes_by_rate(result)

  fleet = rates.combine(groups.map(group => group.rate))
  var bars = groups.map(group => {
    Bar { ..group, is_hot_spot: rates.is_hot_spot(group.rate, fleet, field_count * groups.size) }
  })

  hot_spot_count = bars.count(bar => bar.is_hot_spot)

  // Hot spots get bars first, or tiny groups with one unlucky miss could crowd them out.
  sort_by_rate(edit bars)
  bars.sort_by(bar => not bar.is_hot_spot)
  rest = bars.split_off(if bars.size > most_bars { most_bars - 1 } else { bars.size })
  sort_by_rate(edit bars)
  Breakdown { field, fleet, bars, leftover: leftover_bar(rest), hot_spot_count }
}

fn sort_by_rate(edit bars: List<Bar>) { bars.sort_with((a, b) => a.rate.is_above(b.rate)) }

fn leftover_bar(rest: [Bar]) -> Bar? {
  if rest.is_empty() { return none }
  Bar { label: "{rest.size.with_commas()} others", rate: rates.combine(rest.map(bar => bar.rate)) }
}
