// The ways to divide the fleet's pickups, such as by truck or by weekday. The schedule says how
// many pickups each group had, and the list of missed pickups says which group each belongs to.
import ./columns
import ./names { Names }
import ./sheet { Sheet }

pub type Pickups = Int where it >= 1

// One value of a field, such as one truck.
pub data Group { label: Text, pickups: Pickups }

// `group_of` has a position in `groups` for each incident.
pub data Field { name: Text, groups: List<Group>, group_of: List<Size> }

// A field as the schedule has it. The groups are in the order of their ids in `names`.
pub type Scheduled { name: Text, names: Names, groups: List<Group> }

// Adds up the pickups of each of a field's groups. Any failure is about the schedule.
pub fn add_up(name: Str, schedule: Sheet, row_pickups: [Int], missed: Sheet) -> Scheduled {
  column = columns.find(schedule, name) else panic("the schedule has each chosen field")
  may_be_blank = is_blank_throughout(name, schedule, row_pickups, missed)
  var labels = Names.new(), groups = List<Group>()
  for at, row in schedule.rows {
    pickups = Pickups.of(row_pickups[at]) else continue  // A group with no pickups has no rate.
    label = column.value(row)
    if label.is_empty() and not may_be_blank { fail column.blank_problem(schedule, row) }
    id = labels.add(label)
    if id == groups.size {
      groups.push(Group { label, pickups })
    } else {
      groups[id].pickups += pickups
    }
  }

  Scheduled { name, names: labels, groups }
}

// Such a field has only one group, so it's never used.
fn is_blank_throughout(field: Str, schedule: Sheet, pickups: [Int], missed: Sheet) -> Bool {
  in_schedule = columns.find(schedule, field) else panic("the schedule has each chosen field")
  in_list = columns.find(missed, field) else panic("the list has each chosen field")
  for at, row in schedule.rows {
    if pickups[at] > 0 and not in_schedule.is_blank(row) { return false }
  }

  missed.rows.all(row => in_list.is_blank(row))
}

// Finds each incident's group. Any failure is about the list of missed pickups, which has to be the
// one that the schedule was read with.
pub fn Scheduled.match_incidents(self, missed: Sheet) -> Field {
  claim if succeeds {
    result.groups == @groups and result.group_of.size == missed.rows.size
  }

  // No rate is above 1,000 per 1,000.
  claim if succeeds {
    every id, group in result.groups { result.group_of.count(own => own == id) <= group.pickups }
  }

  column = columns.find(missed, @name) else panic("the list has each chosen field")
  var group_of = List<Size>(), misses = List.filled(@groups.size, 0)
  for row in missed.rows {
    invariant every id, group in @groups {
      misses[id] == group_of.count(own => own == id) and misses[id] <= group.pickups
    }

    label = column.value(row)
    id = @names.find(label) else {
      if label.is_empty() { fail column.blank_problem(missed, row) }
      fail row.problem("{@name} \"{label}\" has no scheduled pickups")
    }

    misses[id] += 1
    if misses[id] > @groups[id].pickups {
      fail row.problem("{@name} \"{label}\" missed more pickups than it was scheduled for")
    }

    group_of.push(id)
  }

  Field { name: @name, groups: @groups, group_of }
}
