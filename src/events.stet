// Says which missed pickups belong together, such as all the stops that one breakdown missed.
import ./names
import ./sheet { Problem, Row, Sheet }

// Events are numbered from 0, in the order of their first rows.
pub data Events {
  first_lines: List<Size>,  // for each event
  event_of: List<Size>,     // for each incident
}

pub fn Events.count(self) -> Size { @first_lines.size }

// Rows that agree in all the named columns are one event. If none is named, each row is its own.
pub fn read(missed: Sheet, column_names: [Text]) -> Events {
  claim if succeeds { result.event_of.size == missed.rows.size }

  columns = column_names.map(name => named_column(missed, name))
  var ids = Map<List<Text>, Size>(), first_lines = List<Size>(), event_of = List<Size>()
  for row in missed.rows {
    next = first_lines.size
    event = if key_of(row, columns) is some(key) { ids.get_or_insert(key, next) } else { next }
    if event == next { first_lines.push(row.line) }
    event_of.push(event)
  }

  Events { first_lines, event_of }
}

// A blank name doesn't pick out a column that has no heading.
fn named_column(missed: Sheet, name: Str) -> Size {
  heading = names.key(name)
  if not heading.is_empty() and missed.find_column(heading) is some(column) { return column }
  fail Problem { message: "there is no \"{name}\" column for --event" }
}

// Returns none for a row that's an event of its own.
fn key_of(row: Row, columns: [Size]) -> List<Text>? {
  if columns.is_empty() or columns.any(column => row.is_blank(column)) { return none }
  columns.map(column => names.key(row.cells[column]))
}

spec fn without_repeats(ids: [Size]) -> [Size] {
  claim result.all_distinct(id => id)
  claim every id in ids { result.has(id) }
  claim every id in result { ids.has(id) }

  last = ids.last() else return []
  earlier = without_repeats(ids[..ids.size - 1])
  if earlier.has(last) { earlier } else { earlier + [last] }
}

pub spec fn distinct(ids: [Size]) -> Int { without_repeats(ids).size }

// An event counts once, however many times it's among `ids`.
pub fn count_distinct(take ids: List<Size>) -> Size {
  claim result == distinct(old ids)

  ids.sort()
  ids.dedup()
  proof pigeonhole(ids, id => id, without_repeats(old ids))
  proof pigeonhole(without_repeats(old ids), id => id, ids)
  ids.size
}

// A batch is those of some misses that came in one event.
pub data Batches { count: Size, sum_of_squares: Int }

// `ids` has the event of each miss.
pub fn batches_of(ids: [Size]) -> Batches {
  claim result.count == distinct(ids)

  sum_of_squares = ids.sorted().chunks_by(id => id).sum(batch => batch.size * batch.size)
  Batches { count: count_distinct(ids), sum_of_squares }
}
