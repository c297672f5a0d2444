// Numbers the names that people type, so that "Late start" and "late start" are one thing.
import unicode

pub type Names {
  pub readonly labels: List<Text> = [],  // by id, as each was first written
  ids: Map<Text, Size> = Map(),
}

pub fn Names.new() -> Names { Names {} }

pub fn Names.find(self, name: Str) -> Size? { try @ids.get(unicode.name_key(name)) }

// Returns the name's id, which is the next one if the name is new.
pub fn Names.add(edit self, name: Str) -> Size {
  if @find(name) is some(id) { return id }
  id = @labels.size
  @ids[unicode.name_key(name)] = id
  @labels.push(name)
  id
}

test "case and the way an accent is typed don't make a new name" {
  var names = Names.new()
  expect names.add("Caf\u{e9} cart") == 0
  expect names.add("Snow") == 1
  expect names.add("CAFE\u{301} CART") == 0
  expect names.labels == ["Caf\u{e9} cart", "Snow"]
  expect names.find("Rain") is none
}
