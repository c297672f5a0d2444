// Numbers the names that people type, so that "Late start" and "late  start" are one thing.
import unicode

// The joiners U+200C and U+200D aren't among these, since they change how a word is written.
fn is_zero_width_space(c: Char) -> Bool { c is '\u{200b}' | '\u{2060}' | '\u{feff}' }

pub fn is_blank(name: Str) -> Bool { name.chars.all(c => c.is_space() or is_zero_width_space(c)) }

// Returns the name with one space between its words, and no other spacing.
pub fn tidy(name: Str) -> Text {
  if is_plainly_tidy(name) { return name }
  visible = unicode.split_where(name, is_zero_width_space).join("")
  unicode.words(visible).join(" ")
}

// This is only for speed. Most names are ASCII, with single spaces.
fn is_plainly_tidy(name: Str) -> Bool {
  var previous: u8 = ' '
  for byte in name.bytes {
    if byte is not ' '..='~' or (byte == ' ' and previous == ' ') { return false }
    previous = byte
  }

  previous != ' '
}

// Two names are the same if their keys are.
pub fn key(name: Str) -> Text {
  if is_plainly_tidy(name) { unicode.name_key(name) } else { unicode.name_key(tidy(name)) }
}

pub type Names {
  pub readonly labels: List<Text> = [],  // by id, as each was first written, but tidied
  ids: Map<Text, Size> = Map(),
}

pub fn Names.new() -> Names { Names {} }

pub fn Names.find(self, name: Str) -> Size? { try @ids.get(key(name)) }

// Returns the name's id, which is the next one if the name is new.
pub fn Names.add(edit self, name: Str) -> Size {
  if @find(name) is some(id) { return id }
  id = @labels.size
  @ids[key(name)] = id
  @labels.push(tidy(name))
  id
}

test "case and the way an accent is typed don't make a new name" {
  var names = Names.new()
  expect names.add("Caf\u{e9} cart") == 0
  expect names.add("Snow") == 1
  expect names.add("CAFE\u{301} CART") == 0
  expect names.labels == ["Caf\u{e9} cart", "Snow"]
  expect names.find("Rain") is none
}

expect tidy(each("a b", " a b", "a b ", "a  b", "a\tb", "\u{200b} a \u{200b} b")) == "a b"
expect tidy("a\u{200b}b") == "ab"
expect tidy("a\u{200c}b\u{200d}c") == "a\u{200c}b\u{200d}c"

test "a name is blank just when tidying leaves nothing, and once is enough" (name: Text) {
  expect is_blank(name) == tidy(name).is_empty() and tidy(tidy(name)) == tidy(name)
}
