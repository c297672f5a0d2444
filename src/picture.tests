// Reads a chart's SVG back, for the tests that look at what was drawn.
import ./svg

// A line, box, dot or line of text. Its position is measured within its section.
pub data Shape { tag: Text, attributes: Text, words: Text, section: Size }

pub data Picture {
  width: Int = 0,
  height: Int = 0,
  title: Text = "",
  section_tops: List<Int> = [],
  shapes: List<Shape> = [],      // in the order that they're drawn, and with no tooltips
  bars: List<List<Shape>> = [],  // the shapes that make up each bar, large or small
}

pub fn Picture.new(source: Str) -> Picture {
  var picture = Picture {}, is_in_bar = false
  for piece in source.split('<') {
    (opening, some(words)) = piece.cut('>') else continue
    tag = opening.cut(' ').0
    attributes = opening[tag.size..]
    match tag {
      "svg" => {
        picture.width = number_in(value_of(attributes, "width"))
        picture.height = number_in(value_of(attributes, "height"))
      }
      "title" => if not is_in_bar { picture.title = unescape(words) }
      "g" if attributes.is_empty() => {
        picture.bars.push([])
        is_in_bar = true
      }
      "g" => {
        top = value_of(attributes, "transform").trim_prefix("translate(0 ").trim_suffix(")")
        picture.section_tops.push(number_in(top))
      }
      "/g" => is_in_bar = false
      "line" | "rect" | "circle" | "text" => {
        // The background and the stripes come before the first section.
        section = Size.of(picture.section_tops.size - 1) else continue
        shape = Shape { tag, attributes, words: unescape(words), section }
        if is_in_bar { picture.bars[picture.bars.size - 1].push(shape) }
        picture.shapes.push(shape)
      }
      else => {}
    }
  }

  picture
}

fn value_of(attributes: Str, name: Str) -> Text {
  (_, some(rest)) = attributes.cut_text(" {name}=\"") else panic("the attribute is missing")
  copy rest.cut('"').0
}

fn number_in(value: Str) -> Int { value.to_int() else panic("it isn't a number") }

// An apostrophe is the only character that's escaped in the chart's own words.
fn unescape(words: Str) -> Text { words.replace("&#39;", "'") }

pub fn Shape.value(self, name: Str) -> Text { value_of(@attributes, name) }

pub fn Shape.number(self, name: Str) -> Int { number_in(@value(name)) }

pub fn Picture.all(self, tag: Str) -> List<Shape> { @shapes.filter(shape => shape.tag == tag) }

// Returns the lines of text among `shapes`.
pub fn words_of(shapes: [Shape]) -> List<Text> {
  shapes.filter(shape => shape.tag == "text").map(shape => copy shape.words)
}

pub fn Picture.words(self) -> List<Text> { words_of(@shapes) }

fn Picture.position_of(self, words: Str) -> Size {
  @shapes.find_where(shape => shape.words == words) else panic("the words aren't drawn")
}

// Returns the first line of text that has just these words.
pub fn Picture.text(self, words: Str) -> Shape { @shapes[@position_of(words)] }

// Returns the shapes of one kind that are drawn after that line.
pub fn Picture.all_after(self, words: Str, tag: Str) -> List<Shape> {
  @shapes[@position_of(words) + 1..].filter(shape => shape.tag == tag)
}

pub data Area { left: Int, right: Int, top: Int, bottom: Int }

pub fn Area.touches(self, other: Area) -> Bool {
  @left <= other.right and other.left <= @right and @top <= other.bottom and other.top <= @bottom
}

// A line of text reaches its font's size above its baseline, and a quarter of that below.
pub fn Shape.text_area(self) -> Area {
  size = @number("font-size")
  font = svg.Font.all.first_where(font => font.size == size) else panic("no font has that size")
  (x, y, width) = (@number("x"), @number("y"), svg.text_width(@words, font))
  left = match @value("text-anchor")[..] {
    "end" => x - width
    "middle" => x - width / 2
    else => x
  }

  Area { left, right: left + width, top: y - size, bottom: y + size.ceil_div(4) }
}
