// Shapes and text for the charts. Positions are in pixels from the top left corner.
import markup
import unicode
import unicode/wrapping

pub table Paint | value: Str {
  ink           | "#1d2733"
  muted         | "#5b6775"
  grid          | "#e2e6eb"
  leader        | "#1f5f99"
  unsure        | "url(#stripes)"
  minor         | "#a9c4dc"
  leftover      | "#c3c7cc"
  accent        | "#b8480f"
}

pub table Font | size: Int | weight: Str {
  title        | 24        | "bold"
  heading      | 16        | "bold"
  body         | 14        | "normal"
  strong       | 13        | "bold"
  small        | 12        | "normal"
}

pub type Anchor = start | middle | end

pub fn text(x: Int, y: Int, words: Str, font: Font, paint: Paint, anchor: Anchor = :start) -> Html {
  """
    <text x="{x}" y="{y}" font-size="{font.size}" font-weight="{font.weight}" fill="{paint.value}" text-anchor="{anchor.name}">{words}</text>

    """
}

pub fn box(x: Int, y: Int, width: Int, height: Int, paint: Paint) -> Html {
  """
    <rect x="{x}" y="{y}" width="{width}" height="{height}" fill="{paint.value}"/>

    """
}

pub fn line(from: (Int, Int), to: (Int, Int), paint: Paint, width: Int = 1, dash: Int = 0) -> Html {
  """
    <line x1="{from.0}" y1="{from.1}" x2="{to.0}" y2="{to.1}" stroke="{paint.value}" stroke-width="{width}" stroke-dasharray="{dash}"/>

    """
}

pub fn dot(center: (Int, Int), paint: Paint) -> Html {
  """
    <circle cx="{center.0}" cy="{center.1}" r="5" fill="{paint.value}" stroke="white" stroke-width="2"/>

    """
}

// Groups shapes under a tooltip, which screen readers also read.
pub fn titled(title: Str, shapes: [Html]) -> Html { "<g><title>{title}</title>\n{shapes}</g>\n" }

// A part of the picture, which is drawn as if it were at the top.
pub data Section { height: Int, shapes: List<Html> }

// Returns an SVG file with the sections one below another.
pub fn document(title: Str, width: Int, sections: [Section]) -> Text {
  var groups = List<Html>(), height = 0
  for section in sections {
    groups.push("<g transform=\"translate(0 {height})\">\n{section.shapes}</g>\n")
    height += section.height
  }

  picture: Html = """
    <svg xmlns="http://www.w3.org/2000/svg" width="{width}" height="{height}" viewBox="0 0 {width} {height}" font-family="Helvetica, Arial, sans-serif">
    <title>{title}</title>
    <pattern id="stripes" width="7" height="7" patternUnits="userSpaceOnUse" patternTransform="rotate(45)">
    <rect width="7" height="7" fill="{Paint.minor.value}"/><rect width="3" height="7" fill="{Paint.leader.value}"/>
    </pattern>
    <rect width="{width}" height="{height}" fill="white"/>
    {groups}</svg>

    """
  picture.xml()
}

// The viewer chooses the font, so this is an estimate for Helvetica that errs on the wide side.
// It's in hundredths of the font's size.
fn advance(c: Char) -> Int {
  match c {
    ' ' | '.' | ',' | 'f' | 'i' | 'j' | 'l' | 'r' | 't' => 33
    'M' | 'W' | 'm' | 'w' | '%' | '…' => 95
    'A'..='Z' => 72
    else => 58 * unicode.char_width(c)
  }
}

pub fn text_width(words: Str, font: Font) -> Int {
  var hundredths = 0
  for c in words.chars { hundredths += advance(c) }
  (hundredths * font.size).ceil_div(100)
}

// Breaks text at its spaces, and inside a word that's too wide. Nothing is cut off, since two names
// may differ only at their ends.
pub fn wrap(words: Str, font: Font, width: Int) -> List<Text> {
  lines = wrapping.at_spaces(words, F64(width), line => F64(text_width(line, font)))
  lines.flat_map(line => break_up(line, font, width))
}

fn break_up(line: Str, font: Font, width: Int) -> List<Text> {
  var pieces = List<Text>(), piece = "", hundredths = 0
  for c in line.chars {
    if (hundredths + advance(c)) * font.size > width * 100 {
      pieces.push(replace(edit piece, ""))
      hundredths = 0
    }

    piece.push_char(c)
    hundredths += advance(c)
  }

  pieces.push(piece)
  pieces
}

expect wrap("Blocked by parked cars", :small, 70) == ["Blocked by", "parked cars"]

expect wrap("Blocked by parked cars and vans", :small, 70)
  == ["Blocked by", "parked cars", "and vans"]

expect wrap("Contaminated", :small, 70) == ["Contaminat", "ed"]

test "wrapped text keeps to its space" (words: Text) {
  expect wrap(words, :strong, 90).all(line => text_width(line, :strong) <= 90)
}
