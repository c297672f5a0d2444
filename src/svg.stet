// Shapes and text for the charts. Positions are in pixels from the top left corner.
import markup
import unicode
import unicode/wrapping

pub table Paint | value: Str {
  ink           | "#1d2733"
  muted         | "#5b6775"
  grid          | "#e2e6eb"
  leader        | "#1f5f99"
  unsure        | "url(#stripes)"
  minor         | "#a9c4dc"
  leftover      | "#c3c7cc"
  accent        | "#b8480f"
}

pub table Font | size: Int | weight: Str {
  title        | 24        | "bold"
  heading      | 16        | "bold"
  body         | 14        | "normal"
  strong       | 13        | "bold"
  small        | 12        | "normal"
}

pub type Anchor = start | middle | end

pub fn text(x: Int, y: Int, words: Str, font: Font, paint: Paint, anchor: Anchor = :start) -> Html {
  """
    <text x="{x}" y="{y}" font-size="{font.size}" font-weight="{font.weight}" fill="{paint.value}" text-anchor="{anchor.name}">{words}</text>

    """
}

pub fn box(x: Int, y: Int, width: Int, height: Int, paint: Paint) -> Html {
  """
    <rect x="{x}" y="{y}" width="{width}" height="{height}" fill="{paint.value}"/>

    """
}

pub fn line(from: (Int, Int), to: (Int, Int), paint: Paint, width: Int = 1, dash: Int = 0) -> Html {
  """
    <line x1="{from.0}" y1="{from.1}" x2="{to.0}" y2="{to.1}" stroke="{paint.value}" stroke-width="{width}" stroke-dasharray="{dash}"/>

    """
}

pub fn dot(center: (Int, Int), paint: Paint) -> Html {
  """
    <circle cx="{center.0}" cy="{center.1}" r="5" fill="{paint.value}" stroke="white" stroke-width="2"/>

    """
}

// Groups shapes under a tooltip, which screen readers also read.
pub fn titled(title: Str, shapes: [Html]) -> Html { "<g><title>{title}</title>\n{shapes}</g>\n" }

// A part of the picture, which is drawn as if it were at the top.
pub data Section { height: Int, shapes: List<Html> }

// Returns an SVG file with the sections one below another.
pub fn document(title: Str, width: Int, sections: [Section]) -> Text {
  var groups = List<Html>(), height = 0
  for section in sections {
    groups.push("<g transform=\"translate(0 {height})\">\n{section.shapes}</g>\n")
    height += section.height
  }

  picture: Html = """
    <svg xmlns="http://www.w3.org/2000/svg" width="{width}" height="{height}" viewBox="0 0 {width} {height}" font-family="Helvetica, Arial, sans-serif">
    <title>{title}</title>
    <pattern id="stripes" width="7" height="7" patternUnits="userSpaceOnUse" patternTransform="rotate(45)">
    <rect width="7" height="7" fill="{Paint.minor.value}"/><rect width="3" height="7" fill="{Paint.leader.value}"/>
    </pattern>
    <rect width="{width}" height="{height}" fill="white"/>
    {groups}</svg>

    """
  picture.xml()
}

// The viewer chooses the font, so this is an estimate for Helvetica that errs on the wide side.
pub fn text_width(words: Str, font: Font) -> Int {
  var hundredths = 0
  for c in words.chars {
    hundredths += match c {
      ' ' | '.' | ',' | 'f' | 'i' | 'j' | 'l' | 'r' | 't' => 33
      'M' | 'W' | 'm' | 'w' | '%' | '…' => 95
      'A'..='Z' => 72
      else => 58 * unicode.char_width(c)
    }
  }

  (hundredths * font.size).ceil_div(100)
}

// Cuts the end off text that's too wide.
pub fn fit(words: Str, font: Font, width: Int) -> Text {
  if text_width(words, font) <= width { return words }
  var kept = ""
  for grapheme in unicode.graphemes(words) {
    if text_width("{kept}{grapheme}…", font) > width { break }
    kept.add(grapheme)
  }

  "{kept.trim_end()}…"
}

// Breaks text at its spaces, and cuts off what doesn't fit in `max_lines`.
pub fn wrap(words: Str, font: Font, width: Int, max_lines: Size) -> List<Text> {
  require max_lines >= 1

  var lines = wrapping.at_spaces(words, F64(width), line => F64(text_width(line, font)))
  if lines.size > max_lines {
    overflow = lines.split_off(max_lines - 1)
    lines.push(overflow.join(" "))
  }

  lines.map(line => fit(line, font, width))
}

expect wrap("Blocked by parked cars", :small, 70, 2) == ["Blocked by", "parked cars"]
expect wrap("Blocked by parked cars and vans", :small, 70, 2) == ["Blocked by", "parked ca…"]

test "wrapped text keeps to its space" (words: Text) {
  lines = wrap(words, :strong, 90, 3)
  expect lines.size <= 3 and lines.all(line => text_width(line, :strong) <= 90)
}
