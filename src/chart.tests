import time { Date }
import ./analysis { Inputs, inputs_of }
import ./periods { Period }
import ./ranking { Rules }
import ./sheet

fn chart_of(rows: Str, rules: Rules = Rules {}) -> Text {
  draw(analysis.analyze(inputs_of("route,cost,causes\n{rows}"), rules, 1))
}

// Returns an attribute of the first `tag` in each piece of the picture that follows a `marker`.
fn attributes(picture: Str, marker: Str, name: Str) -> List<Text> {
  pieces = picture.split_text(marker).list()
  pieces[1..].map(piece => {
    (_, some(rest)) = piece.cut_text(" {name}=\"") else panic("the attribute is missing")
    copy rest.cut('"').0
  })
}

test "bars are drawn to scale with the leftover last, under a line that ends at 100%" {
  picture = chart_of("R1,50,Other\nR1,12.50,B\n" + "R1,1.25,A\n".repeat(30))
  expect attributes(picture, "<g><title>", "height") == ["120", "40", "160"]
  expect attributes(picture, "<g><title>", "fill")
    == [Paint.leader.value, Paint.unsure.value, Paint.leftover.value]

  // The first dot is the legend's.
  expect attributes(picture, "<circle", "cy")[1..] == ["228", "188", "28"]
}

test "a leader's smaller chart is drawn by rate, and marks only the group that stands out" {
  inputs = inputs_of(
    "route,cost,causes\n" + "Big,1,A\n".repeat(40) + "Small,1,A\n".repeat(20),
    "route,pickups\nBig,10000\nSmall,500",
  )
  picture = draw(analysis.analyze(inputs, Rules {}, 1))
  (_, some(panel)) = picture.cut_text("By route: Small stands out") else panic("there's no panel")
  expect attributes(panel, "<rect", "width") == ["190", "19"]
  expect attributes(panel, "<rect", "fill") == [Paint.accent.value, Paint.minor.value]

  // The bars start at 140, and the fleet's rate is a seventh of the highest.
  expect attributes(panel, "<line", "x1") == ["167"]
}

test "a smaller chart's leftover group is drawn last, in its own color" {
  routes = List.filled_by(8, number => "R{number},10\n").join("")
  inputs = inputs_of("route,cost,causes\nR7,1,A", "route,pickups\n{routes}")
  picture = draw(analysis.analyze(inputs, Rules {}, 1))
  (_, some(panel)) = picture.cut_text("By route") else panic("there's no panel")
  fills = attributes(panel, "<rect", "fill")
  expect fills[..6].all(fill => fill == Paint.minor.value)
  expect fills[6..] == [Paint.leftover.value]
}

test "leaders that reach the cutoff exactly don't fall short, and the next bar is a lesser cause" {
  picture = chart_of("R1,80,A\nR1,20,B")
  expect picture.contains("<title>1 of 2 causes accounts for 80% of the cost")
  expect attributes(picture, "<g><title>", "fill") == [Paint.unsure.value, Paint.minor.value]
}

// Returns how far above the axis the dashed line is drawn, out of 320 pixels, and its label.
fn dashed_line(picture: Str) -> (Int, Text) {
  lines = picture.lines()
  at = lines.find_where(line => line.contains("dasharray=\"5\"")) else panic("no line is dashed")
  [y] = attributes(lines[at], "<line", "y1") else panic("a shape has a line to itself")
  expect attributes(lines[at], "<line", "y2") == [y]
  label = lines[at + 1].trim_suffix("</text>").cut('>').1 else panic("the line has no label")
  (348 - (y.to_int() else panic("it isn't a position")), copy label)
}

test "the dashed line shows the cutoff that was used" {
  expect dashed_line(chart_of("R,60,A\nR,40,B", Rules { cutoff: 60 })) == (192, "60% cutoff")
}

test "with some logged as Other, the line is at the amount that the leaders must reach" {
  picture = chart_of("R,60,A\nR,40,B\nR,100,Other", Rules { cutoff: 60 })
  expect dashed_line(picture) == (96, "60% of named causes")
  expect attributes(picture, "<circle", "cy")[1] == "{348 - 96}"
  expect picture.contains("among them. The cutoff leaves out $100.00 logged as Other.</text>")
}

test "any cutoff's line goes through the dot of a leader that just reaches it" {
  (cutoff, other) = (each(1..=100), each(0, 37, 900))
  rest = List.filled_by(100 - cutoff, number => "R,1,c{number}\n").join("")
  picture = chart_of("R,{cutoff},A\n{rest}R,{other},Other", Rules { cutoff })
  (height, label) = dashed_line(picture)
  expect label == if other == 0 { "{cutoff}% cutoff" } else { "{cutoff}% of named causes" }
  expect attributes(picture, "<circle", "cy")[1] == "{348 - height}"
}

test "however much was logged as Other, the line's label stays above the bars' names" {
  named = each(0..10)
  picture = chart_of("R,{named},A\nR,{100 - named},Other")
  y = attributes(picture, "dasharray=\"5\"", "y")[0].to_int() else panic("it isn't a position")
  expect y <= 348 and (348 - dashed_line(picture).0 - y).abs() <= 16
}

test "a cause's name can't break the file" {
  picture = chart_of("R1,1,<script>&\u{1}")
  expect picture.contains("&lt;script&gt;&amp;\u{fffd}") and not picture.contains("<script")
}

// Returns what a printed page shows, which has no tooltips, without its spaces and line breaks.
fn printed_letters(picture: Str) -> Text {
  pieces = picture.split_text("<text ").list()
  texts = pieces[1..].map(piece => {
    (_, some(rest)) = piece.cut('>') else panic("the tag isn't closed")
    copy rest.cut('<').0
  })

  texts.join("").replace(" ", "")
}

fn chart_by_route(rows: Str, routes: Str) -> Text {
  inputs = inputs_of("route,cost,causes\n{rows}", "route,pickups\n{routes}")
  draw(analysis.analyze(inputs, Rules { cutoff: 100 }, 1))
}

test "routes whose names begin alike can be told apart" {
  routes = List.filled_by(5, number => "Residential North {number},10000\n").join("")
  rows = "Residential North 1,1,A\nResidential North 3,1,A\n".repeat(40)
  shown = printed_letters(chart_by_route(rows, routes))
  expect shown.contains("ResidentialNorth1") and shown.contains("ResidentialNorth3")
}

type WordSizes = List<u8> where 1 <= it.size <= 8

test "every cause, group and finding is printed in full, however long its name" (sizes: WordSizes) {
  stem = sizes.map(size => "W" + "o".repeat(size % 40)).join(" ")
  rows = List.filled_by(8, number => "{stem} r0,1,{stem} c{number}\n".repeat(10)).join("")
  shown = printed_letters(chart_by_route(rows, "{stem} r0,1000\n{stem} r1,1000"))
  letters = stem.replace(" ", "")

  // A cause is named under its bar and over its smaller chart.
  for number in 0..8 { expect shown.count("{letters}c{number}") == 2 }
  expect shown.count("Byroute:{letters}r0standsout") == 8
  expect shown.count("{letters}r0") == 16 and shown.count("{letters}r1") == 8
}

// Returns the height at which some words are first drawn, in their section of the picture.
fn y_of(picture: Str, words: Str) -> Text {
  line = picture.lines().first_where(line => line.ends_with(">{words}</text>"))
    else panic("the words aren't drawn")
  attributes(line, "<text", "y")[0]
}

test "each note under a bar is level with its name" {
  inputs = inputs_of("job,route,cost,causes\n" + ",R,1,A\n".repeat(7))
  picture = draw(analysis.analyze(inputs, Rules {}, 1, ["job"]))
  notes = ["$7.00", "7", "firm", "dependable"]
  for at, name in ["Cost", "Events", "Rank", "Leader"] {
    expect y_of(picture, name) == y_of(picture, notes[at])
  }
}

fn number_in(line: Str, tag: Str, name: Str) -> Int {
  attributes(line, tag, name)[0].to_int() else panic("it isn't a number")
}

// Returns the left and right ends of a line of small text.
fn span_of(line: Str) -> (Int, Int) {
  words = line.trim_suffix("</text>").cut('>').1 else panic("the tag isn't closed")
  (x, width) = (number_in(line, "<text", "x"), svg.text_width(words, :small))
  if line.contains("anchor=\"end\"") { (x - width, x) } else { (x, x + width) }
}

test "however long the counts, a row's events clear them, the next panel and the page's edge" {
  (pickups, causes) = (each(2000, 30_000_000, Int.max_value() / 2), each("A", "A;B", "A;B;C"))
  inputs = inputs_of(
    "job,route,cost,causes\n" + ",R1,1,{causes}\n".repeat(100),
    "route,pickups\nR1,{pickups}\nR2,{pickups}",
  )
  picture = draw(analysis.analyze(inputs, Rules { cutoff: 100 }, 1, ["job"]))
  lines = picture.lines()
  edges = lines.filter(line => line.contains("y1=\"8\"")).map(line => {
    (number_in(line, "<line", "x1"), number_in(line, "<line", "x2"))
  })

  expect edges.size == causes.split(';').count()
  expect edges.size == 1 or edges[0].1 < edges[1].0
  var panel = 0
  for at, line in lines {
    if not line.ends_with(">100 events</text>") or not lines[at - 1].contains("(100 of") {
      continue
    }

    expect span_of(lines[at - 1]).1 < span_of(line).0
    expect span_of(line).1 <= edges[panel].1 <= number_in(picture, "<svg", "width") - margin
    panel += 1
  }

  expect panel == edges.size
}

fn chart_of_period(list: [u8], period: Period) -> Text {
  var missed = sheet.parse(list)
  cut = periods.cut_list(edit missed, period)
  draw(analysis.analyze(Inputs { missed, cut }, Rules {}, 1))
}

test "the period's line goes under the count, and all that follows moves down for it" {
  list = "date,route,cost,causes\n2026-09-01,R,1,A"
  plain = draw(analysis.analyze(inputs_of(list), Rules {}, 1))
  picture = chart_of_period(list, :from(Date { year: 2026, month: 9, day: 1 }))
  count = "1 missed pickup cost $1.00. One with several causes is shared equally among them."
  expect [count, "From 2026-09-01 (0 left out).", "Lesser cause", "Running total"].map(
    words => y_of(picture, words)
  ) == ["72", "92", "124", "124"]
  expect y_of(plain, count) == "72" and y_of(plain, "Running total") == "104"
  expect plain.contains("translate(0 120)") and picture.contains("translate(0 140)")
  expect number_in(picture, "<svg", "height") == number_in(plain, "<svg", "height") + 20
}

data Area { left: Int, right: Int, top: Int, bottom: Int }

fn Area.touches(self, other: Area) -> Bool {
  @left <= other.right and other.left <= @right and @top <= other.bottom and other.top <= @bottom
}

// A line of text reaches its font's size above its baseline, and a quarter of that below.
fn area_of_text(line: Str) -> Area {
  size = number_in(line, "<text", "font-size")
  font = svg.Font.all.first_where(font => font.size == size) else panic("no font has that size")
  words = line.trim_suffix("</text>").cut('>').1 else panic("the tag isn't closed")
  (x, y) = (number_in(line, "<text", "x"), number_in(line, "<text", "y"))
  width = svg.text_width(words, font)
  left = match attributes(line, "<text", "text-anchor")[0][..] {
    "end" => x - width
    "middle" => x - width / 2
    else => x
  }

  Area { left, right: left + width, top: y - size, bottom: y + size.ceil_div(4) }
}

// Returns the text in the main chart that the dashed line or its label touches.
fn touched_by_cutoff(picture: Str) -> List<Text> {
  lines = picture.split_text("<g transform").list()[2].lines()
  at = lines.find_where(line => line.contains("dasharray=\"5\"")) else panic("no line is dashed")
  [left, right, y] = ["x1", "x2", "y1"].map(name => number_in(lines[at], "<line", name))
    else panic("there are three names")
  (dashes, label) = (Area { left, right, top: y - 1, bottom: y + 1 }, area_of_text(lines[at + 1]))
  var touched = List<Text>()
  for other, line in lines {
    if not line.starts_with("<text") { continue }
    area = area_of_text(line)
    if area.touches(dashes) or (other != at + 1 and area.touches(label)) { touched.push(line) }
  }

  touched
}

const sample: [u8] = embed "../examples/missed.csv"

test "the dashed line doesn't touch the 73% in the sample's November" {
  first = Date { year: 2026, month: 11, day: 1 }
  picture = chart_of_period(sample, :between(first, first.with_day(30)))
  expect picture.contains(">73%</text>") and touched_by_cutoff(picture) == []
}

type Costs = List<u8> where it.size <= 12

test "at any cutoff, neither the dashed line nor its label touches other text" (
  costs: Costs,
  other: u16?,
  rules: Rules,
) {
  var rows = "R,1,Overweight cart\n"
  for at, cost in costs { rows.add("R,{cost},Overweight {at}\n") }
  if other is some(cost) { rows.add("R,{cost},Other") }
  expect touched_by_cutoff(chart_of(rows, rules)) == []
}

test "the dashed line and its label touch no text at any height, even among the narrowest bars" {
  rows = List.filled_by(12, at => "R,{at * at},Overweight {at}\n").join("")
  rules = Rules { top: 11, cutoff: each(1..=100) }
  expect touched_by_cutoff(chart_of(rows + each("", "R,1,Other"), rules)) == []
}

test "a percentage that makes way for the dashed line stays over its own dot, untouched" {
  picture = chart_of("R,60,A\nR,40,B", Rules { cutoff: each(50..=80) })
  line = picture.lines().last_where(line => line.ends_with(">60%</text>")) else panic("it's gone")
  (area, dot_y) = (area_of_text(line), 348 - 192)
  expect area.right == number_in(picture.cut_text("</g>").1 else "", "<circle", "cx") - 2
  expect dot_y - 32 <= area.bottom <= dot_y - 6
}
