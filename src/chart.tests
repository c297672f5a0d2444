import time { Date }
import ./analysis { Inputs, inputs_of }
import ./periods { Period }
import ./picture { Area, Picture, Shape }
import ./ranking { Rules }
import ./sheet

// The main chart's axis is under 28 pixels of margin and 320 of plot. This is written out so that
// the tests notice if chart.stet's `baseline` moves.
const axis_y = 348

fn picture_of(inputs: Inputs, rules: Rules = Rules {}, event_columns: [Text] = []) -> Picture {
  Picture(draw(analysis.analyze(inputs, rules, 1, event_columns)))
}

fn chart_of(rows: Str, rules: Rules = Rules {}) -> Picture {
  picture_of(inputs_of("route,cost,causes\n{rows}"), rules)
}

// Returns an attribute of each bar's box.
fn of_each_bar(picture: Picture, name: Str) -> List<Text> {
  picture.bars.map(shapes => shapes[0].value(name))
}

// Returns the dots on the cumulative line. The picture's first dot is the legend's.
fn dots(picture: Picture) -> List<Shape> { copy picture.all("circle")[1..] }

test "bars are drawn to scale with the leftover last, under a line that ends at 100%" {
  picture = chart_of("R1,50,Other\nR1,12.50,B\n" + "R1,1.25,A\n".repeat(30))
  expect of_each_bar(picture, "height") == ["120", "40", "160"]
  expect of_each_bar(picture, "fill")
    == [Paint.leader.value, Paint.unsure.value, Paint.leftover.value]
  expect dots(picture).map(dot => dot.number("cy")) == [228, 188, 28]
}

test "a leader's smaller chart is drawn by rate, and marks only the group that stands out" {
  inputs = inputs_of(
    "route,cost,causes\n" + "Big,1,A\n".repeat(40) + "Small,1,A\n".repeat(20),
    "route,pickups\nBig,10000\nSmall,500",
  )
  picture = picture_of(inputs)
  finding = "By route: Small stands out"
  boxes = picture.all_after(finding, "rect")
  expect boxes.map(box => box.number("width")) == [190, 19]
  expect boxes.map(box => box.value("fill")) == [Paint.accent.value, Paint.minor.value]

  // The bars start at 140, and the fleet's rate is a seventh of the highest.
  expect picture.all_after(finding, "line").map(line => line.number("x1")) == [167]
}

test "a smaller chart's leftover group is drawn last, in its own color" {
  routes = List.filled_by(8, number => "R{number},10\n").join("")
  inputs = inputs_of("route,cost,causes\nR7,1,A", "route,pickups\n{routes}")
  picture = picture_of(inputs)
  boxes = picture.all_after("By route: none stands out beyond luck", "rect")
  fills = boxes.map(box => box.value("fill"))
  expect fills[..6].all(fill => fill == Paint.minor.value)
  expect fills[6..] == [Paint.leftover.value]
}

test "leaders that reach the cutoff exactly don't fall short, and the next bar is a lesser cause" {
  picture = chart_of("R1,80,A\nR1,20,B")
  expect picture.title.starts_with("1 of 2 causes accounts for 80% of the cost")
  expect of_each_bar(picture, "fill") == [Paint.unsure.value, Paint.minor.value]
}

// Returns the cutoff's dashed line, and its label.
fn cutoff_shapes(picture: Picture) -> (Shape, Shape) {
  at = picture.shapes.find_where(
    shape => shape.tag == "line" and shape.number("stroke-dasharray") == 5
  ) else panic("no line is dashed")
  (line, label) = (picture.shapes[at], picture.shapes[at + 1])
  expect line.number("y1") == line.number("y2") and label.tag == "text"
  (line, label)
}

// Returns how far above the axis the dashed line is drawn, out of 320 pixels, and its label.
fn cutoff_in(picture: Picture) -> (Int, Text) {
  (line, label) = cutoff_shapes(picture)
  (axis_y - line.number("y1"), label.words)
}

test "the dashed line shows the cutoff that was used" {
  expect cutoff_in(chart_of("R,60,A\nR,40,B", Rules { cutoff: 60 })) == (192, "60% cutoff")
}

test "with some logged as Other, the line is at the amount that the leaders must reach" {
  picture = chart_of("R,60,A\nR,40,B\nR,100,Other", Rules { cutoff: 60 })
  expect cutoff_in(picture) == (96, "60% of named causes")
  expect dots(picture)[0].number("cy") == axis_y - 96
  expect picture.words()[1].ends_with("among them. The cutoff leaves out $100.00 logged as Other.")
}

test "any cutoff's line goes through the dot of a leader that just reaches it" {
  (cutoff, other) = (each(1..=100), each(0, 37, 900))
  rest = List.filled_by(100 - cutoff, number => "R,1,c{number}\n").join("")
  picture = chart_of("R,{cutoff},A\n{rest}R,{other},Other", Rules { cutoff })
  (height, label) = cutoff_in(picture)
  expect label == if other == 0 { "{cutoff}% cutoff" } else { "{cutoff}% of named causes" }
  expect dots(picture)[0].number("cy") == axis_y - height
}

test "however much was logged as Other, the line's label stays above the bars' names" {
  named = each(0..10)
  picture = chart_of("R,{named},A\nR,{100 - named},Other")
  (line, label) = cutoff_shapes(picture)
  expect label.number("y") <= axis_y and (line.number("y1") - label.number("y")).abs() <= 16
}

test "a cause's name can't break the file" {
  source = draw(analysis.analyze(inputs_of("route,cost,causes\nR1,1,<script>&\u{1}"), Rules {}, 1))
  expect source.contains("&lt;script&gt;&amp;\u{fffd}") and not source.contains("<script")
}

// Returns what a printed page shows, without its spaces and line breaks.
fn letters_by_route(rows: Str, routes: Str) -> Text {
  inputs = inputs_of("route,cost,causes\n{rows}", "route,pickups\n{routes}")
  picture_of(inputs, Rules { cutoff: 100 }).words().join("").replace(" ", "")
}

test "routes whose names begin alike can be told apart" {
  routes = List.filled_by(5, number => "Residential North {number},10000\n").join("")
  rows = "Residential North 1,1,A\nResidential North 3,1,A\n".repeat(40)
  shown = letters_by_route(rows, routes)
  expect shown.contains("ResidentialNorth1") and shown.contains("ResidentialNorth3")
}

type WordSizes = List<u8> where 1 <= it.size <= 8

test "every cause, group and finding is printed in full, however long its name" (sizes: WordSizes) {
  stem = sizes.map(size => "W" + "o".repeat(size % 40)).join(" ")
  rows = List.filled_by(8, number => "{stem} r0,1,{stem} c{number}\n".repeat(10)).join("")
  shown = letters_by_route(rows, "{stem} r0,1000\n{stem} r1,1000")
  letters = stem.replace(" ", "")

  // A cause is named under its bar and over its smaller chart.
  for number in 0..8 { expect shown.count("{letters}c{number}") == 2 }
  expect shown.count("Byroute:{letters}r0standsout") == 8
  expect shown.count("{letters}r0") == 16 and shown.count("{letters}r1") == 8
}

// Returns the height at which some words are first drawn, in their section of the picture.
fn y_of(picture: Picture, words: Str) -> Int { picture.text(words).number("y") }

test "each note under a bar is level with its name" {
  inputs = inputs_of("job,route,cost,causes\n" + ",R,1,A\n".repeat(7))
  picture = picture_of(inputs, Rules {}, ["job"])
  notes = ["$7.00", "7", "firm", "dependable"]
  for at, name in ["Cost", "Events", "Rank", "Leader"] {
    expect y_of(picture, name) == y_of(picture, notes[at])
  }
}

test "however long the counts, a row's events clear them, the next panel and the page's edge" {
  (pickups, causes) = (each(2000, 30_000_000, Int.max_value() / 2), each("A", "A;B", "A;B;C"))
  inputs = inputs_of(
    "job,route,cost,causes\n" + ",R1,1,{causes}\n".repeat(100),
    "route,pickups\nR1,{pickups}\nR2,{pickups}",
  )
  picture = picture_of(inputs, Rules { cutoff: 100 }, ["job"])
  edges = picture.all("line")
    .filter(line => line.number("y1") == 8)
    .map(line => (line.number("x1"), line.number("x2")))
  expect edges.size == causes.split(';').count()
  expect edges.size == 1 or edges[0].1 < edges[1].0
  var panel = 0
  for shapes in picture.bars {
    [.., counts, events] = shapes else panic("a bar has a box and a label")
    if events.words != "100 events" or not counts.words.starts_with("(100 of") { continue }
    expect counts.text_area().right < events.text_area().left
    expect events.text_area().right <= edges[panel].1 <= picture.width - margin
    panel += 1
  }

  expect panel == edges.size
}

fn chart_of_period(list: [u8], period: Period) -> Picture {
  var missed = sheet.parse(list)
  cut = periods.cut_list(edit missed, period)
  picture_of(Inputs { missed, cut })
}

test "the period's line goes under the count, and all that follows moves down for it" {
  list = "date,route,cost,causes\n2026-09-01,R,1,A"
  plain = picture_of(inputs_of(list))
  picture = chart_of_period(list, :from(Date { year: 2026, month: 9, day: 1 }))
  count = "1 missed pickup cost $1.00. One with several causes is shared equally among them."
  expect [count, "From 2026-09-01 (0 left out).", "Lesser cause", "Running total"].map(
    words => y_of(picture, words)
  ) == [72, 92, 124, 124]
  expect y_of(plain, count) == 72 and y_of(plain, "Running total") == 104
  expect plain.section_tops[1] == 120 and picture.section_tops[1] == 140
  expect picture.height == plain.height + 20
}

// Returns the text in the main chart that the dashed line or its label touches.
fn touched_by_cutoff(picture: Picture) -> List<Text> {
  (line, label) = cutoff_shapes(picture)
  y = line.number("y1")
  dashes = Area { left: line.number("x1"), right: line.number("x2"), top: y - 1, bottom: y + 1 }
  label_area = label.text_area()
  var touched = List<Text>()
  for text in picture.all("text") {
    if text.section != line.section { continue }
    area = text.text_area()
    if area.touches(dashes) or (text != label and area.touches(label_area)) {
      touched.push(text.words)
    }
  }

  touched
}

const sample: [u8] = embed "../examples/missed.csv"

test "the dashed line doesn't touch the 73% in the sample's November" {
  first = Date { year: 2026, month: 11, day: 1 }
  picture = chart_of_period(sample, :between(first, first.with_day(30)))
  expect picture.words().has("73%") and touched_by_cutoff(picture) == []
}

type Costs = List<u8> where it.size <= 12

test "at any cutoff, neither the dashed line nor its label touches other text" (
  costs: Costs,
  other: u16?,
  rules: Rules,
) {
  var rows = "R,1,Overweight cart\n"
  for at, cost in costs { rows.add("R,{cost},Overweight {at}\n") }
  if other is some(cost) { rows.add("R,{cost},Other") }
  expect touched_by_cutoff(chart_of(rows, rules)) == []
}

test "the dashed line and its label touch no text at any height, even among the narrowest bars" {
  rows = List.filled_by(12, at => "R,{at * at},Overweight {at}\n").join("")
  rules = Rules { top: 11, cutoff: each(1..=100) }
  expect touched_by_cutoff(chart_of(rows + each("", "R,1,Other"), rules)) == []
}

test "a percentage that makes way for the dashed line stays over its own dot, untouched" {
  picture = chart_of("R,60,A\nR,40,B", Rules { cutoff: each(50..=80) })
  share = picture.shapes.last_where(shape => shape.words == "60%") else panic("it's gone")
  (area, dot_y) = (share.text_area(), axis_y - 192)
  expect area.right == dots(picture)[0].number("cx") - 2
  expect dot_y - 32 <= area.bottom <= dot_y - 6
}
