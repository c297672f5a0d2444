// Draws the Pareto chart. The bars and the cumulative line share one scale, the share of the total.
import markup
import ./analysis { Analysis }
import ./panels
import ./resampling { Verdict }
import ./svg { Paint, Section }
import ./wording

const margin = 32
const narrowest_page = 1080
const narrowest_slot = 104  // room for the notes under one bar
const plot_left = 96
const plot_top = 28
const plot_height = 320
const baseline = plot_top + plot_height
const line_height = 16
const note_height = 20
const clear_above = 6   // Text is clear of a line if it's written this far above it,
const clear_below = 16  // or this far below.
const space = Section { height: 12, shapes: [] }

pub fn draw(found: Analysis) -> Text uses nothing {
  for_bars = plot_left + narrowest_slot * found.ranking.bars.size + margin
  for_panels = margin + panels.room_needed(found.breakdowns, found.shows_events()) + margin
  width = max(narrowest_page, max(for_bars, for_panels))
  var sections: List<Section> = [
    heading(found),
    plot(found, width),
    paragraph(wording.resampling_note(found), width),
  ]
  for note in wording.large_event_notes(found) { sections.push(paragraph(note, width)) }
  sections.append([paragraph(wording.breakdown_note(found), width), space])
  sections.append(panels.draw(found.breakdowns, found.shows_events(), margin, width - margin))
  sections.push(space)
  svg.document(wording.headline(found), width, sections)
}

table Key  | paint: Paint | label: Str {
  leader   | :leader      | "Dependable leader"
  unsure   | :unsure      | "Leader that could be luck"
  minor    | :minor       | "Lesser cause"
  leftover | :leftover    | "Leftover group"
}

fn key_of(found: Analysis, at: Size) -> Key {
  if found.ranking.bars[at].cause is none { return :leftover }
  if at >= found.ranking.leader_count { return :minor }
  if found.standings[at].lead_verdict() is :dependable { :leader } else { :unsure }
}

fn heading(found: Analysis) -> Section {
  var shapes: List<Html> = [svg.text(margin, 48, wording.headline(found), :title, :ink)]
  var y = 72
  for line in wording.scope_lines(found) {
    shapes.push(svg.text(margin, y, line, :body, :muted))
    y += note_height
  }

  var x = margin
  for key in Key.all {
    shapes.push(svg.box(x, y, 14, 14, key.paint))
    shapes.push(svg.text(x + 20, y + 12, key.label, :small, :ink))
    x += svg.text_width(key.label, :small) + 40
  }

  shapes.push(svg.line((x, y + 7), (x + 28, y + 7), :accent, 2))
  shapes.push(svg.dot((x + 14, y + 7), :accent))
  shapes.push(svg.text(x + 34, y + 12, "Running total", :small, :ink))
  Section { height: y + 28, shapes }
}

fn height_of(amount: i128, total: i128) -> Int {
  Int(amount.mul_div(plot_height, total, :half_up) else panic("an amount is a part of the total"))
}

fn plot(found: Analysis, width: Int) -> Section {
  ranking = found.ranking
  slot = (width - margin - plot_left) / ranking.bars.size
  bar_width = min(slot - 16, 160)
  labels = ranking.bars.map(bar => svg.wrap(bar.label, :strong, slot - 8))
  notes_top = baseline + 30 + line_height * (labels.map(lines => lines.size).max() else 0)

  var shapes = grid(width - margin), points = List<(Int, Int)>()
  for at, bar in ranking.bars {
    x = plot_left + slot * at + slot / 2
    height = height_of(bar.amount, ranking.total)
    var column: List<Html> = [
      svg.box(x - bar_width / 2, baseline - height, bar_width, height, key_of(found, at).paint),
    ]
    for row, words in labels[at] {
      column.push(svg.text(x, baseline + 22 + line_height * row, words, :strong, :ink, :middle))
    }

    for row, (words, paint) in notes(found, at) {
      column.push(svg.text(x, notes_top + note_height * row, words, :small, paint, :middle))
    }

    shapes.push(
      svg.titled("{bar.label}: {wording.amount(bar.amount, found.rules.measure)}", column)
    )
    points.push((x, baseline - height_of(ranking.running_total(at + 1), ranking.total)))
  }

  var note_names: List<Str> = [
    wording.measure_name(found.rules.measure),
    "Rank",
    "Leader",
    "Led in",
  ]
  if found.shows_events() { note_names.insert(1, "Events") }
  for row, name in note_names {
    shapes.push(svg.text(margin, notes_top + note_height * row, name, :small, :muted))
  }

  shapes.append(cutoff_line(found, width - margin))
  shapes.append(cumulative_line(found, points))
  Section { height: notes_top + note_height * note_names.size, shapes }
}

// Returns the lines under a bar: its amount, its events, and the verdicts on its rank and its lead.
fn notes(found: Analysis, at: Size) -> List<(Text, Paint)> {
  amount = wording.amount(found.ranking.bars[at].amount, found.rules.measure)
  var lines: List<(Text, Paint)> = [(amount, :ink)]
  standing = found.standings.get(at) else return lines
  if found.shows_events() { lines.push((standing.events.with_commas(), :ink)) }
  lines.push((wording.rank_note(standing), verdict_paint(standing.rank_verdict())))
  if at < found.ranking.leader_count {
    verdict = standing.lead_verdict()
    lines.push((wording.lead_note(verdict), verdict_paint(verdict)))
    lines.push((wording.time_in_lead(standing), verdict_paint(verdict)))
  }

  lines
}

fn verdict_paint(verdict: Verdict) -> Paint {
  if verdict is :dependable { :leader } else { :muted }
}

fn grid(right: Int) -> List<Html> {
  var shapes = List<Html>()
  for percent in 0..=100 by 20 {
    y = baseline - height_of(percent, 100)
    shapes.push(svg.line((plot_left, y), (right, y), if percent == 0 { :muted } else { :grid }))
    shapes.push(svg.text(plot_left - 10, y + 4, "{percent}%", :small, :muted, :end))
  }

  shapes
}

// The line is at the amount that the leaders must reach, which needn't be a whole number of cents.
fn cutoff_y(found: Analysis) -> Int {
  to_reach = i128(found.ranking.named_total()) * found.rules.cutoff
  baseline - height_of(to_reach, i128(found.ranking.total) * 100)
}

fn cutoff_line(found: Analysis, right: Int) -> List<Html> {
  y = cutoff_y(found)

  // Near the axis, a label below the line would touch the last bar's name.
  label_y = if y + clear_below > baseline { y - clear_above } else { y + clear_below }
  [
    svg.line((plot_left, y), (right, y), :muted, dash: 5),
    svg.text(right, label_y, wording.cutoff_label(found), :small, :muted, :end),
  ]
}

fn cumulative_line(found: Analysis, points: [(Int, Int)]) -> List<Html> {
  var shapes = List<Html>()
  for at in 1..points.size {
    shapes.push(svg.line(points[at - 1], points[at], :accent, 2))
  }

  dashed = cutoff_y(found)
  for at, (x, y) in points {
    share = wording.percent(found.ranking.running_total(at + 1), found.ranking.total)
    shapes.push(svg.dot((x, y), :accent))

    // A percentage that the dashed line would touch goes just above it.
    usual = y - 10
    label_y = if usual < dashed + clear_below { min(usual, dashed - clear_above) } else { usual }
    shapes.push(svg.text(x - 2, label_y, share, :strong, :accent, :end))
  }

  shapes
}

fn paragraph(words: Str, width: Int) -> Section {
  var shapes = List<Html>()
  for row, line in svg.wrap(words, :small, width - 2 * margin) {
    shapes.push(svg.text(margin, 12 + line_height * row, line, :small, :muted))
  }

  Section { height: 4 + line_height * shapes.size, shapes }
}
