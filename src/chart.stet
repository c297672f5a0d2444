// Draws the Pareto chart. The bars and the cumulative line share one scale, the share of the total.
import markup
import ./analysis { Analysis }
import ./panels { Panel }
import ./ranking { Bar }
import ./resampling { Standing, Verdict }
import ./svg { Paint, Section }
import ./wording

const margin = 32
const narrowest_page = 1080
const narrowest_slot = 104  // room for the notes under one bar
const plot_left = 96
const plot_top = 28
const plot_height = 320
const baseline = plot_top + plot_height
const line_height = 16
const note_height = 20
const clear_above = 6   // Text is clear of a line if it's written this far above it,
const clear_below = 16  // or this far below.
const space = Section { height: 12, shapes: [] }

pub fn draw(found: Analysis) -> Text uses nothing {
  smaller =
    found.breakdowns.map(((cause, by_field)) => Panel(cause, by_field, found.shows_events()))
  for_bars = plot_left + narrowest_slot * found.ranking.bars.size + margin
  for_panels = margin + panels.room_needed(smaller) + margin
  width = max(narrowest_page, max(for_bars, for_panels))
  var sections: List<Section> = [
    heading(found),
    plot(found, width),
    paragraph(wording.resampling_note(found), width),
  ]
  for note in wording.large_event_notes(found) { sections.push(paragraph(note, width)) }
  sections.append([paragraph(wording.breakdown_note(found), width), space])
  sections.append(panels.draw(smaller, margin, width - margin))
  sections.push(space)
  svg.document(wording.headline(found), width, sections)
}

table Key  | paint: Paint | label: Str {
  leader   | :leader      | "Dependable leader"
  unsure   | :unsure      | "Leader that could be luck"
  minor    | :minor       | "Lesser cause"
  leftover | :leftover    | "Leftover group"
}

fn key_of(found: Analysis, at: Size) -> Key {
  if found.ranking.bars[at].cause is none { return :leftover }
  if at >= found.ranking.leader_count { return :minor }
  if found.standings[at].lead_verdict() is :dependable { :leader } else { :unsure }
}

fn heading(found: Analysis) -> Section {
  var shapes: List<Html> = [svg.text(margin, 48, wording.headline(found), :title, :ink)]
  var y = 72
  for line in wording.scope_lines(found) {
    shapes.push(svg.text(margin, y, line, :body, :muted))
    y += note_height
  }

  var x = margin
  for key in Key.all {
    shapes.push(svg.box(x, y, 14, 14, key.paint))
    shapes.push(svg.text(x + 20, y + 12, key.label, :small, :ink))
    x += svg.text_width(key.label, :small) + 40
  }

  shapes.push(svg.line((x, y + 7), (x + 28, y + 7), :accent, 2))
  shapes.push(svg.dot((x + 14, y + 7), :accent))
  shapes.push(svg.text(x + 34, y + 12, "Running total", :small, :ink))
  Section { height: y + 28, shapes }
}

fn height_of(amount: i128, total: i128) -> Int {
  Int(amount.mul_div(plot_height, total, :half_up) else panic("an amount is a part of the total"))
}

// Each bar has a slot of the same width. Its label is under it, and its notes are under that.
data Layout { slot: Int, labels: List<List<Text>>, notes_top: Int }

fn Layout.new(bars: [Bar], right: Int) -> Layout {
  slot = (right - plot_left) / bars.size
  labels = bars.map(bar => svg.wrap(bar.label, :strong, slot - 8))
  notes_top = baseline + 30 + line_height * (labels.map(lines => lines.size).max() else 0)
  Layout { slot, labels, notes_top }
}

fn Layout.center_of(self, at: Size) -> Int { plot_left + @slot * at + @slot / 2 }

fn Layout.note_y(self, row: Size) -> Int { @notes_top + note_height * row }

fn plot(found: Analysis, width: Int) -> Section {
  right = width - margin
  layout = Layout(found.ranking.bars, right)
  rows = note_rows(found)
  var shapes = grid(right)
  for at in 0..found.ranking.bars.size { shapes.push(draw_bar(found, at, rows, layout)) }
  for at, row in rows {
    shapes.push(svg.text(margin, layout.note_y(at), row.name, :small, :muted))
  }

  shapes.append(cutoff_line(found, right))
  shapes.append(cumulative_line(found, layout))
  Section { height: layout.note_y(rows.size), shapes }
}

// Draws a bar with its label and its notes.
fn draw_bar(found: Analysis, at: Size, rows: [NoteRow], layout: Layout) -> Html {
  bar = found.ranking.bars[at]
  x = layout.center_of(at)
  width = min(layout.slot - 16, 160)
  height = height_of(bar.amount, found.ranking.total)
  var shapes: List<Html> = [
    svg.box(x - width / 2, baseline - height, width, height, key_of(found, at).paint),
  ]
  for line, words in layout.labels[at] {
    shapes.push(svg.text(x, baseline + 22 + line_height * line, words, :strong, :ink, :middle))
  }

  for position, row in rows {
    note = row.notes.get(at) else continue
    shapes.push(svg.text(x, layout.note_y(position), note.words, :small, note.paint, :middle))
  }

  svg.titled("{bar.label}: {wording.amount(bar.amount, found.rules.measure)}", shapes)
}

data Note { words: Text, paint: Paint = :ink }

// The notes are in the order of the bars, and stop at the last bar that has one.
data NoteRow { name: Text, notes: List<Note> }

fn note_rows(found: Analysis) -> List<NoteRow> {
  measure = found.rules.measure
  named = found.standings
  leaders = named[..found.ranking.leader_count]
  amounts = found.ranking.bars.map(bar => Note { words: wording.amount(bar.amount, measure) })
  var rows: List<NoteRow> = [NoteRow { name: wording.measure_name(measure), notes: amounts }]
  if found.shows_events() {
    rows.push(NoteRow { name: "Events", notes: named.map(events_note) })
  }

  rows + [
    NoteRow { name: "Rank", notes: named.map(rank_note) },
    NoteRow { name: "Leader", notes: leaders.map(lead_note) },
    NoteRow { name: "Led in", notes: leaders.map(time_in_lead_note) },
  ]
}

fn events_note(standing: Standing) -> Note { Note { words: standing.events.with_commas() } }

fn rank_note(standing: Standing) -> Note {
  Note { words: wording.rank_note(standing), paint: verdict_paint(standing.rank_verdict()) }
}

fn lead_note(standing: Standing) -> Note {
  verdict = standing.lead_verdict()
  Note { words: wording.lead_note(verdict), paint: verdict_paint(verdict) }
}

fn time_in_lead_note(standing: Standing) -> Note {
  Note { words: wording.time_in_lead(standing), paint: verdict_paint(standing.lead_verdict()) }
}

fn verdict_paint(verdict: Verdict) -> Paint {
  if verdict is :dependable { :leader } else { :muted }
}

fn grid(right: Int) -> List<Html> {
  var shapes = List<Html>()
  for percent in 0..=100 by 20 {
    y = baseline - height_of(percent, 100)
    shapes.push(svg.line((plot_left, y), (right, y), if percent == 0 { :muted } else { :grid }))
    shapes.push(svg.text(plot_left - 10, y + 4, "{percent}%", :small, :muted, :end))
  }

  shapes
}

// The line is at the amount that the leaders must reach, which needn't be a whole number of cents.
fn cutoff_y(found: Analysis) -> Int {
  to_reach = i128(found.ranking.named_total()) * found.rules.cutoff
  baseline - height_of(to_reach, i128(found.ranking.total) * 100)
}

fn cutoff_line(found: Analysis, right: Int) -> List<Html> {
  y = cutoff_y(found)

  // Near the axis, a label below the line would touch the last bar's name.
  label_y = if y + clear_below > baseline { y - clear_above } else { y + clear_below }
  [
    svg.line((plot_left, y), (right, y), :muted, dash: 5),
    svg.text(right, label_y, wording.cutoff_label(found), :small, :muted, :end),
  ]
}

fn cumulative_line(found: Analysis, layout: Layout) -> List<Html> {
  ranking = found.ranking
  points = List.filled_by(ranking.bars.size, at => {
    (layout.center_of(at), baseline - height_of(ranking.running_total(at + 1), ranking.total))
  })

  var shapes = List<Html>()
  for at in 1..points.size {
    shapes.push(svg.line(points[at - 1], points[at], :accent, 2))
  }

  dashed = cutoff_y(found)
  for at, (x, y) in points {
    share = wording.percent(ranking.running_total(at + 1), ranking.total)
    shapes.push(svg.dot((x, y), :accent))

    // A percentage that the dashed line would touch goes just above it.
    usual = y - 10
    label_y = if usual < dashed + clear_below { min(usual, dashed - clear_above) } else { usual }
    shapes.push(svg.text(x - 2, label_y, share, :strong, :accent, :end))
  }

  shapes
}

fn paragraph(words: Str, width: Int) -> Section {
  var shapes = List<Html>()
  for row, line in svg.wrap(words, :small, width - 2 * margin) {
    shapes.push(svg.text(margin, 12 + line_height * row, line, :small, :muted))
  }

  Section { height: 4 + line_height * shapes.size, shapes }
}
