// Draws the smaller charts, one for each leading cause. Their bars lie flat to leave room for
// names.
import markup
import ./breakdown { Bar, Breakdown }
import ./rates { Rate }
import ./svg { Paint, Section }
import ./wording

const narrowest_panel = 484
const gap = 48
const label_width = 108
const longest_bar = 190
const counts_left = label_width + longest_bar + 62
const title_height = 20
const line_height = 14
const row_height = 22

// What one smaller chart shows.
pub type Panel {
  cause: Text,
  finding: Text,
  finding_paint: Paint,
  rows: List<Row>,
  fleet: Rate,
  fleet_caption: List<Text>,  // the lines under the fleet's dashed line
}

data Row { bar: Bar, paint: Paint, events: Text? = none }

pub fn Panel.new(cause: Str, found: Breakdown, shows_events: Bool) -> Panel {
  var rows = found.all_bars().map(bar => Row { bar, paint: paint_of(bar) })
  var fleet_caption: List<Text> = ["fleet {wording.rate(found.fleet)}"]
  if shows_events {
    for edit row in rows { row.events = wording.event_count(row.bar.batches.count) }
    fleet_caption.push(wording.event_count(found.fleet_events))
  }

  Panel {
    cause,
    finding: wording.finding(found, shows_events),
    finding_paint: if found.standout_count > 0 { :accent } else { :muted },
    rows,
    fleet: found.fleet,
    fleet_caption,
  }
}

fn paint_of(bar: Bar) -> Paint {
  if bar.group is none { :leftover } else if bar.stands_out { :accent } else { :minor }
}

// Returns the width that lets the panels stand two to a row.
pub fn room_needed(panels: [Panel]) -> Int {
  width = width_of_each(panels)
  if panels.size >= 2 { width + gap + width } else { width }
}

// The events are at the right edge, so the panels widen until every row has room for them.
fn width_of_each(panels: [Panel]) -> Int {
  var width = narrowest_panel
  for panel in panels {
    for row in panel.rows {
      events = row.events else continue
      width = max(width, counts_left + svg.text_width("{counts_of(row.bar)}  {events}", :small))
    }
  }

  width
}

fn counts_of(bar: Bar) -> Text { "({wording.counts(bar.rate)})" }

// Returns a section for each row of panels that fits between `left` and `right`.
pub fn draw(panels: [Panel], left: Int, right: Int) -> List<Section> {
  width = width_of_each(panels)
  per_row = (right - left + gap) / (width + gap)
  panels.chunks(per_row).map(side_by_side => {
    var shapes = List<Html>(), height = 0
    for column, panel in side_by_side {
      drawn = draw_panel(panel, left + column * (width + gap), width)
      shapes.append(drawn.shapes)
      height = max(height, drawn.height)
    }

    Section { height, shapes }
  })
}

fn draw_panel(panel: Panel, left: Int, width: Int) -> Section {
  var shapes: List<Html> = [svg.line((left, 8), (left + width, 8), :grid)]
  var y = 12
  for line in svg.wrap(panel.cause, :heading, width) {
    y += title_height
    shapes.push(svg.text(left, y, line, :heading, :ink))
  }

  for line in svg.wrap(panel.finding, :body, width) {
    y += title_height
    shapes.push(svg.text(left, y, line, :body, panel.finding_paint))
  }

  bars_top = y + 14
  var bottom = bars_top
  highest =
    panel.rows.map(row => row.bar.rate.per_thousand()).max() else panic("a field has groups")
  for row in panel.rows {
    drawn = draw_row(row, length_of(row.bar.rate, highest), left, left + width, bottom)
    shapes.append(drawn.shapes)
    bottom += drawn.height
  }

  x = left + label_width + length_of(panel.fleet, highest)
  shapes.push(svg.line((x, bars_top - 4), (x, bottom), :ink, dash: 3))
  for line in panel.fleet_caption {
    shapes.push(svg.text(x, bottom + 13, line, :small, :muted, :middle))
    bottom += line_height
  }

  Section { height: bottom + 16, shapes }
}

fn length_of(rate: Rate, highest: F64) -> Int {
  (rate.per_thousand() / highest * F64(longest_bar)).round().to_int()
    else panic("a leader has misses, so the highest rate isn't zero")
}

fn draw_row(row: Row, length: Int, left: Int, right: Int, top: Int) -> Section {
  bar = row.bar
  start = left + label_width
  y = top + 12
  font: svg.Font = if bar.stands_out { :strong } else { :small }
  label = svg.wrap(bar.label, font, label_width - 8)
  var shapes = List<Html>()
  for at, line in label {
    shapes.push(svg.text(start - 8, y + at * line_height, line, font, :ink, :end))
  }

  shapes.append([
    svg.box(start, top, length, 16, row.paint),
    svg.text(start + longest_bar + 56, y, wording.rate(bar.rate), font, :ink, :end),
    svg.text(left + counts_left, y, counts_of(bar), :small, :muted),
  ])
  if row.events is some(events) {
    shapes.push(svg.text(right, y, events, :small, :muted, :end))
  }

  Section {
    height: row_height + (label.size - 1) * line_height,
    shapes: [svg.titled("{bar.label}: {wording.counts(bar.rate)} pickups", shapes)],
  }
}
