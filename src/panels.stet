// Draws the smaller charts, one for each leading cause. Their bars lie flat to leave room for
// names.
import markup
import ./breakdown { Bar, Breakdown }
import ./rates { Rate }
import ./svg { Paint, Section }
import ./wording

const narrowest_panel = 484
const gap = 48
const label_width = 108
const longest_bar = 190
const counts_left = label_width + longest_bar + 62
const title_height = 20
const line_height = 14
const row_height = 22

// Returns the width that lets the panels stand two to a row.
pub fn room_needed(breakdowns: [(Text, Breakdown)], shows_events: Bool) -> Int {
  width = width_of_each(breakdowns, shows_events)
  if breakdowns.size >= 2 { width + gap + width } else { width }
}

// The events are at the right edge, so the panels widen until every row has room for them.
fn width_of_each(breakdowns: [(Text, Breakdown)], shows_events: Bool) -> Int {
  if not shows_events { return narrowest_panel }
  var width = narrowest_panel
  for (_, found) in breakdowns {
    for bar in found.all_bars() {
      words = "{counts_of(bar)}  {wording.event_count(bar.batches.count)}"
      width = max(width, counts_left + svg.text_width(words, :small))
    }
  }

  width
}

fn counts_of(bar: Bar) -> Text { "({wording.counts(bar.rate)})" }

// Returns a section for each row of panels that fits between `left` and `right`.
pub fn draw(
  breakdowns: [(Text, Breakdown)],
  shows_events: Bool,
  left: Int,
  right: Int,
) -> List<Section> {
  panel_width = width_of_each(breakdowns, shows_events)
  per_row = (right - left + gap) / (panel_width + gap)
  breakdowns.chunks(per_row).map(row => {
    var shapes = List<Html>(), height = 0
    for column, (cause, found) in row {
      panel =
        draw_panel(cause, found, shows_events, left + column * (panel_width + gap), panel_width)
      shapes.append(panel.shapes)
      height = max(height, panel.height)
    }

    Section { height, shapes }
  })
}

fn draw_panel(
  cause: Str,
  found: Breakdown,
  shows_events: Bool,
  left: Int,
  panel_width: Int,
) -> Section {
  var shapes: List<Html> = [svg.line((left, 8), (left + panel_width, 8), :grid)]
  var y = 12
  for line in svg.wrap(cause, :heading, panel_width) {
    y += title_height
    shapes.push(svg.text(left, y, line, :heading, :ink))
  }

  finding_paint: Paint = if found.hot_spot_count > 0 { :accent } else { :muted }
  for line in svg.wrap(wording.finding(found, shows_events), :body, panel_width) {
    y += title_height
    shapes.push(svg.text(left, y, line, :body, finding_paint))
  }

  bars_top = y + 14
  var bottom = bars_top
  bars = found.all_bars()
  highest = bars.map(bar => bar.rate.per_thousand()).max() else panic("a field has groups")
  events_right: Int? = if shows_events { left + panel_width } else { none }
  for row, bar in bars {
    paint: Paint = if row == found.bars.size {
      :leftover
    } else if bar.is_hot_spot {
      :accent
    } else {
      :minor
    }

    drawn = draw_bar(bar, length_of(bar.rate, highest), paint, left, bottom, events_right)
    shapes.append(drawn.shapes)
    bottom += drawn.height
  }

  x = left + label_width + length_of(found.fleet, highest)
  shapes.push(svg.line((x, bars_top - 4), (x, bottom), :ink, dash: 3))
  shapes.push(
    svg.text(x, bottom + 13, "fleet {wording.rate(found.fleet)}", :small, :muted, :middle)
  )
  if shows_events {
    bottom += line_height
    shapes.push(
      svg.text(x, bottom + 13, wording.event_count(found.fleet_events), :small, :muted, :middle)
    )
  }

  Section { height: bottom + 30, shapes }
}

fn length_of(rate: Rate, highest: F64) -> Int {
  (rate.per_thousand() / highest * F64(longest_bar)).round().to_int()
    else panic("a leader has misses, so the highest rate isn't zero")
}

fn draw_bar(
  bar: Bar,
  length: Int,
  paint: Paint,
  left: Int,
  top: Int,
  events_right: Int?,
) -> Section {
  start = left + label_width
  y = top + 12
  font: svg.Font = if bar.is_hot_spot { :strong } else { :small }
  label = svg.wrap(bar.label, font, label_width - 8)
  var shapes = List<Html>()
  for row, line in label {
    shapes.push(svg.text(start - 8, y + row * line_height, line, font, :ink, :end))
  }

  shapes.append([
    svg.box(start, top, length, 16, paint),
    svg.text(start + longest_bar + 56, y, wording.rate(bar.rate), font, :ink, :end),
    svg.text(left + counts_left, y, counts_of(bar), :small, :muted),
  ])
  if events_right is some(right) {
    shapes.push(svg.text(right, y, wording.event_count(bar.batches.count), :small, :muted, :end))
  }

  Section {
    height: row_height + (label.size - 1) * line_height,
    shapes: [svg.titled("{bar.label}: {wording.counts(bar.rate)} pickups", shapes)],
  }
}
