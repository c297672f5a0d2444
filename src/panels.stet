// Draws the smaller charts, one for each leading cause. Their bars lie flat to leave room for
// names.
import markup
import ./breakdown { Bar, Breakdown }
import ./rates { Rate }
import ./svg { Paint, Section }
import ./wording

const panel_width = 484
const gap = 48
const label_width = 108
const longest_bar = 190
const title_height = 20
const line_height = 14
const row_height = 22

// Returns a section for each row of panels that fits between `left` and `right`.
pub fn draw(
  breakdowns: [(Text, Breakdown)],
  shows_events: Bool,
  left: Int,
  right: Int,
) -> List<Section> {
  per_row = (right - left + gap) / (panel_width + gap)
  breakdowns.chunks(per_row).map(row => {
    var shapes = List<Html>(), height = 0
    for column, (cause, found) in row {
      panel = draw_panel(cause, found, shows_events, left + column * (panel_width + gap))
      shapes.append(panel.shapes)
      height = max(height, panel.height)
    }

    Section { height, shapes }
  })
}

fn draw_panel(cause: Str, found: Breakdown, shows_events: Bool, left: Int) -> Section {
  var shapes: List<Html> = [svg.line((left, 8), (left + panel_width, 8), :grid)]
  var y = 12
  for line in svg.wrap(cause, :heading, panel_width) {
    y += title_height
    shapes.push(svg.text(left, y, line, :heading, :ink))
  }

  finding_paint: Paint = if found.hot_spot_count > 0 { :accent } else { :muted }
  for line in svg.wrap(wording.finding(found, shows_events), :body, panel_width) {
    y += title_height
    shapes.push(svg.text(left, y, line, :body, finding_paint))
  }

  bars_top = y + 14
  var bottom = bars_top
  bars = found.all_bars()
  highest = bars.map(bar => bar.rate.per_thousand()).max() else panic("a field has groups")
  for row, bar in bars {
    paint: Paint = if row == found.bars.size {
      :leftover
    } else if bar.is_hot_spot {
      :accent
    } else {
      :minor
    }

    drawn = draw_bar(bar, length_of(bar.rate, highest), paint, left, bottom)
    shapes.append(drawn.shapes)
    bottom += drawn.height
  }

  x = left + label_width + length_of(found.fleet, highest)
  shapes.push(svg.line((x, bars_top - 4), (x, bottom), :ink, dash: 3))
  shapes.push(
    svg.text(x, bottom + 13, "fleet {wording.rate(found.fleet)}", :small, :muted, :middle)
  )
  Section { height: bottom + 30, shapes }
}

fn length_of(rate: Rate, highest: F64) -> Int {
  (rate.per_thousand() / highest * F64(longest_bar)).round().to_int()
    else panic("a leader has misses, so the highest rate isn't zero")
}

fn draw_bar(bar: Bar, length: Int, paint: Paint, left: Int, top: Int) -> Section {
  start = left + label_width
  y = top + 12
  font: svg.Font = if bar.is_hot_spot { :strong } else { :small }
  label = svg.wrap(bar.label, font, label_width - 8)
  var shapes = List<Html>()
  for row, line in label {
    shapes.push(svg.text(start - 8, y + row * line_height, line, font, :ink, :end))
  }

  shapes.append([
    svg.box(start, top, length, 16, paint),
    svg.text(start + longest_bar + 56, y, wording.rate(bar.rate), font, :ink, :end),
    svg.text(start + longest_bar + 62, y, "({wording.counts(bar.rate)})", :small, :muted),
  ])
  Section {
    height: row_height + (label.size - 1) * line_height,
    shapes: [svg.titled("{bar.label}: {wording.counts(bar.rate)} pickups", shapes)],
  }
}
