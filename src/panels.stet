// Draws the smaller charts, one for each leading cause. Their bars lie flat to leave room for
// names.
import markup
import ./breakdown { Bar, Breakdown }
import ./rates { Rate }
import ./svg { Paint, Section }
import ./wording

const panel_width = 484
const gap = 48
const label_width = 108
const longest_bar = 190
const finding_top = 52
const line_height = 18
const row_height = 22

// Returns a section for each row of panels that fits between `left` and `right`.
pub fn draw(breakdowns: [(Text, Breakdown)], left: Int, right: Int) -> List<Section> {
  per_row = (right - left + gap) / (panel_width + gap)
  breakdowns.chunks(per_row).map(row => {
    var shapes = List<Html>(), height = 0
    for column, (cause, found) in row {
      panel = draw_panel(cause, found, left + column * (panel_width + gap))
      shapes.append(panel.shapes)
      height = max(height, panel.height)
    }

    Section { height, shapes }
  })
}

fn draw_panel(cause: Str, found: Breakdown, left: Int) -> Section {
  right = left + panel_width
  var shapes: List<Html> = [
    svg.line((left, 8), (right, 8), :grid),
    svg.text(left, 32, svg.fit(cause, :heading, panel_width), :heading, :ink),
  ]
  finding = svg.wrap(wording.finding(found), :body, panel_width, 3)
  finding_paint: Paint = if found.hot_spot_count > 0 { :accent } else { :muted }
  for row, line in finding {
    shapes.push(svg.text(left, finding_top + row * line_height, line, :body, finding_paint))
  }

  bars_top = finding_top + finding.size * line_height - 4
  bars = found.all_bars()
  highest = bars.map(bar => bar.rate.per_thousand()).max() else panic("a field has groups")
  for row, bar in bars {
    paint: Paint = if row == found.bars.size {
      :leftover
    } else if bar.is_hot_spot {
      :accent
    } else {
      :minor
    }

    shapes.push(
      draw_bar(bar, length_of(bar.rate, highest), paint, left, bars_top + row * row_height)
    )
  }

  bottom = bars_top + bars.size * row_height
  x = left + label_width + length_of(found.fleet, highest)
  shapes.push(svg.line((x, bars_top - 4), (x, bottom), :ink, dash: 3))
  shapes.push(
    svg.text(x, bottom + 13, "fleet {wording.rate(found.fleet)}", :small, :muted, :middle)
  )
  Section { height: bottom + 30, shapes }
}

fn length_of(rate: Rate, highest: F64) -> Int {
  (rate.per_thousand() / highest * F64(longest_bar)).round().to_int()
    else panic("a leader has misses, so the highest rate isn't zero")
}

fn draw_bar(bar: Bar, length: Int, paint: Paint, left: Int, top: Int) -> Html {
  start = left + label_width
  y = top + 12
  font: svg.Font = if bar.is_hot_spot { :strong } else { :small }
  svg.titled("{bar.label}: {wording.counts(bar.rate)} pickups", [
    svg.text(start - 8, y, svg.fit(bar.label, font, label_width - 8), font, :ink, :end),
    svg.box(start, top, length, 16, paint),
    svg.text(start + longest_bar + 56, y, wording.rate(bar.rate), font, :ink, :end),
    svg.text(start + longest_bar + 62, y, "({wording.counts(bar.rate)})", :small, :muted),
  ])
}
