// The findings as plain text, for a terminal or an e-mail.
import printf
import unicode
import ./analysis { Analysis }
import ./breakdown { Breakdown }
import ./wording

pub fn write(found: Analysis) -> Text uses nothing {
  notes = [wording.resampling_note(found)] + wording.large_event_notes(found)
  var sections: List<Text> = [
    "{wording.headline(found)}\n{wording.scope_lines(found).join("\n")}\n",
    cause_table(found),
    notes.map(note => "{printf.replace_control_chars(note)}\n").join(""),
    "{printf.replace_control_chars(wording.breakdown_note(found))}\n",
  ]
  for (cause, by_field) in found.breakdowns {
    sections.push(breakdown_table(cause, by_field, found.shows_events()))
  }

  sections.join("\n")
}

// A column may end early, and is blank from there on.
data Column { alignment: unicode.Align, cells: List<Text> }

fn Column.new(alignment: unicode.Align, take cells: List<Text>) -> Column {
  Column { alignment, cells }
}

// The first column has a cell in every row.
fn lay_out(columns: [Column]) -> Text {
  rows = List.filled_by(columns[0].cells.size, row => {
    columns.map(column => copy column.cells.get(row) else "")
  })

  unicode.format_table(rows, columns.map(column => column.alignment))
}

fn cause_table(found: Analysis) -> Text {
  ranking = found.ranking
  measure = found.rules.measure
  named = found.standings
  leaders = named[..ranking.leader_count]
  amounts = ranking.bars.map(bar => wording.amount(bar.amount, measure))
  running = List.filled_by(ranking.bars.size, at => {
    wording.percent(ranking.running_total(at + 1), ranking.total)
  })

  ranks = List.filled_by(named.size, at => "{at + 1}, {wording.rank_note(named[at])}")
  var columns: List<Column> = [
    Column(:left, ["Cause"] + ranking.bars.map(bar => printf.replace_control_chars(bar.label))),
    Column(:right, [wording.measure_name(measure)] + amounts),
  ]
  if found.shows_events() {
    columns.push(Column(:right, ["Events"] + named.map(cause => cause.events.with_commas())))
  }

  columns.append([
    Column(:right, ["Running"] + running),
    Column(:left, ["Rank"] + ranks),
    Column(:left, ["Leader"] + leaders.map(cause => copy wording.lead_note(cause.lead_verdict()))),
    Column(:right, ["Led in"] + leaders.map(cause => wording.time_in_lead(cause))),
  ])
  lay_out(columns)
}

fn breakdown_table(cause: Str, found: Breakdown, shows_events: Bool) -> Text {
  bars = found.all_bars()
  labels = bars.map(bar => printf.replace_control_chars(bar.label)) + ["Whole fleet"]
  rates = bars.map(bar => bar.rate) + [found.fleet]
  var columns: List<Column> = [
    Column(:left, labels.map(label => "  {label}")),
    Column(:right, rates.map(rate => wording.rate(rate))),
    Column(:right, rates.map(rate => wording.counts(rate))),
  ]
  if shows_events {
    events = bars.map(bar => bar.batches.count) + [found.fleet_events]
    columns.push(Column(:right, events.map(count => wording.event_count(count))))
  }

  columns.push(Column(:left, bars.map(bar => if bar.stands_out { "stands out" } else { "" })))
  title = printf.replace_control_chars("{cause}. {wording.finding(found, shows_events)}")
  "{title}\n{lay_out(columns)}"
}
