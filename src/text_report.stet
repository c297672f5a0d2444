// The findings as plain text, for a terminal or an e-mail.
import printf
import unicode
import ./analysis { Analysis }
import ./breakdown { Breakdown }
import ./wording

pub fn write(found: Analysis) -> Text uses nothing {
  notes = [wording.resampling_note(found)] + wording.large_event_notes(found)
  var sections: List<Text> = [
    "{wording.headline(found)}\n{wording.scope_lines(found).join("\n")}\n",
    cause_table(found),
    notes.map(note => "{printf.replace_control_chars(note)}\n").join(""),
    "{printf.replace_control_chars(wording.breakdown_note(found))}\n",
  ]
  for (cause, by_field) in found.breakdowns {
    sections.push(breakdown_table(cause, by_field, found.shows_events()))
  }

  sections.join("\n")
}

fn cause_table(found: Analysis) -> Text {
  ranking = found.ranking
  measure = wording.measure_name(found.rules.measure)
  var rows: List<List<Text>> = [["Cause", measure, "Events", "Running", "Rank", "Leader", "Led in"]]
  for at, bar in ranking.bars {
    standing = found.standings.get(at)
    is_leader = at < ranking.leader_count
    rows.push([
      printf.replace_control_chars(bar.label),
      wording.amount(bar.amount, found.rules.measure),
      if standing is some(named) { named.events.with_commas() } else { "" },
      wording.percent(ranking.running_total(at + 1), ranking.total),
      if standing is some(named) { "{at + 1}, {wording.rank_note(named)}" } else { "" },
      if is_leader { wording.lead_note(found.standings[at].lead_verdict()) } else { "" },
      if is_leader { wording.time_in_lead(found.standings[at]) } else { "" },
    ])
  }

  var alignments: List<unicode.Align> = [:left, :right, :right, :right, :left, :left, :right]
  if not found.shows_events() { remove_column(edit rows, edit alignments, 2) }
  unicode.format_table(rows, alignments)
}

fn remove_column(edit rows: List<List<Text>>, edit alignments: List<unicode.Align>, column: Size) {
  for edit row in rows { _ = row.remove(column) }
  _ = alignments.remove(column)
}

fn breakdown_table(cause: Str, found: Breakdown, shows_events: Bool) -> Text {
  var rows: List<List<Text>> = found.all_bars().map(bar => [
    "  {printf.replace_control_chars(bar.label)}",
    wording.rate(bar.rate),
    wording.counts(bar.rate),
    wording.event_count(bar.batches.count),
    if bar.is_hot_spot { "stands out" } else { "" },
  ])
  rows.push([
    "  Whole fleet",
    wording.rate(found.fleet),
    wording.counts(found.fleet),
    wording.event_count(found.fleet_events),
    "",
  ])
  var alignments: List<unicode.Align> = [:left, :right, :right, :right, :left]
  if not shows_events { remove_column(edit rows, edit alignments, 3) }
  title = printf.replace_control_chars("{cause}. {wording.finding(found, shows_events)}")
  "{title}\n{unicode.format_table(rows, alignments)}"
}
