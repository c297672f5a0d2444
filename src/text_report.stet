// The findings as plain text, for a terminal or an e-mail.
import printf
import unicode
import ./analysis { Analysis }
import ./wording

pub fn write(found: Analysis) -> Text {
  "{wording.headline(found)}\n{wording.scope(found)}\n\n{cause_table(found)}"
}

fn cause_table(found: Analysis) -> Text {
  ranking = found.ranking
  measure: Text = if found.rules.measure is :cost { "Cost" } else { "Missed" }
  var rows: List<List<Text>> = [["Cause", measure, "Running"]]
  for at, bar in ranking.bars {
    rows.push([
      printf.replace_control_chars(bar.label),
      wording.amount(bar.amount, found.rules.measure),
      wording.percent(ranking.running_total(at + 1), ranking.total),
    ])
  }

  unicode.format_table(rows, [:left, :right, :right])
}
