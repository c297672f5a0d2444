import ./chart
import ./sheet
import ./text_report

const list = "date,route,cost,causes\n2027-01-08,R1,\"$1,000.01\",A;B\n2027-01-09,R2,0,Other\n"
const schedule = "route,weekday,pickups\nR1,Friday,10\nR2,Saturday,1\n"

fn write_both_reports(missed_bytes: [u8], schedule_bytes: [u8], rules: Rules) {
  missed = sheet.parse(missed_bytes)
  found = analyze(missed, fields.read_schedule(sheet.parse(schedule_bytes), missed, []), rules, 1)
  expect chart.draw(found).ends_with("</svg>\n")
  expect text_report.write(found).ends_with("\n")
}

// Changes one byte, or cuts the text off there.
fn damaged(text: Str, position: u8, new_byte: u8?) -> List<u8> {
  var bytes = copy text.bytes
  at = Int(position) % bytes.size
  if new_byte is some(byte) { bytes[at] = byte } else { bytes.truncate(at) }
  bytes
}

test "a damaged file is charted or refused, and never crashes" (position: u8, new_byte: u8?) {
  write_both_reports(damaged(list, position, new_byte), schedule, Rules {}) catch Problem(_) {}
  write_both_reports(list, damaged(schedule, position, new_byte), Rules {}) catch Problem(_) {}
}

test "any options work" (rules: Rules) { write_both_reports(list, schedule, rules) }

test "the largest bill and schedule don't overflow" {
  write_both_reports(
    "route,cost,causes\nR1,92233720368547758.06,A\nR2,0.01,A;B",
    "route,pickups\nR1,9223372036854775806\nR2,1",
    Rules { cutoff: 100 },
  )
}
