import time { Date }

fn read_text(schedule: Str, period: Period?) -> Schedule {
  read(sheet.parse(schedule), sheet.parse("date\n2026-09-07"), period, [])
}

fn september() -> Period? { Period.of(Date.read("2026-09-01"), Date.read("2026-09-30")) }

test "a schedule is cut only if it has dates" {
  expect read_text(" Date ,pickups\n2026-09-07,5\n2026-10-05,7", september())
    == Schedule { ..read_text("date,pickups\n2026-09-07,5", none), caveat: none }
  undated = "weekday,pickups\nMonday,5"
  expect read_text(undated, september())
    == Schedule { ..read_text(undated, none), caveat: :undated }
}

test "pickups that are left out needn't be few enough to add up" {
  outside = "2026-08-03,{Int.max_value()}\n".repeat(3)
  expect read_text("date,pickups\n{outside}2026-09-07,5", september())
    == read_text("date,pickups\n2026-09-07,5", none)
}
