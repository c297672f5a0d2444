import ./fields { fields_of }
import ./sheet { Problem }

test "a bad number of pickups is refused" {
  count = each("", "-1", "1.5", "many", "9223372036854775807", "9223372036854775808")
  expect fields_of("route,pickups\nR1,1\nR2,{count}", "route\nR1") fails Problem { line: 3, .. }
}

expect fields_of("route,stops\nR1,1", "route\nR1") fails Problem { line: none, .. }
