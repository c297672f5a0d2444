import ./ranking { Rules }
import ./sheet

// Each row is a job, which is its event, a cost and causes. Returns the amount and the first line
// of the event that's most of cause A.
fn large_event_in(rows: Str, measure: Measure = :cost) -> (Amount, Size)? {
  missed = sheet.parse("route,cost,causes\n{rows}")
  history = incidents.read(missed)
  bar = try ranking.rank(history, Rules { measure }).bars.first_where(bar => bar.label == "A")
  found = try find(bar, history, events.read(missed, ["route"]), measure)
  (found.amount, found.first_line)
}

test "half isn't enough, and a cent more is" {
  expect large_event_in("J1,1,A\nJ2,2,A\nJ1,1,A") is none
  expect large_event_in("J1,1,A\nJ2,2.01,A\nJ1,1,A") == (201, 3)
}

test "the line is that of the event's first row, whatever cause it lists" {
  expect large_event_in("J1,1,A\n\nJ2,1,B\nJ1,1,B\nJ2,5,A") == (500, 4)
}

test "by count, the event with the most misses matters, and not the costliest" {
  expect large_event_in("J1,90,A\nJ2,0,A\nJ2,0,A;B", :count)
    == (ranking.parts_per_incident * 3 / 2, 3)
}

expect large_event_in("J1,92233720368547758.07,A") == (Int.max_value(), 2)

type Job = Int where 0 <= it <= 2
type Cents = Int where 0 <= it <= 5  // With these, an odd cent often decides.
type Place = Int where 0 <= it <= 3

test "matches cents that are dealt out like cards" (rows: List<(Job, Cents, Place)>) {
  var lines = "J0,0,B\n", dealt = [0; 3], jobs: List<Job> = [0]
  for (job, cents, place) in rows {
    lines.add("J{job},0.0{cents},{["A;B;C", "B;A;C", "B;C;A", "B;C"][place]}\n")
    jobs.push(job)
    for cent in 0..cents {
      if cent % 3 == place { dealt[job] += 1 }
    }
  }

  found = large_event_in(lines)
  if dealt.find_where(cents => cents * 2 > dealt.sum()) is some(job) {
    expect found is some((amount, line)) and amount == dealt[job] and jobs.find(job) == line - 2
  } else {
    expect found is none
  }
}
