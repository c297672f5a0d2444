// Extra and invisible spacing in names.
import server/scenarios { run_command, write_file }
import ../main { blank_refusal, refusal, report_on, september, with_tool, year }

test "extra spacing doesn't split the top cause" with scenarios {
  list = "route,cost,causes\n"
    + "A,30,Snow\n".repeat(45)
    + "A,30,Late start\n".repeat(30)
    + "A,30,Late  start\n".repeat(30)
  with_tool(() => {
    expect report_on(list).lines()[4].starts_with("Late start  $1,800.00 ")
  })
}

test "a name is shown as first spelled, with its spacing tidied" with scenarios {
  list = """
    route,cost,causes
    Old  Town,30.00,Late  start
    Old Town,30.00,late start;Late\u{a0}start
    North,90.00,Snow
    North,30.00,Late\tstart
    Old\u{a0}Town,30.00,Late start\u{200b}
    """
  expected = """
    1 of 2 causes accounts for 57% of the cost of missed pickups
    5 missed pickups cost $210.00. One with several causes is shared equally among them.

    Cause          Cost  Running  Rank                Leader           Led in
    Late start  $120.00      57%  1, too few to tell  too few to tell
    Snow         $90.00     100%  2, too few to tell

    The incidents were resampled 1,000 times (seed 1). A firm rank or a dependable leader held in at least 95% of the resamples.

    Each leader is shown by the field that concentrates it most, out of: route. Rates are misses per 1,000 pickups.

    Late start. By route: none stands out beyond luck
      Old Town     6.00    3 of 500
      North        1.00  1 of 1,000
      Whole fleet  2.67  4 of 1,500

    """
  schedule = "route,pickups\nOld Town,400\nNorth,1000\nOld   Town,100"
  with_tool(() => { expect report_on(list, schedule, "--cutoff 50") == expected })
}

table Space        | typed: Str {
  plain            | " "
  tab              | "\t"
  line_feed        | "\n"
  windows_line_end | "\r\n"
  no_break         | "\u{a0}"
  narrow           | "\u{202f}"
  ideographic      | "\u{3000}"
}

table Unseen          | typed: Str {
  nothing             | ""
  zero_width          | "\u{200b}"
  word_joiner         | "\u{2060}"
  zero_width_no_break | "\u{feff}"
}

type Gap = List<(Space, Unseen)> where 1 <= it.size <= 3
type Gaps = List<Gap> where 1 <= it.size <= 7

// Takes the gaps in turn. Each _ becomes a whole gap, and each ~ just a part that has no width.
fn spaced(template: Str, gaps: Gaps) -> Text {
  var text = "", used = 0
  for c in template.chars {
    gap = gaps[used % gaps.size]
    match c {
      '_' => text.add(gap.map(((space, unseen)) => "{space.typed}{unseen.typed}").join(""))
      '~' => text.add(gap[0].1.typed)
      else => text.push_char(c)
    }

    if c is '_' | '~' { used += 1 }
  }

  text
}

// Every kind of name is here, and so are blank ones. The picture doesn't give any line's number.
fn spaced_chart(gaps: Gaps) -> Text {
  var list = `"work_or~der","~route_","truck_no",cost,causes,"_"` + "\n"
  for job in 0..6 {
    list.add("\"~Job_{job}_\",\"Old_To~wn\",\"T_1\",30,\"La~te_start;_;late_start~\",\n".repeat(2))
    list.add("\"~_\",\"_North\",\"T_2\",20,\"Lift_arm_;_Ot~her\",\n\"_\",~,,,~,\n")
  }

  schedule = """
    route,"_truck_no",pick~ups
    "Old_Town~","T_1",20
    "~old_town","T_1~",30
    Nor~th,"T_2",9000
    """
  write_file("p.csv", spaced(schedule, gaps))
  names = ["--field", "route", "--field", "truck_no", "--event", "work_order~"]
  options = names.map(name => "'{spaced(name, gaps)}'").join(" ")
  run_command("- -p p.csv {options}", input: spaced(list, gaps)).stdout
}

test "no spacing in a cause, group, heading or event changes the chart" (gaps: Gaps)
    with scenarios {
  with_tool(() => {
    plain = spaced_chart([[(:plain, :nothing)]])
    expect plain.contains("came in 12 events") and plain.contains("By route: Old Town stands out")
    expect spaced_chart(gaps) == plain
  })
}

test "spacing alone is a blank, and doesn't hide a total" with scenarios {
  unseen = each("\u{200b}", "\u{200b} \u{2060}")
  heading = "route,truck,cost,causes"
  with_tool(() => {
    expect run_command("-", input: "{heading}\n{unseen},T1,1,A")
      == refusal(1, "-, line 2: the route is blank")
    expect run_command("-", input: "{heading}\nR,T1,1,{unseen};")
      == refusal(1, "-, line 2: no cause is given; write Other if it's unknown")
    for (row, refused) in [
      ("{unseen},T1,9", refusal(1, "p.csv, line 3: the route is blank")),
      ("R,{unseen},9", blank_refusal("p.csv", 3, "truck")),
      (
        "To\u{200b}tal,T1,5",
        refusal(1, "p.csv, line 3: this row is the total of the others; remove it"),
      ),
    ] {
      write_file("p.csv", "route,truck,pickups\nR,T1,5\n{row}")
      expect run_command("- -p p.csv", input: "{heading}\nR,T1,1,A") == refused
    }
  })
}

test "spacing inside a number or a date isn't guessed at" with scenarios {
  gap = each(" ", "\u{a0}", "\u{200b}")
  row = each("2026-09-02,R,12{gap}50,A", "2026-09-{gap}02,R,1,A")
  with_tool(() => {
    expect run_command("- {september}", input: year + row).stderr.starts_with("pareto: -, line 8: ")
  })
}
