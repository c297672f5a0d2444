#!/usr/bin/env python3
# Runs the built program on a large made-up fleet with planted faults, and checks that it finds
# them, that the cents add up, and that the picture is well-formed and repeatable.
import csv, datetime, os, random, re, subprocess, sys
import xml.etree.ElementTree as xml

MISSES = int(sys.argv[1]) if len(sys.argv) > 1 else 100_000
rng = random.Random(1)

# Route R0 is twenty times the size of the rest, but misses no more often than they do.
shifts = [
    (f"R{route}", f"T{rng.randrange(40)}", datetime.date(2026, 1, 5) + datetime.timedelta(day),
     20_000 if route == 0 else 1000)
    for route in range(200) for day in range(84)
]
with open("pickups.csv", "w") as file:
    file.write("route,truck,date,pickups\n")
    file.writelines(f"{route},{truck},{date},{size}\n" for route, truck, date, size in shifts)

# Each cause has a share of the misses, and a test for the shifts where it's three times as likely.
faults = [
    ("Blocked", 0.35, lambda route, truck, date: route == "R7"),
    ("Breakdown", 0.25, lambda route, truck, date: truck == "T3"),
    ("Late", 0.18, lambda route, truck, date: date.weekday() == 4),
    ("Not out", 0.12, lambda route, truck, date: False),
    ("Other", 0.10, lambda route, truck, date: False),
]
bill = 0
with open("missed.csv", "w") as file:
    file.write("route,truck,date,cost,causes\n")
    for cause, share, is_faulty in faults:
        weights = [shift[3] * (3 if is_faulty(*shift[:3]) else 1) for shift in shifts]
        for route, truck, date, _ in rng.choices(shifts, weights, k=int(MISSES * share)):
            cents = rng.randrange(10_000)
            bill += cents
            extra = f";Rare {rng.randrange(500)};Dog" if rng.random() < 0.05 else ""
            file.write(f"{route},{truck},{date},{cents // 100}.{cents % 100:02},{cause}{extra}\n")

# At this cutoff, the cause that has no fault leads too.
command = [os.environ["PROGRAM"], "missed.csv", "--pickups", "pickups.csv", "--cutoff", "90"]
picture = subprocess.check_output(command)
by_event = subprocess.check_output(command + ["--event", "date", "--event", "route"])

# The second run gets one core, where the system allows that, and has to draw the same chart.
if hasattr(os, "sched_setaffinity"):
    os.sched_setaffinity(0, {min(os.sched_getaffinity(0))})
assert picture == subprocess.check_output(command), "two runs drew different charts"

for chart in [picture, by_event]:
    texts = [node.text for node in xml.fromstring(chart).findall(".//{*}text")]
    amounts = [int(re.sub(r"\D", "", text)) for text in texts if text and text.startswith("$")]
    assert len(amounts) == 9 and sum(amounts) == bill, (amounts, bill)

    findings = [text for text in texts if text and text.startswith("By ")]
    assert findings[:3] == [
        "By route: R7 stands out", "By truck: T3 stands out", "By weekday: Friday stands out",
    ], findings
    assert len(findings) == 4 and findings[3].endswith("none stands out beyond luck"), findings

with open("missed.csv") as file:
    events = len({(row["date"], row["route"]) for row in csv.DictReader(file)})
assert f"came in {events:,} events".encode() in by_event

# February's chart is the one that files cut by hand give, but for the period's own line.
def cut_by_hand(name):
    with open(name) as whole, open(f"february-{name}", "w") as part:
        heading, *rows = whole
        kept = [row for row in rows if ",2026-02-" in row]
        part.writelines([heading] + kept)
    return len(rows) - len(kept)

def words_of(arguments):
    chart = subprocess.check_output([os.environ["PROGRAM"], *arguments])
    return [node.text for node in xml.fromstring(chart).findall(".//{*}text")]

cut_by_hand("pickups.csv")
left_out = cut_by_hand("missed.csv")
period = ["--from", "2026-02-01", "--to", "2026-02-28"]
february = words_of(["missed.csv", "-p", "pickups.csv", *period])
assert february.pop(2) == f"From 2026-02-01 to 2026-02-28 ({left_out:,} left out)."
assert february == words_of(["february-missed.csv", "-p", "february-pickups.csv"])
