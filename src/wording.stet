// The numbers and sentences that the chart and the text report share.
import ./analysis { Analysis }
import ./breakdown { Breakdown }
import ./coverage { Caveat, Overhang }
import ./periods { Cut }
import ./ranking { Measure, parts_per_incident }
import ./rates { Rate }
import ./resampling { Standing, Verdict, resamples }
import ./shares { Amount }

type TwoPlaces = Decimal(2)

pub table measure_name(measure: Measure) -> Str {
  :cost  => "Cost"
  :count => "Missed"
}

// A count has decimals only where incidents are shared.
pub fn amount(units: Amount, measure: Measure) -> Text {
  number = TwoPlaces.units(ranking.hundredths(units, measure)).text()
  match measure {
    :cost => "${number.with_commas()}"
    :count => number.without_trailing_zeros().with_commas()
  }
}

// This rounds down, so that what falls short of a threshold is never shown as reaching it.
pub fn percent(part: Amount, whole: Amount) -> Text { "{i128(part) * 100 / whole}%" }

pub fn headline(found: Analysis) -> Text {
  leaders = found.ranking.leader_count
  if leaders == 0 { return "No named cause leads" }

  covered = found.ranking.running_total(leaders)
  is_short = i128(covered) * 100 < i128(found.ranking.named_total()) * found.rules.cutoff
  share = "{if is_short { "only " } else { "" }}{percent(covered, found.ranking.total)}"
  verb = if leaders == 1 { "accounts" } else { "account" }
  whole = match found.rules.measure {
    :cost => "the cost of missed pickups"
    :count => "missed pickups"
  }

  "{leaders} of {found.cause_count.with_noun("cause")} {verb} for {share} of {whole}"
}

// Returns the lines that go under the headline.
pub fn scope_lines(found: Analysis) -> List<Text> {
  if found.cut is some(cut) { [scope(found), period_line(cut)] } else { [scope(found)] }
}

fn scope(found: Analysis) -> Text {
  missed = found.incident_count.with_noun("missed pickup")
  bill = match found.rules.measure {
    :cost => " cost {amount(found.ranking.total, :cost)}"
    :count => ""
  }

  other = found.ranking.logged_as_other()
  other_note = if other == 0 {
    ""
  } else {
    " The cutoff leaves out {amount(other, found.rules.measure)} logged as Other."
  }

  "{missed}{bill}. One with several causes is shared equally among them.{other_note}"
}

fn period_line(cut: Cut) -> Text {
  days = match cut.period {
    :between(first, last) => "From {first} to {last}"
    :from(first) => "From {first}"
    :up_to(last) => "Up to {last}"
  }

  "{days} ({cut.left_out.with_commas()} left out)."
}

pub fn cutoff_label(found: Analysis) -> Text {
  cutoff = found.rules.cutoff
  if found.ranking.logged_as_other() == 0 {
    "{cutoff}% cutoff"
  } else {
    "{cutoff}% of named causes"
  }
}

pub fn rank_note(standing: Standing) -> Text {
  match standing.rank_verdict() {
    :dependable => "firm"
    :could_be_luck => "could be {standing.best_rank} to {standing.worst_rank}"
    :too_few => "too few to tell"
  }
}

pub table lead_note(verdict: Verdict) -> Str {
  :dependable    => "dependable"
  :could_be_luck => "could be luck"
  :too_few       => "too few to tell"
}

// How often the cause was among the leaders. That means nothing if it has too few events.
pub fn time_in_lead(standing: Standing) -> Text {
  if standing.lead_verdict() is :too_few { "" } else { percent(standing.times_leading, resamples) }
}

pub fn resampling_note(found: Analysis) -> Text {
  drawn = if found.event_count is some(count) {
    "The missed pickups came in {event_count(count)}. Whole events"
  } else {
    "The incidents"
  }

  "{drawn} were resampled {resamples.with_commas()} times (seed {found.seed}). "
    + "A firm rank or a dependable leader held in at least 95% of the resamples."
}

// Returns a line for each leader that's mostly one event.
pub fn large_event_notes(found: Analysis) -> List<Text> {
  found.large_events.map(large => {
    part = amount(large.amount, found.rules.measure)
    whole = amount(large.leader.amount, found.rules.measure)
    "{large.leader.label}: {part} of {whole} is one event, starting on line {large.first_line}."
  })
}

// Misses per 1,000 pickups, to three significant digits.
pub fn rate(value: Rate) -> Text {
  per_thousand = value.per_thousand()
  if value.missed == 0 { return "0" }
  var decimals = 0
  while per_thousand * F64(10).powi(decimals) < 99.95 { decimals += 1 }
  per_thousand.to_fixed(decimals).with_commas()
}

pub fn counts(value: Rate) -> Text {
  "{value.missed.with_commas()} of {value.pickups.with_commas()}"
}

pub fn event_count(count: Size) -> Text { count.with_noun("event") }

pub fn finding(found: Breakdown, shows_events: Bool) -> Text {
  verdict = match found.standout_count {
    0 => "none stands out beyond luck"
    1 => {
      standout = found.bars.first_where(bar => bar.stands_out)
        else panic("groups that stand out get bars first")
      "{standout.label} stands out"
    }
    else => "{found.standout_count.with_commas()} stand out"
  }

  "By {found.field}: {verdict}{mark_caveat(found.unmarked_no_better_count, shows_events)}"
}

// It takes many pickups to rule out luck, so a large group can stand out without being the worst.
// With events, a larger group can go unmarked too, if its misses came in a few batches.
fn mark_caveat(count: Size, shows_events: Bool) -> Text {
  if count == 0 { return "" }
  verb = if count == 1 { "has" } else { "have" }
  unmarked = if shows_events {
    count.with_noun("other")
  } else {
    "{count.with_commas()} with fewer pickups"
  }

  ", but {unmarked} {verb} a rate at least as high"
}

pub fn breakdown_note(found: Analysis) -> Text {
  if found.field_names.is_empty() {
    "There are no breakdowns, since a rate per pickup needs the schedule. Name it with --pickups."
  } else if found.ranking.leader_count == 0 {
    "There are no breakdowns, since no named cause leads."
  } else if found.breakdowns.is_empty() {
    "There are no breakdowns, since no field has two groups to compare."
  } else {
    "Each leader is shown by the field that concentrates it most, out of: "
      + "{found.field_names.join(", ")}. Rates are misses per 1,000 pickups."
      + if found.schedule_caveat is some(caveat) { " {schedule_caveat(caveat)}" } else { "" }
  }
}

fn schedule_caveat(caveat: Caveat) -> Text {
  match caveat {
    :undated => "The schedule has no dates, so it's taken to cover just this period."
    :overhang(Overhang { first, last, outside, pickups }) =>
      "{percent(outside, pickups)} of the scheduled pickups fall outside {first} to {last}, "
        + "the first and last days with a miss. "
        + "If the list doesn't cover them, the rates are too low: use --from and --to."
  }
}

expect rate(Rate { missed: 1, pickups: 3 }) == "333"
expect rate(Rate { missed: 7, pickups: 1000 }) == "7.00"
expect rate(Rate { missed: 1, pickups: 3_000_000 }) == "0.000333"
expect amount(123_456_705, :cost) == "$1,234,567.05"
expect amount(parts_per_incident * 1200, :count) == "1,200"
expect amount(parts_per_incident / 3, :count) == "0.33"
expect amount(parts_per_incident * 3 / 40, :count) == "0.08"
expect percent(7999, 10_000) == "79%"
expect percent(Int.max_value(), Int.max_value()) == "100%"
