// Everything that the command finds out, ready to be printed or drawn.
import ./breakdown { Breakdown }
import ./coverage { Caveat }
import ./events { Events }
import ./incidents { History }
import ./large_events { LargeEvent }
import ./periods { Cut }
import ./ranking { Ranking, Rules }
import ./resampling { Standing }
import ./schedules { Schedule }
import ./sheet { Problem, Sheet }

// The files, once they've been read and cut to any period.
pub data Inputs {
  missed: Sheet,
  cut: Cut? = none,  // none if no period was named
  schedule: Schedule? = none,
}

pub data Analysis {
  rules: Rules,
  seed: Int,
  incident_count: Size,
  cut: Cut?,           // none if no period was named
  event_count: Size?,  // none if no column was named for events
  cause_count: Size,
  ranking: Ranking,
  standings: List<Standing>,       // one for each named bar
  large_events: List<LargeEvent>,  // in the order of their leaders
  schedule_caveat: Caveat?,
  field_names: List<Text>,              // empty if there's no schedule
  breakdowns: List<(Text, Breakdown)>,  // each with its leader's name
}

pub fn Analysis.shows_events(self) -> Bool { @event_count is not none }

spec fn is_fairly_ranked(found: Analysis) -> Bool {
  ranking.is_in_order(found.ranking.bars)
    and ranking.shows_the_tallest(found.ranking, found.rules.top)
    and ranking.has_fewest_leaders(found.ranking, found.rules.cutoff)
    and found.standings.size == min(found.rules.top, found.ranking.causes.size)
    and resampling.no_tie_is_firm(found.standings, found.ranking, found.rules.measure)
}

spec fn agrees_with(found: Analysis, history: History, grouped: Events) -> Bool {
  resampling.handfuls_are_too_few(
    found.standings, found.ranking, history, grouped, found.rules.measure,
  )
    and if found.rules.measure is :cost {
      ranking.height(found.ranking.bars) == history.incidents.sum(incident => incident.cents)
    }
}

// This uses no clock or other port, so the same files and seed give the same findings.
pub fn analyze(inputs: Inputs, rules: Rules, seed: Int, event_columns: [Text] = []) -> Analysis
    uses nothing {
  claim if succeeds { result.rules == rules and is_fairly_ranked(result) }
  claim if succeeds {
    incidents.is_readable(inputs.missed)
      and result.incident_count == inputs.missed.rows.size
      and result.cut == inputs.cut
  }

  claim if succeeds {
    incidents.read(inputs.missed) returns read
      and events.read(inputs.missed, event_columns) returns grouped
      and agrees_with(result, read, grouped)
  }

  // The events play no part in the amounts, the order or the leaders.
  claim if succeeds {
    incidents.read(inputs.missed) returns read and result.ranking == ranking.rank(read, rules)
  }

  history = incidents.read(inputs.missed)
  grouped = events.read(inputs.missed, event_columns)
  ranked = ranking.rank(history, rules)
  if ranked.total == 0 {
    fail Problem { message: "every cost is zero; try --by count" }
  }

  matched = inputs.schedule?.fields.map(field => field.match_incidents(inputs.missed)) else []
  breakdowns = ranked.leaders().filter_map(leader => {
    cause = leader.cause else panic("the leftover group never leads")
    (copy leader.label, try breakdown.choose(history, grouped, cause, matched))
  })

  large: List<LargeEvent> = if event_columns.is_empty() {
    []
  } else {
    ranked.leaders()
      .filter_map(leader => large_events.find(leader, history, grouped, rules.measure))
  }

  Analysis {
    rules,
    seed,
    incident_count: history.incidents.size,
    cut: inputs.cut,
    event_count: if event_columns.is_empty() { none } else { grouped.count() },
    cause_count: ranked.causes.size,
    standings: resampling.standings(history, grouped, ranked, rules, seed),
    large_events: large,
    ranking: ranked,
    schedule_caveat: inputs.schedule?.caveat,
    field_names: matched.map(field => copy field.name),
    breakdowns,
  }
}
