// Everything that the command finds out, ready to be printed or drawn.
import ./incidents
import ./ranking { Ranking, Rules }
import ./resampling { Standing }
import ./sheet { Problem, Sheet }

pub data Analysis {
  rules: Rules,
  seed: Int,
  incident_count: Size,
  cause_count: Size,
  ranking: Ranking,
  standings: List<Standing>,  // one for each named bar
}

pub fn analyze(missed: Sheet, rules: Rules, seed: Int) -> Analysis {
  history = incidents.read(missed)
  ranked = ranking.rank(history, rules)
  if ranked.total == 0 {
    fail Problem { message: "every cost is zero; try --by count" }
  }

  Analysis {
    rules,
    seed,
    incident_count: history.incidents.size,
    cause_count: history.causes.count(cause => not ranking.is_leftover(cause)),
    standings: resampling.standings(history, ranked, rules, seed),
    ranking: ranked,
  }
}
