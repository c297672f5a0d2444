// Everything that the command finds out, ready to be printed or drawn.
import ./incidents
import ./ranking { Ranking, Rules }
import ./sheet { Problem, Sheet }

pub data Analysis { rules: Rules, incident_count: Size, cause_count: Size, ranking: Ranking }

pub fn analyze(missed: Sheet, rules: Rules) -> Analysis {
  history = incidents.read(missed)
  ranked = ranking.rank(history, rules)
  if ranked.total == 0 {
    fail Problem { message: "every cost is zero; try --by count" }
  }

  Analysis {
    rules,
    incident_count: history.incidents.size,
    cause_count: history.causes.count(cause => not ranking.is_leftover(cause)),
    ranking: ranked,
  }
}
