// Totals the causes, ranks them as bars, and finds the few that lead.
import ./incidents { History, Incident }
import ./names
import ./shares { Amount }

pub type Measure = cost | count
pub type BarCount = Int where it >= 1
pub type Percent = Int where 1 <= it <= 100

// Counts are kept in parts of an incident. This many divide evenly among up to 16 causes.
pub const parts_per_incident = 720_720

pub const leftover_label = "Other"
const leftover_key = names.key(leftover_label)

// `cause` is a position in the history's causes, or none for the leftover group. The amount is in
// cents or in parts of an incident.
pub data Bar { cause: Size?, label: Text, amount: Amount }

pub data Ranking {
  bars: List<Bar>,
  causes: List<Bar>,  // every named cause by rank, including those that have no bar of their own
  total: Amount,
  leader_count: Size,  // the leaders are the first bars
}

pub data Rules { measure: Measure = :cost, top: BarCount = 8, cutoff: Percent = 80 }

pub fn rank(history: History, rules: Rules) -> Ranking {
  claim result.total == history.incidents.sum(incident => amount_of(incident, rules.measure))
  claim if rules.measure is :cost { result.total == history.incidents.sum(each => each.cents) }
  claim height(result.bars) == result.total
  claim is_in_order(result.bars)
  claim result.leader_count <= result.bars.size
  claim every at in 0..result.leader_count { result.bars[at].cause is not none }
  claim has_fewest_leaders(result, rules.cutoff)
  claim shows_the_tallest(result, rules.top)

  // Every cause but Other is ranked, under its own name.
  claim every id, label in history.causes {
    is_leftover(label) != result.causes.any(bar => bar.cause == id and bar.label == label)
  }

  all = bar_for_each_cause(history, rules.measure)
  causes = tallest_first(all.filter(bar => bar.cause is not none))
  unnamed = all.filter(bar => bar.cause is none)
  prove height(causes) + height(unnamed) == height(all)
  bars = arrange(causes, unnamed, rules.top)
  total = bars.sum(bar => bar.amount)
  named_count = bars.find_where(bar => bar.cause is none) else bars.size
  named = bars[..named_count].map(bar => i128(bar.amount))
  leader_count = count_leaders(named, causes.sum(bar => bar.amount), rules.cutoff)
  Ranking { bars, causes, total, leader_count }
}

pub fn amount_of(incident: Incident, measure: Measure) -> Amount {
  match measure {
    :cost => incident.cents
    :count => parts_per_incident
  }
}

// Returns an amount as it's shown, in hundredths of a dollar or of an incident.
pub fn hundredths(amount: Amount, measure: Measure) -> Int {
  claim if measure is :cost { result == amount }
  claim if measure is :count {
    (result * parts_per_incident - amount * 100).abs() * 2 <= parts_per_incident
  }

  match measure {
    :cost => amount
    :count => amount.mul_div(100, parts_per_incident, :half_up) else never
  }
}

// Incidents that were logged as Other belong to the leftover group from the start.
pub fn is_leftover(cause: Str) -> Bool { names.key(cause) == leftover_key }

fn bar_for_each_cause(history: History, measure: Measure) -> List<Bar> {
  claim height(result) == history.incidents.sum(each => amount_of(each, measure))
  claim result.size == history.causes.size
  claim every id, bar in result { is_bar_for(bar, id, history.causes[id]) }

  var bars = List<Bar>()
  for id, label in history.causes {
    bars.push(Bar { cause: if is_leftover(label) { none } else { id }, label, amount: 0 })
  }

  for incident in history.incidents {
    charge(edit bars, incident.causes, amount_of(incident, measure))
  }

  bars
}

spec fn is_bar_for(bar: Bar, id: Int, label: Str) -> Bool {
  bar.label == label
    and if is_leftover(label) {
      bar.cause is none
    } else {
      bar.cause is some(cause) and cause == id
    }
}

fn charge(edit bars: List<Bar>, causes: incidents.CauseIds, amount: Amount) {
  claim height(bars) == height(old bars) + amount
  claim bars.size == old bars.size
  claim every at, bar in bars {
    bar.cause == (old bars)[at].cause and bar.label == (old bars)[at].label
  }

  for at, share in shares.split(amount, causes.size) { bars[causes[at]].amount += share }
}

pub spec fn height(bars: [Bar]) -> Int { bars.sum(bar => bar.amount) }

// Only the last bar can be the leftover group, and the named ones never get taller.
pub spec fn is_in_order(bars: [Bar]) -> Bool {
  every at in 1..bars.size {
    bars[at - 1].cause is not none
      and (bars[at].cause is none or bars[at - 1].amount >= bars[at].amount)
  }
}

// The leaders reach the cutoff, and wouldn't without the last of them. They only fall short if no
// other named bar has anything to add. The cutoff is a share of the named causes, with or without
// bars, so what's logged as Other plays no part.
pub spec fn has_fewest_leaders(ranked: Ranking, cutoff: Int) -> Bool {
  count = ranked.leader_count
  named_total = height(ranked.causes)
  count <= ranked.bars.size
    and (every at in 0..count {
      ranked.bars[at].amount > 0 and not reaches(height(ranked.bars[..at]), named_total, cutoff)
    })
    and (reaches(height(ranked.bars[..count]), named_total, cutoff)
      or every at in count..ranked.bars.size {
        ranked.bars[at].cause is none or ranked.bars[at].amount == 0
      })
}

// The named bars are the `top` tallest causes, so none in the leftover group is taller than a bar.
pub spec fn shows_the_tallest(ranked: Ranking, top: Int) -> Bool {
  shown = min(top, ranked.causes.size)
  is_in_order(ranked.causes)
    and (every bar in ranked.causes { bar.cause is not none })
    and shown <= ranked.bars.size
    and (every at in 0..shown { ranked.bars[at] == ranked.causes[at] })
    and every at in shown..ranked.bars.size { ranked.bars[at].cause is none }
}

// Causes that tie are in order of name.
fn tallest_first(causes: [Bar]) -> List<Bar> {
  claim is_permutation(result, causes)
  claim every at in 1..result.size { result[at - 1].amount >= result[at].amount }

  causes.sorted_by(bar => names.key(bar.label)).sorted_by(bar => -bar.amount)
}

// Keeps the first `top` causes, and adds up the rest in a last bar.
fn arrange(causes: [Bar], unnamed: [Bar], top: BarCount) -> List<Bar> {
  proved require is_in_order(causes), every bar in causes { bar.cause is not none }
  claim height(result) == height(causes) + height(unnamed)
  claim is_in_order(result)
  claim min(top, causes.size) <= result.size
  claim every at in 0..min(top, causes.size) { result[at] == causes[at] }
  claim every at in min(top, causes.size)..result.size { result[at].cause is none }

  var bars = copy causes
  rest = bars.split_off(min(top, bars.size)) + unnamed
  if not rest.is_empty() {
    bars.push(Bar { cause: none, label: leftover_label, amount: rest.sum(bar => bar.amount) })
  }

  bars
}

pub spec fn reaches(part: Int, total: Int, cutoff: Int) -> Bool { part * 100 >= total * cutoff }

// Returns how many of the amounts, which are tallest first, it takes to reach the cutoff. If they
// can't reach it, they all lead, apart from those that are zero.
pub fn count_leaders(amounts: [i128], total: i128, cutoff: Percent) -> Size {
  claim result <= amounts.size
  claim result == amounts.size
    or amounts[result] <= 0
    or reaches(amounts[..result].sum(), total, cutoff)
  claim every at in 0..result {
    amounts[at] > 0 and not reaches(amounts[..at].sum(), total, cutoff)
  }

  var running: i128 = 0
  for at, amount in amounts {
    if amount <= 0 or running * 100 >= total * cutoff { return at }
    running += amount
  }

  amounts.size
}

pub fn Ranking.leaders(self) -> [Bar] { @bars[..@leader_count] }

// The cutoff is a share of this, which includes the causes that have no bar of their own.
pub fn Ranking.named_total(self) -> Amount { @causes.sum(bar => bar.amount) }

pub fn Ranking.logged_as_other(self) -> Amount { @total - @named_total() }

// Returns the first and last ranks, from 1, of the causes that show the same amount as the one at
// `at`. Some of them may have no bar of their own.
pub fn Ranking.tied_ranks(self, at: Size, measure: Measure) -> (Size, Size) {
  require at < @causes.size
  claim every other, cause in @causes {
    if hundredths(cause.amount, measure) == hundredths(@causes[at].amount, measure) {
      result.0 <= other + 1 <= result.1
    }
  }

  // The range is no wider than the tie.
  claim 1 <= result.0 <= result.1 <= @causes.size
  claim every rank in [result.0, result.1] {
    hundredths(@causes[rank - 1].amount, measure) == hundredths(@causes[at].amount, measure)
  }

  amounts = @causes.map(cause => hundredths(cause.amount, measure))
  first = amounts.find(amounts[at]) else panic("a cause ties with itself")
  last =
    amounts.find_last_where(amount => amount == amounts[at]) else panic("a cause ties with itself")
  (first + 1, last + 1)
}

// Returns the sum of the first `count` bars, which is the height of the cumulative line.
pub fn Ranking.running_total(self, count: Size) -> Amount { @bars[..count].sum(bar => bar.amount) }
