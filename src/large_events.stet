// Finds the leaders that owe most of their amount to one event.
import ./events { Events }
import ./incidents { History }
import ./ranking { Bar, Measure }
import ./shares { Amount }

// `amount` is the part of the leader's bar that came from the event.
pub data LargeEvent { leader: Bar, amount: Amount, first_line: Size }

// Returns none unless one event gave the leader more than half of its amount.
pub fn find(leader: Bar, history: History, grouped: Events, measure: Measure) -> LargeEvent? {
  claim if result is some(found) { found.leader == leader and found.amount * 2 > leader.amount }

  cause = leader.cause else panic("the leftover group never leads")
  var amounts = List.filled(grouped.count(), Amount(0))
  for at, incident in history.incidents {
    position = incident.causes.find(cause) else continue
    parts = shares.split(ranking.amount_of(incident, measure), incident.causes.size)
    amounts[grouped.event_of[at]] += parts[position]
  }

  event = try amounts.find_where(amount => amount > leader.amount / 2)
  LargeEvent { leader, amount: amounts[event], first_line: grouped.first_lines[event] }
}
