// The rules that keep a change from costing someone a visitor who should be theirs.
import server/saved_state { Tx }
import ../fair_offers
import ../floor
import ../state { State }

pub fn enforce(before: State, after: State, edit tx: Tx) {
  kept_asking = tx.keeps_rule(
    "whoever stops serving is asked about their customers",
    ask_again_once_free(before, after, tx.now),
  )
  proved require kept_asking

  kept_offers = tx.keeps_rule(
    "no salesperson hands over to someone with an offer",
    hand_over_fairly(before, after, tx.user_id, tx.now),
  )
  proved require kept_offers
}

// Whoever stops serving a visit is left with no pass on a waiting customer of their own.
inline fn ask_again_once_free(before: State, after: State, now: Moment) -> Bool {
  after.visits.all_changes(before.visits, (_, was, is_now) => {
    some(:serving(name, _)) = was?.stage else return true
    (is_now?.stage is some(:serving(server, _)) and server == name)
      or not has_passed_own_customer(after, name, now)
  })
}

fn has_passed_own_customer(state: State, name: Str, now: Moment) -> Bool {
  claim result == any id: Text {
    state.visits.row(id) is some(visit)
      and fair_offers.has_passed(name, visit)
      and state.customers.row(visit.customer) is some(customer)
      and customer.claims.is_held_by(name, now)
  }

  floor.open_visits(state).any(((_, visit)) => {
    visit.stage is :waiting(passed_by)
      and passed_by.has(name)
      and state.customers.get(visit.customer) is some(customer)
      and now < customer.claims.lapse_of(name, now)
  })
}

// A change that a salesperson makes moves no visitor from a colleague to someone who has an offer.
inline fn hand_over_fairly(before: State, after: State, account: Str, now: Moment) -> Bool {
  after.visits.all_changes(before.visits, (_, was, is_now) => {
    some(:serving(giver, _)) = was?.stage else return true
    some(:serving(receiver, _)) = is_now?.stage else return true
    (_, caller) = before.staff.find(it => it.account, account) else return true
    giver == receiver
      or caller.job != :salesperson
      or floor.offers(before, now).all((_, offer) => offer.salesperson != receiver)
  })
}
