// What happens to a visitor, from when they arrive until they leave.
import error
import ./events { Act, Outcome }
import ./greeting { Candidate, Offer, Visitor }
import ./rotation
import ./state { Language, State, Visit, max_visitors_at_once }

pub fn find_visit(state: State, id: Str) -> Visit {
  state.visits.get(id) else fail error.not_found("there's no such visit")
}

// The visits that haven't ended, by id, in the order that they began.
pub fn open_visits(state: State) -> List<(Text, Visit)> {
  state.visits.all_by(it => it.in_showroom).to_list()
}

// Who should greet each waiting visitor, by the visit's id. It leaves out those who have to wait.
pub fn offers(state: State) -> Map<Text, Offer> {
  var ids = List<Text>(), visitors = List<Visitor>(), serving = List<Text>()
  for (id, visit) in open_visits(state) {
    match visit.stage {
      :waiting(passed_by) => {
        ids.push(id)
        visitors.push(Visitor { language: visit.language, passed_by })
      }
      :serving(name) => serving.push(name)
      :ended(_) => panic("the index has only open visits")
    }
  }

  line =
    rotation.line(state).map(((name, person)) => Candidate { name, languages: person.languages })
  var by_visit = Map<Text, Offer>()
  for index, offer in greeting.offers(line, serving, visitors) {
    if offer is some(made) { by_visit[ids[index]] = made }
  }

  by_visit
}

pub data Arrival { customer: Text, language: Language, is_returning: Bool }

pub fn log_arrival(edit state: State, act: Act, id: Str, arrival: Arrival) {
  if open_visits(state).size >= max_visitors_at_once {
    fail error.conflict("{max_visitors_at_once} visits haven't ended", code: "showroom_full")
  }

  Arrival { customer, language, is_returning } = arrival
  state.visits.insert(id, Visit { customer, language, is_returning, arrived_at: act.at })
  state.record_for_visit(act, id, :arrived(language, is_returning))
}

// The caller names the salesperson, since the offer may have moved on since they saw it.
fn offer_to(state: State, id: Str, name: Str) -> Offer {
  if find_visit(state, id).stage is not :waiting(_) {
    fail error.conflict("the visitor isn't waiting", code: "not_waiting")
  }

  if offers(state).get(id) is some(offer) and offer.salesperson == name { return offer }
  fail error.conflict("the visitor isn't offered to that salesperson", code: "not_their_turn")
}

pub fn claim_visitor(edit state: State, act: Act, id: Str, name: Str) {
  claim if succeeds { offers(old state).get(id)?.salesperson == name }

  // Nobody who was skipped loses anything, and nor does someone who serves a returning customer.
  claim state.salespeople.differs_only_at(old state.salespeople, name)
  claim if (old state).visits.row(id)?.is_returning == true {
    identical(state.salespeople, old state.salespeople)
  }

  visit = find_visit(state, id)
  offer = offer_to(state, id, name)
  cost = rotation.charge_turn(edit state, name, id, visit.is_returning)
  state.visits.put(id, Visit { ..visit, stage: :serving(name) })
  state.record_for_visit(act, id, :claimed(offer, cost))
}

pub fn end_visit(edit state: State, act: Act, id: Str, outcome: Outcome) {
  visit = find_visit(state, id)
  match (visit.stage, outcome) {
    (:ended(_), _) => fail error.conflict("the visit has already ended", code: "ended")
    (:waiting(_), :helped) =>
      fail error.conflict("nobody is serving the visitor", code: "not_served")
    (:serving(_), :left) => fail error.conflict("the visitor was served", code: "served")
    (:waiting(_), :left) | (:serving(_), :helped) => {}
  }

  state.visits.put(id, Visit { ..visit, stage: :ended(outcome) })
  state.record_for_visit(act, id, :ended(outcome))
}
