// What happens to a visitor, from when they arrive until they leave.
import error
import ./events { Act }
import ./greeting { Candidate, Offer, Visitor }
import ./rotation
import ./state { Language, State, Visit, max_visitors_at_once }

pub fn find_visit(state: State, id: Str) -> Visit {
  state.visits.get(id) else fail error.not_found("there's no such visit")
}

// The visits that haven't ended, by id, in the order that they began.
pub fn open_visits(state: State) -> List<(Text, Visit)> {
  state.visits.all_by(it => it.in_showroom).to_list()
}

// Who should greet each waiting visitor, by the visit's id. It leaves out those who have to wait.
pub fn offers(state: State) -> Map<Text, Offer> {
  var ids = List<Text>(), visitors = List<Visitor>()
  for (id, visit) in open_visits(state) {
    match visit.stage {
      :waiting(passed_by) => {
        ids.push(id)
        visitors.push(Visitor { language: visit.language, passed_by })
      }
    }
  }

  line =
    rotation.line(state).map(((name, person)) => Candidate { name, languages: person.languages })
  var by_visit = Map<Text, Offer>()
  for index, offer in greeting.offers(line, [], visitors) {
    if offer is some(made) { by_visit[ids[index]] = made }
  }

  by_visit
}

pub data Arrival { customer: Text, language: Language, is_returning: Bool }

pub fn log_arrival(edit state: State, act: Act, id: Str, arrival: Arrival) {
  if open_visits(state).size >= max_visitors_at_once {
    fail error.conflict("{max_visitors_at_once} visits haven't ended", code: "showroom_full")
  }

  Arrival { customer, language, is_returning } = arrival
  state.visits.insert(id, Visit { customer, language, is_returning, arrived_at: act.at })
  state.record_for_visit(act, id, :arrived(language, is_returning))
}
