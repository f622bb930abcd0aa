// Who is on the showroom floor, and who is offered each visitor. This reads the stored rows, and
// leaves every decision to greeting.stet.
import ./fair_offers
import ./greeting { Candidate, Offer, Visitor }
import ./rotation
import ./state { State, Visit, open_key }

// The visits that haven't ended, by id, in the order that they began.
pub fn open_visits(state: State) -> List<(Text, Visit)> {
  claim every (id, visit) in result {
    state.visits.row(id) == visit and visit.stage is not :ended(_)
  }

  claim every id: Text {
    if state.visits.row(id) is some(visit) and visit.stage is not :ended(_) {
      any (each, _) in result { each == id }
    }
  }

  claim every j in 0..result.size {
    every i in 0..j { result[i].0 < result[j].0 }
  }

  state.visits.all_with_key(it => it.in_showroom, open_key).to_list()
}

// Who should greet each waiting visitor, by the visit's id. It leaves out those who have to wait.
pub fn offers(state: State, now: Moment) -> Map<Text, Offer> {
  claim fair_offers.are_possible(state, result)
  claim fair_offers.follow_claims(state, now, result)
  claim fair_offers.go_to_free_people(state, result)
  claim fair_offers.follow_the_line(state, result)
  claim fair_offers.put_own_customers_first(state, now, result)

  line = candidates(state)
  Floor { ids, visitors, serving } = look_around(state, now)
  made = greeting.offers(line, serving, visitors)
  offered = by_visit(ids, made)

  // These carry what `greeting.offers` says of its lists over to the stored rows.
  prove every i, id in ids {
    every name: Text {
      if greeting.is_taken(name, serving, made, i) {
        fair_offers.is_taken(state, name, offered, id)
      }
    }
  }

  prove every i, id in ids {
    every candidate in line {
      if state.visits.row(id) is some(visit) and fair_offers.suits(state, candidate.name, visit) {
        greeting.suits(candidate, line, visitors[i])
      }
    }
  }

  prove every i, id in ids {
    every place, candidate in line {
      if fair_offers.is_passed_over(state, candidate.name, offered.get(id)) {
        made[i]?.basis != :relationship and place < (made[i]?.skipped.size else line.size)
      }
    }
  }

  offered
}

// `offer` is the one that `offers` gives for the visit.
pub fn may_take_back_pass(state: State, name: Str, id: Str, offer: Offer?, now: Moment) -> Bool {
  claim result == fair_offers.may_take_back_pass(state, name, id, offer, now)

  visit = state.visits.get(id) else return false
  :waiting(passed_by) = visit.stage else return false
  (line, visitor) = (candidates(state), visitor_of(state, visit, passed_by, now))
  greeting.may_take_back_pass(name, state.is_serving(name), line, visitor, offer)
}

fn candidates(state: State) -> List<Candidate> {
  claim is_the_line(state, result)

  rotation.line(state).map(((name, person)) => Candidate { name, languages: person.languages })
}

spec fn is_the_line(state: State, line: [Candidate]) -> Bool {
  (every candidate in line {
    state.salespeople.row(candidate.name) is some(person)
      and person.is_on_duty
      and person.languages == candidate.languages
  })
    and (every name: Text {
      if fair_offers.is_on_duty(state, name) {
        any candidate in line { candidate.name == name }
      }
    })
    and every j in 0..line.size {
      every i in 0..j { not fair_offers.is_ahead(state, line[j].name, line[i].name) }
    }
}

// Those who are waiting, with the ids of their visits, and the salespeople who are with someone.
data Floor { ids: List<Text>, visitors: List<Visitor>, serving: List<Text> }

fn look_around(state: State, now: Moment) -> Floor {
  claim result.ids.size == result.visitors.size
  claim every i, id in result.ids { is_the_visitor(state, now, id, result.visitors[i]) }
  claim every id: Text {
    if state.visits.row(id)?.stage is some(:waiting(_)) { result.ids.has(id) }
  }

  claim every j in 0..result.ids.size {
    every i in 0..j { result.ids[i] < result.ids[j] }
  }

  claim every name: Text {
    result.serving.has(name) == fair_offers.is_serving(state, name)
  }

  var ids = List<Text>(), visitors = List<Visitor>(), serving = List<Text>()
  open = open_visits(state)
  for done, (id, visit) in open {
    invariant every i in 0..done {
      if open[i].1.stage is :serving(name, _) { serving.has(name) }
    }

    match visit.stage {
      :waiting(passed_by) => {
        ids.push(id)
        visitors.push(visitor_of(state, visit, passed_by, now))
      }
      :serving(name, _) => serving.push(name)
      :ended(_) => panic("the index has only open visits")
    }
  }

  Floor { ids, visitors, serving }
}

fn visitor_of(state: State, visit: Visit, passed_by: [Text], now: Moment) -> Visitor {
  customer = state.customers.get(visit.customer) else panic("a visitor is on file")
  Visitor { language: visit.language, passed_by, claimants: customer.claims.claimants(now) }
}

spec fn is_the_visitor(state: State, now: Moment, id: Str, visitor: Visitor) -> Bool {
  state.visits.row(id) is some(visit)
    and visit.stage is :waiting(passed_by)
    and visitor.passed_by == passed_by
    and visitor.language == visit.language
    and state.customers.row(visit.customer) is some(customer)
    and (every name: Text {
      visitor.claimants.has(name) == customer.claims.is_held_by(name, now)
    })
    and every j in 0..visitor.claimants.size {
      every i in 0..j {
        customer.claims.is_older(visitor.claimants[i], visitor.claimants[j])
      }
    }
}

fn by_visit(ids: [Text], made: [Offer?]) -> Map<Text, Offer> {
  proved require ids.size == made.size
  proved require every j in 0..ids.size {
    every i in 0..j { ids[i] != ids[j] }
  }

  claim every i, id in ids { result.get(id) == made[i] }
  claim every id: Text { result.get(id) is none or ids.has(id) }

  var offered = Map<Text, Offer>()
  for index, offer in made {
    if offer is some(chosen) { offered[ids[index]] = chosen }
  }

  offered
}
