// What happens to a visitor, from when they arrive until they leave.
import error
import ./contacts
import ./events { Act, Cost, Outcome }
import ./fair_offers
import ./floor
import ./greeting { Offer }
import ./rotation
import ./rules/claim_rules
import ./rules/history_rules
import ./state { Language, State, Visit, max_visitors_at_once }

pub fn find_visit(state: State, id: Str) -> Visit {
  state.visits.get(id) else fail error.not_found("there's no such visit")
}

pub data Arrival { customer: Text, language: Language, is_returning: Bool }

pub fn log_arrival(edit state: State, act: Act, id: Str, arrival: Arrival) {
  if floor.open_visits(state).size >= max_visitors_at_once {
    fail error.conflict("{max_visitors_at_once} visits haven't ended", code: "showroom_full")
  }

  Arrival { customer, language, is_returning } = arrival
  if state.is_here(customer) {
    fail error.conflict("the customer's last visit hasn't ended", code: "already_here")
  }

  state.visits.insert(id, Visit { customer, language, is_returning, arrived_at: act.at })
  state.record_for_visit(act, id, :arrived(language, is_returning))
}

fn not_waiting() -> error.Error {
  error.conflict("the visitor isn't waiting", code: "not_waiting")
}

fn not_served() -> error.Error {
  error.conflict("nobody is serving the visitor", code: "not_served")
}

// The caller names the salesperson, since the offer may have moved on since they saw it.
fn check_their_turn(offers: Map<Text, Offer>, id: Str, name: Str) -> Offer {
  if offers.get(id) is some(offer) and offer.salesperson == name { return offer }
  fail error.conflict("the visitor isn't offered to that salesperson", code: "not_their_turn")
}

spec fn owes_turn(state: State, id: Str, name: Str) -> Bool {
  state.visits.row(id)?.is_returning == false and state.turns.row((name, id)) is none
}

pub fn claim_visitor(edit state: State, act: Act, id: Str, name: Str) {
  // Whoever is offered the visitor can claim them once they're free. So can a claimant who takes
  // back their pass, which the history tells as a claim by relationship. Nobody else can.
  claim if succeeds {
    offer = floor.offers(old state, act.at).get(id)
    offer?.salesperson == name or fair_offers.may_take_back_pass(old state, name, id, offer, act.at)
  }

  claim if floor.offers(old state, act.at) returns offers and offers.get(id)?.salesperson == name {
    succeeds == not fair_offers.is_serving(old state, name)
  }

  claim if floor.offers(old state, act.at) returns offers
      and fair_offers.may_take_back_pass(old state, name, id, offers.get(id), act.at) {
    succeeds
      and state.history.row((old state).history.size() + 1)?.what is some(:claimed(offer, _))
      and offer.salesperson == name
      and offer.basis == :relationship
  }

  // Nobody takes a customer who is offered to another claimant, except with an older claim.
  claim if succeeds
      and floor.offers(old state, act.at) returns offers
      and offers.get(id)?.salesperson is some(other)
      and other != name
      and (old state).visits.row(id) is some(visit)
      and (old state).customers.row(visit.customer)?.claims is some(claims)
      and claims.is_held_by(other, act.at) {
    claims.is_held_by(name, act.at) and claims.is_older(name, other)
  }

  // They're the visit's only server, spend any turn that they owe, and renew any claim they have.
  claim if succeeds { servers(state, id) == [name] }
  claim if succeeds and owes_turn(old state, id, name) {
    rotation.spends_turn(old state, state, name, id)
  }

  claim if succeeds { renews_any_claim(old state, state, id, name, act.at) }

  // Nobody who was skipped loses anything, and nor does someone who serves a returning customer.
  claim state.salespeople.differs_only_at(old state.salespeople, name)
  claim if (old state).visits.row(id)?.is_returning == true {
    identical(state.salespeople, old state.salespeople)
  }

  start_serving(edit state, act, id, approve_claim(state, id, name, act.at))
}

// Refuses someone who may not claim the visitor, and otherwise returns the offer for the history.
// Someone who takes back their pass gets the one that they'd have had without it.
fn approve_claim(state: State, id: Str, name: Str, now: Moment) -> Offer {
  :waiting(passed_by) = find_visit(state, id).stage else fail not_waiting()
  offers = floor.offers(state, now)

  // The first test only spares an ordinary claim from reading the line again.
  if passed_by.has(name) and floor.may_take_back_pass(state, name, id, offers.get(id), now) {
    return Offer { salesperson: name, basis: :relationship }
  }

  check_their_turn(offers, id, name)
}

// This is apart from `claim_visitor` for the proofs of `State.rules`. They have to look inside that
// function, and can't if it's much longer.
fn start_serving(edit state: State, act: Act, id: Str, offer: Offer) {
  proved require fair_offers.is_on_duty(state, offer.salesperson)
  claim if succeeds {
    state.history.row((old state).history.size() + 1)?.what is some(:claimed(told, _))
      and told == offer
  }

  // The proofs of `State.rules` rest on these.
  claim if succeeds {
    every each: Text { history_rules.tells_of_every_move(old state, state, each) }
  }

  claim if succeeds { history_rules.tell_of_moves_truly(old state, state) }
  claim if succeeds { history_rules.rewrite_no_event(old state, state) }
  claim if succeeds { claim_rules.only_lengthen_claims(old state, state, act.at) }

  (name, visit) = (offer.salesperson, find_visit(state, id))
  if state.is_serving(name) {
    fail error.conflict("end their visit or hand it over first", code: "serving")
  }

  cost = rotation.charge_turn(edit state, name, id, visit.is_returning)
  state.visits.put(id, Visit { ..visit, stage: :serving(name, []) })
  state.record_for_visit(act, id, :claimed(offer, cost))
  contacts.renew_any_claim(edit state, act, visit.customer, name)
}

// Passing costs a turn just as claiming does, so nobody can wait at the front for a likelier buyer.
pub fn pass_visitor(edit state: State, act: Act, id: Str, name: Str) {
  claim if succeeds { floor.offers(old state, act.at).get(id)?.salesperson == name }
  claim if floor.offers(old state, act.at) returns offers and offers.get(id)?.salesperson == name {
    succeeds
  }

  claim if succeeds
      and owes_turn(old state, id, name)
      and (old state).visits.row(id) is some(visit)
      and fair_offers.speaks(old state, name, visit) {
    rotation.spends_turn(old state, state, name, id)
  }

  claim state.salespeople.differs_only_at(old state.salespeople, name)
  claim if (old state).visits.row(id) is some(visit)
      and (old state).salespeople.row(name) is some(person)
      and (visit.is_returning or not person.languages.has(visit.language)) {
    identical(state.salespeople, old state.salespeople)
  }

  // The pass is remembered, and doesn't count as contact.
  claim if succeeds {
    state.visits.row(id) is some(visit) and fair_offers.has_passed(name, visit)
  }

  claim identical(state.customers, old state.customers)

  visit = find_visit(state, id)
  :waiting(passed_by) = visit.stage else fail not_waiting()
  offer = check_their_turn(floor.offers(state, act.at), id, name)
  cost: Cost = if rotation.salesperson(state, name).languages.has(visit.language) {
    rotation.charge_turn(edit state, name, id, visit.is_returning)
  } else {
    :none_for_language
  }

  // A second pass means that everyone has been asked, so it starts another round.
  this_round: List<Text> = if passed_by.has(name) { [name] } else { passed_by + [name] }
  state.visits.put(id, Visit { ..visit, stage: :waiting(this_round) })
  state.record_for_visit(act, id, :passed(offer, cost))
}

pub fn hand_over(edit state: State, act: Act, id: Str, receiver: Str) {
  claim identical(state.salespeople, old state.salespeople)
  claim if succeeds { renews_any_claim(old state, state, id, receiver, act.at) }

  // Nobody who has served the visitor is forgotten, and only the receiver is added.
  claim if succeeds {
    every name: Text {
      servers(state, id).has(name) == (name == receiver or servers(old state, id).has(name))
    }
  }

  claim if succeeds {
    state.visits.row(id)?.stage is some(:serving(name, handed_over_by))
      and name == receiver
      and handed_over_by.size > 0
      and updates_other_passes(old state, state, id, act.at)
  }

  visit = find_visit(state, id)
  :serving(giver, earlier) = visit.stage else fail not_served()
  if not rotation.salesperson(state, receiver).is_on_duty or state.is_serving(receiver) {
    fail error.conflict("that salesperson is off duty or serving someone", code: "unavailable")
  }

  var givers = earlier.filter(name => name != receiver)
  givers.push(giver)
  state.visits.put(id, Visit { ..visit, stage: :serving(receiver, givers) })
  state.record_for_visit(act, id, :handed_over(giver, receiver))
  contacts.renew_any_claim(edit state, act, visit.customer, receiver)
  forget_passes(edit state, giver, act.at)
}

// Someone who has stopped serving is asked again about each waiting customer of their own, since
// the pass may only have meant that they were busy.
fn forget_passes(edit state: State, name: Str, now: Moment) {
  claim succeeds
  claim every id: Text { forgets_own_pass(old state, state, id, name, now) }

  open = floor.open_visits(state)
  for done, (id, visit) in open {
    invariant every each: Text {
      if any i in 0..done { open[i].0 == each } {
        forgets_own_pass(old state, state, each, name, now)
      } else {
        state.visits.row(each) == (old state).visits.row(each)
      }
    }

    if visit.stage is :waiting(passed_by)
        and passed_by.has(name)
        and state.customers.get(visit.customer) is some(customer)
        and customer.claims.claimants(now).has(name) {
      state.visits.put(id, Visit {
        ..visit,
        stage: :waiting(passed_by.filter(each => each != name)),
      })
    }
  }
}

// The visit is as it was, except that it loses their pass if it's their own waiting customer's.
spec fn forgets_own_pass(before: State, after: State, id: Str, name: Str, now: Moment) -> Bool {
  if before.visits.row(id) is some(visit)
      and visit.stage is :waiting(passed_by)
      and contacts.is_held(after, visit.customer, name, now) {
    after.visits.row(id) is some(later)
      and later == Visit { ..visit, stage: later.stage }
      and later.stage is :waiting(still_passed_by)
      and every each: Text {
        still_passed_by.has(each) == (passed_by.has(each) and each != name)
      }
  } else {
    after.visits.row(id) == before.visits.row(id)
  }
}

// Whoever was serving the visit loses their passes on their own waiting customers. Nothing else
// changes in any other visit.
spec fn updates_other_passes(before: State, after: State, id: Str, now: Moment) -> Bool {
  every other: Text {
    other == id
      or if before.visits.row(id)?.stage is some(:serving(name, _)) {
        forgets_own_pass(before, after, other, name, now)
      } else {
        after.visits.row(other) == before.visits.row(other)
      }
  }
}

spec fn renews_any_claim(before: State, after: State, id: Str, name: Str, now: Moment) -> Bool {
  before.visits.row(id) is some(visit)
    and if contacts.is_held(before, visit.customer, name, now) {
      contacts.were_in_contact(before, after, visit.customer, [name], now)
    } else {
      identical(after.customers, before.customers)
    }
}

// Whoever is with the visitor, and then those who handed them over.
spec fn servers(state: State, id: Str) -> [Text] {
  if state.visits.row(id)?.stage is some(:serving(last, earlier)) { [last] + earlier } else { [] }
}

pub fn end_visit(edit state: State, act: Act, id: Str, outcome: Outcome) {
  claim if succeeds {
    updates_other_passes(old state, state, id, act.at)
  } else {
    state.visits.differs_only_at(old state.visits, id)
  }

  claim if succeeds {
    (old state).visits.row(id) is some(visit)
      and state.visits.row(id) == Visit { ..visit, stage: :ended(outcome) }
  }

  // Any open visit can end as directions. Every turn then comes back, and otherwise none does.
  claim if outcome == :directions {
    succeeds == ((old state).visits.row(id) is some(visit) and visit.stage is not :ended(_))
  }

  claim if succeeds and outcome == :directions {
    rotation.gives_back_every_turn(old state, state, id)
      and rotation.only_gives_back(old state, state)
  } else {
    identical(state.salespeople, old state.salespeople) and identical(state.turns, old state.turns)
  }

  // Everyone who served a customer who was helped has been in contact. No other outcome counts.
  claim if succeeds and outcome == :helped {
    (old state).visits.row(id) is some(visit)
      and contacts.were_in_contact(old state, state, visit.customer, servers(old state, id), act.at)
  } else {
    fails or identical(state.customers, old state.customers)
  }

  // The proofs of `State.rules` rest on these.
  claim history_rules.tells_of_each_return(old state, state, :directions)
  claim history_rules.tells_of_no_other_move(old state, state, :directions)
  claim if succeeds { claim_rules.only_lengthen_claims(old state, state, act.at) }

  visit = find_visit(state, id)
  match (visit.stage, outcome) {
    (:ended(_), _) => fail error.conflict("the visit has already ended", code: "ended")
    (:waiting(_), :helped) => fail not_served()
    (:serving(_, _), :left) => fail error.conflict("the visitor was served", code: "served")
    (:waiting(_), :left) | (:serving(_, _), :helped) | (_, :directions) => {}
  }

  state.visits.put(id, Visit { ..visit, stage: :ended(outcome) })
  state.record_for_visit(act, id, :ended(outcome))
  if outcome == :directions {
    rotation.restore_every_turn(edit state, act, id, :directions)
  }

  // Whoever saw the visit through goes first, so they hold the relationship if nobody did before.
  if outcome == :helped and visit.stage is :serving(last, handed_over_by) {
    contacts.record(edit state, act, visit.customer, [last] + handed_over_by)
  }

  if visit.stage is :serving(name, _) { forget_passes(edit state, name, act.at) }
}
