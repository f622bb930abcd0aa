// What it means for the offers to be fair. This speaks only of the stored rows, and shares no code
// with the functions that make the offers.
import ./greeting { Offer }
import ./state { State, Visit }

// Only a visitor who is waiting is offered, and only to someone who is on duty.
pub spec fn are_possible(state: State, offers: Map<Text, Offer>) -> Bool {
  every id: Text {
    if offers.get(id) is some(offer) {
      state.visits.row(id)?.stage is some(:waiting(_)) and is_on_duty(state, offer.salesperson)
    }
  }
}

// A customer goes back to the oldest eligible claimant, and nobody else holds the relationship.
pub spec fn follow_claims(state: State, now: Moment, offers: Map<Text, Offer>) -> Bool {
  every id: Text, name: Text {
    if state.visits.row(id) is some(visit) and visit.stage is :waiting(_) {
      if offers.get(id) is some(offer) and offer.basis == :relationship {
        is_eligible_claimant(state, offer.salesperson, visit, now)
          and not (is_eligible_claimant(state, name, visit, now)
            and state.customers.row(visit.customer) is some(customer)
            and customer.claims.is_older(name, offer.salesperson))
      } else {
        not is_eligible_claimant(state, name, visit, now)
      }
    }
  }
}

// A waiting customer's eligible claimant is offered a stranger only if an older claimant is offered
// that customer.
pub spec fn put_own_customers_first(state: State, now: Moment, offers: Map<Text, Offer>) -> Bool {
  every id: Text, stranger: Text {
    if state.visits.row(id) is some(visit)
        and visit.stage is :waiting(_)
        and offers.get(stranger) is some(offer)
        and offer.basis == :rotation
        and is_eligible_claimant(state, offer.salesperson, visit, now) {
      offers.get(id)?.salesperson is some(other)
        and state.customers.row(visit.customer) is some(customer)
        and customer.claims.is_older(other, offer.salesperson)
    }
  }
}

// An offer by rotation goes to someone who suits the visitor, isn't serving and has no other offer.
pub spec fn go_to_free_people(state: State, offers: Map<Text, Offer>) -> Bool {
  every id: Text {
    if state.visits.row(id) is some(visit)
        and offers.get(id) is some(offer)
        and offer.basis == :rotation {
      suits(state, offer.salesperson, visit)
        and not is_serving(state, offer.salesperson)
        and every other: Text {
          other == id or offers.get(other)?.salesperson != offer.salesperson
        }
    }
  }
}

// Someone who suits a visitor is passed over for a colleague behind them, or for nobody, only if
// they're serving, or are offered a customer of their own or a visitor who came earlier.
pub spec fn follow_the_line(state: State, offers: Map<Text, Offer>) -> Bool {
  every id: Text, name: Text {
    if state.visits.row(id) is some(visit)
        and visit.stage is :waiting(_)
        and suits(state, name, visit)
        and is_passed_over(state, name, offers.get(id)) {
      is_taken(state, name, offers, id)
    }
  }
}

pub spec fn is_taken(state: State, name: Str, offers: Map<Text, Offer>, id: Str) -> Bool {
  is_serving(state, name) or any other: Text {
    offers.get(other) is some(offer)
      and offer.salesperson == name
      and (other < id or offer.basis == :relationship)
  }
}

pub spec fn is_passed_over(state: State, name: Str, offer: Offer?) -> Bool {
  made = offer else return true
  made.basis == :rotation and is_ahead(state, name, made.salesperson)
}

pub spec fn is_ahead(state: State, name: Str, other: Str) -> Bool {
  state.salespeople.row(name) is some(person)
    and state.salespeople.row(other) is some(colleague)
    and person.standing.next_place() < colleague.standing.next_place()
}

pub spec fn is_on_duty(state: State, name: Str) -> Bool {
  state.salespeople.row(name)?.is_on_duty == true
}

pub spec fn is_serving(state: State, name: Str) -> Bool {
  any id: Text {
    state.visits.row(id)?.stage is some(:serving(server, _)) and server == name
  }
}

pub spec fn has_passed(name: Str, visit: Visit) -> Bool {
  visit.stage is :waiting(passed_by) and passed_by.has(name)
}

// They have a claim on the visitor, are on duty and haven't passed.
pub spec fn is_eligible_claimant(state: State, name: Str, visit: Visit, now: Moment) -> Bool {
  state.customers.row(visit.customer) is some(customer)
    and customer.claims.is_held_by(name, now)
    and is_on_duty(state, name)
    and not has_passed(name, visit)
}

// They're free, and nothing but their own pass keeps them from being offered their own customer.
// Nor has a new round offered that customer to an older claimant, by rotation.
pub spec fn may_take_back_pass(
  state: State,
  name: Str,
  id: Str,
  offer: Offer?,
  now: Moment,
) -> Bool {
  state.visits.row(id) is some(visit)
    and state.customers.row(visit.customer) is some(customer)
    and has_passed(name, visit)
    and customer.claims.is_held_by(name, now)
    and is_on_duty(state, name)
    and not is_serving(state, name)
    and every other: Text {
      if customer.claims.is_held_by(other, now) and customer.claims.is_older(other, name) {
        not is_on_duty(state, other) or (has_passed(other, visit) and offer?.salesperson != other)
      }
    }
}

// Someone who has passed is asked again only once everyone on duty has.
pub spec fn is_asked(state: State, name: Str, visit: Visit) -> Bool {
  is_on_duty(state, name)
    and (not has_passed(name, visit) or every other: Text {
      if is_on_duty(state, other) { has_passed(other, visit) }
    })
}

pub spec fn speaks(state: State, name: Str, visit: Visit) -> Bool {
  state.salespeople.row(name) is some(person) and person.languages.has(visit.language)
}

// Someone who lacks the visitor's language will do only if no speaker is left to ask.
pub spec fn suits(state: State, name: Str, visit: Visit) -> Bool {
  is_asked(state, name, visit)
    and (speaks(state, name, visit) or every other: Text {
      not (is_asked(state, other, visit) and speaks(state, other, visit))
    })
}
