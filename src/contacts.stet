// Records a salesperson's contact with a customer, which makes or renews their claim.
import error
import ./claims { ClaimDays, Claims }
import ./customers
import ./events { Act }
import ./rotation
import ./rules/claim_rules
import ./state { State }

// Gives each salesperson a claim on the customer, or renews the one that they have. The customer is
// saved once for them all, since each save indexes every alias again.
pub fn record(edit state: State, act: Act, id: Str, names: [Text]) {
  claim succeeds == ((old state).customers.row(id) is not none)
  claim if succeeds { were_in_contact(old state, state, id, names, act.at) }
  claim adds_only_contacts(old state, state)

  var customer = customers.find(state, id)
  spec earlier = customer.claims
  for done, name in names {
    invariant are_renewed(earlier, customer.claims, names[..done], act.at, state.claim_days)
    invariant keeps_ages(earlier, customer.claims, act.at)
    invariant every each in names[..done] {
      claim_rules.tells_of_contact(
        old state,
        state,
        id,
        each,
        customer.claims.lapse_of(each, act.at),
      )
    }

    invariant adds_only_contacts(old state, state)

    lapses_at = customer.claims.record_contact(name, act.at, state.claim_days)
    state.record_for_customer(act, id, :contact(name, lapses_at))
  }

  state.customers.put(id, customer)
}

// A new claim waits for a visit's outcome, but one that exists mustn't lapse during the visit.
pub fn renew_any_claim(edit state: State, act: Act, id: Str, name: Str) {
  if has_claim(state, id, name, act.at) { record(edit state, act, id, [name]) }
}

// A call or a message keeps a claim alive. It can't make one, or anyone could take a share of a
// sale by logging a call. Nor can someone who has been dismissed keep theirs.
pub fn follow_up(edit state: State, act: Act, id: Str, name: Str) {
  claim succeeds
    == (is_held(old state, id, name, act.at) and (old state).salespeople.row(name) is not none)
  claim if succeeds { were_in_contact(old state, state, id, [name], act.at) }

  if not has_claim(state, id, name, act.at) {
    fail error.conflict("that salesperson has no claim on the customer", code: "no_claim")
  }

  _ = rotation.salesperson(state, name)
  record(edit state, act, id, [name])
}

fn has_claim(state: State, id: Str, name: Str, now: Moment) -> Bool {
  claim succeeds == (state.customers.row(id) is not none)
  claim if succeeds { result == is_held(state, id, name, now) }

  customers.find(state, id).claims.claimants(now).has(name)
}

pub spec fn is_held(state: State, id: Str, name: Str, time: Moment) -> Bool {
  state.customers.row(id) is some(customer) and customer.claims.is_held_by(name, time)
}

// Each of those salespeople has a claim on the customer for the set days from now, or as long as
// they would have had if that's longer, and the history gives that time. Any other claim, on any
// customer, lapses when it would have.
pub spec fn were_in_contact(
  before: State,
  after: State,
  id: Str,
  names: [Text],
  now: Moment,
) -> Bool {
  before.customers.row(id)?.claims is some(earlier)
    and after.customers.row(id)?.claims is some(later)
    and are_renewed(earlier, later, names, now, before.claim_days)
    and keeps_ages(earlier, later, now)
    and (every name in names {
      claim_rules.tells_of_contact(before, after, id, name, later.lapse_of(name, now))
    })
    and every other: Text {
      other == id or identical(after.customers.row(other), before.customers.row(other))
    }
}

spec fn are_renewed(
  earlier: Claims,
  later: Claims,
  names: [Text],
  now: Moment,
  days: ClaimDays,
) -> Bool {
  every name: Text {
    later.lapse_of(name, now)
      == if names.has(name) {
        max(now + 24h * days, earlier.lapse_of(name, now))
      } else {
        earlier.lapse_of(name, now)
      }
  }
}

// The claims that hadn't lapsed stay in their order, and ahead of any new one.
spec fn keeps_ages(earlier: Claims, later: Claims, now: Moment) -> Bool {
  every one: Text, other: Text {
    if earlier.is_held_by(one, now) and later.is_held_by(other, now) {
      later.is_older(one, other)
        == (earlier.is_older(one, other) or not earlier.is_held_by(other, now))
    }
  }
}

spec fn adds_only_contacts(before: State, after: State) -> Bool {
  after.history.size() >= before.history.size() and every number: Int {
    identical(after.history.row(number), before.history.row(number))
      or (before.history.row(number) is none
        and after.history.row(number)?.what is some(:contact(_, _)))
  }
}
