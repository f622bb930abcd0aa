// The people who have visited. Everyone who has been logged stays on file.
import error
import unicode
import ./events { Act }
import ./state { Customer, State }

pub fn find(state: State, id: Str) -> Customer {
  state.customers.get(id) else fail error.not_found("there's no such customer")
}

// Someone who has come before may not be on file. But if their name is, a second record would
// probably take them away from their salesperson, so the desk has to look them up.
pub fn add(edit state: State, id: Str, customer: Customer, is_returning: Bool) {
  if is_returning and state.customers.count_by(it => it.name, unicode.name_key(customer.name)) > 0 {
    fail error.conflict("that name is on file, so log them by their id", code: "on_file")
  }

  state.customers.insert(id, customer)
}

pub fn has_claim(state: State, id: Str, name: Str, now: Moment) -> Bool {
  find(state, id).claims.claimants(now).has(name)
}

// Gives the salesperson a claim on the customer, or renews the one that they have.
pub fn record_contact(edit state: State, act: Act, id: Str, name: Str) {
  var customer = find(state, id)
  lapses_at = customer.claims.record_contact(name, act.at, state.claim_days)
  state.customers.put(id, customer)
  state.record_for_customer(act, id, :contact(name, lapses_at))
}

// A call or a message keeps a claim alive. It can't make one, or anyone could take a share of a
// sale by logging a call.
pub fn follow_up(edit state: State, act: Act, id: Str, name: Str) {
  if not has_claim(state, id, name, act.at) {
    fail error.conflict("that salesperson has no claim on the customer", code: "no_claim")
  }

  record_contact(edit state, act, id, name)
}
