// The people who have visited. Everyone who has been logged stays on file.
import error
import unicode
import ./state { Customer, State }

pub fn find(state: State, id: Str) -> Customer {
  state.customers.get(id) else fail error.not_found("there's no such customer")
}

// Someone who has come before may not be on file. But if their name is, a second record would
// probably take them away from their salesperson, so the desk has to look them up.
pub fn add(edit state: State, id: Str, customer: Customer, is_returning: Bool) {
  if is_returning and state.customers.count_by(it => it.name, unicode.name_key(customer.name)) > 0 {
    fail error.conflict("that name is on file, so log them by their id", code: "on_file")
  }

  state.customers.insert(id, customer)
}
