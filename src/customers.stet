// The people who have visited. Everyone who has been logged stays on file.
import error
import ./customer_search
import ./events { Act }
import ./state { Customer, CustomerName, Phone, State }

// An id from a request has to go through this, since it may be that of a duplicate.
pub fn current_id(state: State, id: Str) -> Text { state.duplicates.get(id)?.kept_id else id }

pub fn find(state: State, id: Str) -> Customer {
  state.customers.get(id) else fail error.not_found("there's no such customer")
}

pub fn add(edit state: State, id: Str, customer: Customer, is_returning: Bool) {
  customer_search.check_not_on_file(state, customer, is_returning)
  state.customers.insert(id, customer)
}

// The new details may match another customer's, since the two may be one person and need merging.
pub fn correct(edit state: State, act: Act, id: Str, name: CustomerName, phone: Phone?) {
  customer = find(state, id)
  corrected = Customer { ..customer, name, phone }
  if corrected == customer { return }
  state.customers.put(id, corrected)
  state.record_for_customer(act, id, :customer_changed(customer.details(), corrected.details()))
}
