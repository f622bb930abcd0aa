// The rule that holds each merge to its event, and what the other rules need to know of a merge.
import server/saved_state { Tx }
import ../claims { Claims }
import ../state { State, Visit }

pub fn enforce(before: State, after: State, edit tx: Tx) {
  kept_ids =
    tx.keeps_rule("a duplicate's id means the customer who was kept", keep_every_id(before, after))
  proved require kept_ids
}

data Pair { kept: Text, duplicate: Text }

// A change that merges two records says so in the first event that it adds.
fn merged_in(before: State, after: State) -> Pair? {
  number = before.history.size() + 1
  if before.history.has(number) { return none }
  event = try after.history.get(number)
  :customers_merged(merge) = event.what else return none
  Pair { kept: try event.customer, duplicate: merge.duplicate_id }
}

// The customer into whom this change merged the record.
pub fn merged_into(before: State, after: State, id: Str) -> Text? {
  pair = try merged_in(before, after)
  if pair.duplicate == id { pair.kept } else { none }
}

// The claims that were on a record which this change merged into the customer.
pub fn claims_brought_to(before: State, after: State, id: Str) -> Claims? {
  pair = try merged_in(before, after)
  if pair.kept == id { before.customers.get(pair.duplicate)?.claims } else { none }
}

// A merge may give a visit to the kept customer, and make it count as returning.
pub fn explains_visit(before: State, after: State, was: Visit, now: Visit) -> Bool {
  pair = merged_in(before, after) else return false
  (was.customer == pair.kept or was.customer == pair.duplicate)
    and now.customer == pair.kept
    and (now.is_returning or not was.is_returning)
}

// Only a merge changes whom an id means, and it leaves nothing that refers to the duplicate.
inline fn keep_every_id(before: State, after: State) -> Bool {
  pair = merged_in(before, after)
    else return after.duplicates.all_changes(before.duplicates, (_, _, _) => false)
  is_finished(after, pair) and after.duplicates.all_changes(before.duplicates, (id, was, now) => {
    now?.kept_id == pair.kept and (id == pair.duplicate or was?.kept_id == pair.duplicate)
  })
}

fn is_finished(state: State, pair: Pair) -> Bool {
  state.customers.has(pair.kept)
    and not state.customers.has(pair.duplicate)
    and state.duplicates.get(pair.duplicate)?.kept_id == pair.kept
    and not is_referred_to(state, pair.duplicate)
}

fn is_referred_to(state: State, customer: Str) -> Bool {
  claim result == any id: Text {
    state.duplicates.row(id)?.kept_id == customer or state.visits.row(id)?.customer == customer
  }

  state.duplicates.count_by(it => it.kept_id, customer) > 0
    or state.visits.count_by(it => it.made_by, customer) > 0
}
