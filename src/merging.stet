// Makes one customer of two records, when someone was logged twice.
import error
import ./claims
import ./customers
import ./events { Act, Merge }
import ./rotation
import ./state { Customer, Duplicate, Stage, State, Visit }

pub fn merge(edit state: State, act: Act, kept_id: Str, duplicate_id: Str, reason: Str) {
  (kept, duplicate) = (customers.find(state, kept_id), customers.find(state, duplicate_id))
  if kept_id == duplicate_id {
    fail error.conflict("both ids mean the same customer", code: "same_customer")
  }

  if state.is_here(kept_id) and state.is_here(duplicate_id) {
    fail error.conflict("both have a visit that hasn't ended", code: "already_here")
  }

  combined = if first_visit(state, kept_id) < first_visit(state, duplicate_id) {
    claims.combine(kept.claims, duplicate.claims, act.at)
  } else {
    claims.combine(duplicate.claims, kept.claims, act.at)
  }

  phone = kept.phone else duplicate.phone
  state.customers.put(kept_id, Customer { ..kept, phone, claims: combined })
  state.customers.remove(duplicate_id)
  state.record_for_customer(act, kept_id, :customers_merged(Merge {
    duplicate_id,
    kept: kept.details(),
    duplicate: duplicate.details(),
    reason,
    claimants: combined.claimants(act.at),
  }))

  redirect_ids(edit state, kept_id, duplicate_id)
  join_visits(edit state, kept_id, duplicate_id)
  for id in visits_of(state, kept_id)[1..] {
    rotation.restore_every_turn(edit state, act, id, :merge)
  }
}

fn visits_of(state: State, customer: Str) -> List<Text> {
  state.visits.all_with_key(it => it.made_by, customer).keys()
}

fn first_visit(state: State, customer: Str) -> Text {
  visits_of(state, customer).first() else panic("a customer is put on file with a visit")
}

// The ids that meant the duplicate move too, so that no id leads through a chain of merges.
fn redirect_ids(edit state: State, kept_id: Str, duplicate_id: Str) {
  for id in state.duplicates_of(duplicate_id) { state.duplicates.put(id, Duplicate { kept_id }) }
  state.duplicates.insert(duplicate_id, Duplicate { kept_id })
}

fn join_visits(edit state: State, kept_id: Str, duplicate_id: Str) {
  first = min(first_visit(state, kept_id), first_visit(state, duplicate_id))
  for id in visits_of(state, kept_id) + visits_of(state, duplicate_id) {
    visit = state.visits.get(id) else panic("the index has only saved visits")
    is_returning = visit.is_returning or id != first
    stage: Stage = if visit.stage is :waiting(_) { :waiting([]) } else { visit.stage }
    state.visits.put(id, Visit { ..visit, customer: kept_id, is_returning, stage })
  }
}
