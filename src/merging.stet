// Makes one customer of two records, when someone was logged twice.
import error
import ./claims
import ./customers
import ./events { Act, Merge }
import ./fair_merges
import ./rotation
import ./rules/history_rules
import ./state { Customer, Duplicate, Stage, State, Visit }

pub fn merge(edit state: State, act: Act, kept_id: Str, duplicate_id: Str, reason: Str) {
  claim succeeds
    == ((old state).customers.row(kept_id) is not none
      and (old state).customers.row(duplicate_id) is not none
      and kept_id != duplicate_id
      and not (fair_merges.has_open_visit(old state, kept_id)
        and fair_merges.has_open_visit(old state, duplicate_id)))
  claim if succeeds {
    fair_merges.leaves_one_record(old state, state, kept_id, duplicate_id)
  }

  claim if succeeds {
    fair_merges.keeps_details(old state, state, kept_id, duplicate_id)
  }

  claim if succeeds {
    fair_merges.tells_of_merge(old state, state, kept_id, duplicate_id, act.at)
  }

  claim if succeeds {
    fair_merges.keeps_claims(old state, state, kept_id, duplicate_id, act.at)
  }

  claim if succeeds {
    every id: Text {
      fair_merges.is_joined(old state, state, kept_id, duplicate_id, id)
    }
  }

  claim if succeeds {
    fair_merges.redirects_ids(old state, state, kept_id, duplicate_id)
  }

  // Nobody loses a place, and just the turns that were spent on the later visits come back, once.
  claim rotation.only_gives_back(old state, state)
  claim if succeeds {
    every id: Text, name: Text {
      if fair_merges.is_later_visit(old state, kept_id, duplicate_id, id) {
        fair_merges.has_turn_back(old state, state, name, id)
      } else {
        state.turns.row((name, id)) == (old state).turns.row((name, id))
      }
    }
  }

  // The proofs of `State.rules` rest on these.
  claim history_rules.tells_of_each_return(old state, state, :merge)
  claim history_rules.tells_of_no_other_move(old state, state, :merge)
  claim history_rules.are_only_returns(old state, state)
  claim every name: Text { history_rules.tells_of_every_move(old state, state, name) } by {
    history_rules.returns_are_told(old state, state, name, :merge)
  }

  (kept, duplicate) = (customers.find(state, kept_id), customers.find(state, duplicate_id))
  if kept_id == duplicate_id {
    fail error.conflict("both ids mean the same customer", code: "same_customer")
  }

  if state.is_here(kept_id) and state.is_here(duplicate_id) {
    fail error.conflict("both have a visit that hasn't ended", code: "already_here")
  }

  combined = if first_visit(state, kept_id) < first_visit(state, duplicate_id) {
    claims.combine(kept.claims, duplicate.claims, act.at)
  } else {
    claims.combine(duplicate.claims, kept.claims, act.at)
  }

  phone = kept.phone else duplicate.phone
  aliases = kept.aliases + [duplicate.details()] + duplicate.aliases
  state.customers.put(kept_id, Customer { ..kept, phone, claims: combined, aliases })
  state.customers.remove(duplicate_id)
  state.record_for_customer(act, kept_id, :customers_merged(Merge {
    duplicate_id,
    kept: kept.details(),
    duplicate: duplicate.details(),
    reason,
    claimants: combined.claimants(act.at),
  }))

  redirect_ids(edit state, kept_id, duplicate_id)
  later_visits = join_visits(edit state, kept_id, duplicate_id)
  restore_turns(edit state, act, later_visits)
}

// Their visits' ids, in the order that they arrived.
fn visits_of(state: State, customer: Str) -> List<Text> {
  claim every id: Text {
    result.has(id) == (state.visits.row(id)?.customer == customer)
  }

  claim every j in 0..result.size {
    every i in 0..j { result[i] < result[j] }
  }

  state.visits.all_with_key(it => it.made_by, customer).keys()
}

fn first_visit(state: State, customer: Str) -> Text {
  claim state.visits.row(result)?.customer == customer
  claim every id: Text {
    if state.visits.row(id)?.customer == customer { result <= id }
  }

  visits_of(state, customer).first() else panic("a customer is put on file with a visit")
}

// The ids that meant the duplicate move too, so that no id leads through a chain of merges.
fn redirect_ids(edit state: State, kept_id: Str, duplicate_id: Str) {
  claim fair_merges.redirects_ids(old state, state, kept_id, duplicate_id)

  for id in state.duplicates_of(duplicate_id) { state.duplicates.put(id, Duplicate { kept_id }) }
  state.duplicates.insert(duplicate_id, Duplicate { kept_id })
}

// Returns the ids of all but the earliest of the visits.
fn join_visits(edit state: State, kept_id: Str, duplicate_id: Str) -> List<Text> {
  claim every id: Text {
    fair_merges.is_joined(old state, state, kept_id, duplicate_id, id)
  }

  claim every id: Text {
    result.has(id) == fair_merges.is_later_visit(old state, kept_id, duplicate_id, id)
  }

  first = min(first_visit(state, kept_id), first_visit(state, duplicate_id))
  ids = visits_of(state, kept_id) + visits_of(state, duplicate_id)

  prove every id: Text {
    fair_merges.is_later_visit(state, kept_id, duplicate_id, id) == (ids.has(id) and id != first)
  }

  for done, id in ids {
    invariant every each: Text {
      if ids[..done].has(each) {
        fair_merges.is_joined(old state, state, kept_id, duplicate_id, each)
      } else {
        state.visits.row(each) == (old state).visits.row(each)
      }
    }

    visit = state.visits.get(id) else panic("the index has only saved visits")
    is_returning = visit.is_returning or id != first
    stage: Stage = if visit.stage is :waiting(_) { :waiting([]) } else { visit.stage }
    state.visits.put(id, Visit { ..visit, customer: kept_id, is_returning, stage })
  }

  ids.filter(id => id != first)
}

fn restore_turns(edit state: State, act: Act, visit_ids: [Text]) {
  claim succeeds and rotation.only_gives_back(old state, state)
  claim fair_merges.gives_back_just(old state, state, visit_ids)
  claim history_rules.tells_of_each_return(old state, state, :merge)
  claim history_rules.tells_of_no_other_move(old state, state, :merge)
  claim history_rules.are_only_returns(old state, state)

  for done, id in visit_ids {
    invariant rotation.only_gives_back(old state, state)
    invariant fair_merges.gives_back_just(old state, state, visit_ids[..done])
    invariant history_rules.tells_of_each_return(old state, state, :merge)

    rotation.restore_every_turn(edit state, act, id, :merge)
  }
}
