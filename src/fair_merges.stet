// What it means for a merge to be fair. This speaks only of the stored rows, and shares no code
// with merging.stet.
import ./claims
import ./events { Details }
import ./state { State }

pub spec fn has_open_visit(state: State, customer: Str) -> Bool {
  any id: Text {
    state.visits.row(id) is some(visit)
      and visit.customer == customer
      and visit.stage is not :ended(_)
  }
}

// The kept customer has their own name, and their own phone if they had one. Nobody else is
// touched.
pub spec fn leaves_one_record(
  before: State,
  after: State,
  kept_id: Str,
  duplicate_id: Str,
) -> Bool {
  before.customers.row(kept_id) is some(kept)
    and before.customers.row(duplicate_id) is some(duplicate)
    and after.customers.row(kept_id) is some(merged)
    and after.customers.row(duplicate_id) is none
    and merged.name == kept.name
    and merged.phone == (kept.phone else duplicate.phone)
    and every id: Text {
      id == kept_id
        or id == duplicate_id
        or identical(after.customers.row(id), before.customers.row(id))
    }
}

// The kept customer's aliases are just the duplicate's name and phone, and the aliases of both.
pub spec fn keeps_details(before: State, after: State, kept_id: Str, duplicate_id: Str) -> Bool {
  before.customers.row(kept_id) is some(kept)
    and before.customers.row(duplicate_id) is some(duplicate)
    and after.customers.row(kept_id) is some(merged)
    and every details: Details {
      merged.aliases.has(details)
        == ((details.name == duplicate.name and details.phone == duplicate.phone)
          or kept.aliases.has(details)
          or duplicate.aliases.has(details))
    }
}

// The first new event tells of the merge, to just those who then have a claim.
pub spec fn tells_of_merge(
  before: State,
  after: State,
  kept_id: Str,
  duplicate_id: Str,
  now: Moment,
) -> Bool {
  number = before.history.size() + 1
  before.history.row(number) is none
    and after.history.row(number) is some(event)
    and event.customer == kept_id
    and event.what is :customers_merged(merge)
    and merge.duplicate_id == duplicate_id
    and after.customers.row(kept_id) is some(merged)
    and every name: Text {
      merge.claimants.has(name) == merged.claims.is_held_by(name, now)
    }
}

pub spec fn keeps_claims(
  before: State,
  after: State,
  kept_id: Str,
  duplicate_id: Str,
  now: Moment,
) -> Bool {
  kept = before.customers.row(kept_id)?.claims else return false
  duplicate = before.customers.row(duplicate_id)?.claims else return false
  both = after.customers.row(kept_id)?.claims else return false
  kept_came_first = any id: Text {
    before.visits.row(id)?.customer == kept_id
      and not is_later_visit(before, kept_id, duplicate_id, id)
  }

  if kept_came_first {
    claims.are_combined(kept, duplicate, both, now)
  } else {
    claims.are_combined(duplicate, kept, both, now)
  }
}

// The duplicate's id now means the kept customer, and so does each that meant the duplicate. No
// other id changes its meaning.
pub spec fn redirects_ids(before: State, after: State, kept_id: Str, duplicate_id: Str) -> Bool {
  before.duplicates.row(duplicate_id) is none and every id: Text {
    if id == duplicate_id or before.duplicates.row(id)?.kept_id == duplicate_id {
      after.duplicates.row(id)?.kept_id == kept_id
    } else {
      after.duplicates.row(id) == before.duplicates.row(id)
    }
  }
}

spec fn is_on_either(state: State, one: Str, other: Str, id: Str) -> Bool {
  state.visits.row(id) is some(visit) and (visit.customer == one or visit.customer == other)
}

pub spec fn is_later_visit(state: State, one: Str, other: Str, id: Str) -> Bool {
  is_on_either(state, one, other, id)
    and any earlier: Text { earlier < id and is_on_either(state, one, other, earlier) }
}

// A visit on either record is now the kept customer's, has no passes, and is returning unless it
// was their first. Any other is as it was.
pub spec fn is_joined(
  before: State,
  after: State,
  kept_id: Str,
  duplicate_id: Str,
  id: Str,
) -> Bool {
  if not is_on_either(before, kept_id, duplicate_id, id) {
    return after.visits.row(id) == before.visits.row(id)
  }

  before.visits.row(id) is some(was)
    and after.visits.row(id) is some(now)
    and now.customer == kept_id
    and now.is_returning == (was.is_returning or is_later_visit(before, kept_id, duplicate_id, id))
    and if was.stage is :waiting(_) {
      now.stage is :waiting(passed_by) and passed_by.is_empty()
    } else {
      now.stage == was.stage
    }
}

pub spec fn gives_back_just(before: State, after: State, visit_ids: [Text]) -> Bool {
  every id: Text, name: Text {
    if visit_ids.has(id) {
      has_turn_back(before, after, name, id)
    } else {
      after.turns.row((name, id)) == before.turns.row((name, id))
    }
  }
}

// If they had spent a turn on the visit and haven't been dismissed, they hold it in its old place.
pub spec fn has_turn_back(before: State, after: State, name: Str, visit_id: Str) -> Bool {
  person = after.salespeople.row(name) else return true
  turn = before.turns.row((name, visit_id)) else return true
  after.turns.row((name, visit_id)) is none and person.standing.restored.has(turn.place)
}
