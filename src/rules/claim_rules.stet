// The rules that hold each customer's claims to the contacts and merges in the history.
import server/saved_state { Tx }
import ../claims { Claims }
import ../state { State }
import ./merge_rules

pub fn enforce(before: State, after: State, edit tx: Tx) {
  kept_lapses = tx.keeps_rule(
    "a claim never lapses sooner than it would have",
    shorten_no_claim(before, after, tx.now),
  )
  proved require kept_lapses

  kept_claims = tx.keeps_rule(
    "only a contact or a merge changes a customer's claims",
    explain_all_claims(before, after, tx.now),
  )
  proved require kept_claims

  tx.guard_rule("a dismissed salesperson makes no new contact", stop_at_dismissal(before, after))
}

// Whatever a change does, no claim lapses sooner than it would have. One on a duplicate goes on as
// a claim on the customer who is kept.
inline fn shorten_no_claim(before: State, after: State, now: Moment) -> Bool {
  after.customers.all_changes(before.customers, (id, was, _) => {
    earlier = was?.claims else return true
    heir = merge_rules.merged_into(before, after, id) else id
    later = after.customers.get(heir)?.claims else return earlier.claimants(now).is_empty()
    earlier.claimants(now).all(name => later.lapse_of(name, now) >= earlier.lapse_of(name, now))
  })
}

// A claim is made or lengthened only by its own salesperson's contact, and then it lasts for the
// set days. A customer is removed only by a merge, which brings their claims to the one who is
// kept.
inline fn explain_all_claims(before: State, after: State, now: Moment) -> Bool {
  after.customers.all_changes(before.customers, (id, was, is_now) => {
    earlier = was?.claims else Claims()
    later = is_now?.claims else return merge_rules.merged_into(before, after, id) is not none
    brought = merge_rules.claims_brought_to(before, after, id)
    renewed_until = now + 24h * before.claim_days
    (earlier.claimants(now) + later.claimants(now)).all(name => {
      lapses_at = later.lapse_of(name, now)
      lapses_at == earlier.lapse_of(name, now)
        or lapses_at == brought?.lapse_of(name, now)
        or (lapses_at == renewed_until and tells_of_contact(before, after, id, name, renewed_until))
    })
  })
}

// The two rules above, for a change that adds no customer, as a function can claim them.
pub spec fn only_lengthen_claims(before: State, after: State, now: Moment) -> Bool {
  every id: Text, name: Text {
    match (before.customers.row(id), after.customers.row(id)) {
      (some(earlier), some(later)) => {
        (was, lapses_at) = (earlier.claims.lapse_of(name, now), later.claims.lapse_of(name, now))
        lapses_at == was
          or (was < lapses_at
            and lapses_at == now + 24h * before.claim_days
            and tells_of_contact(before, after, id, name, lapses_at))
      }
      (none, none) => true
      else => false
    }
  }
}

// Someone who has been dismissed has no more contacts, except from a visit that they had already
// served, as it ends. So their claims run out.
inline fn stop_at_dismissal(before: State, after: State) -> Bool {
  after.history.all_changes(before.history, (_, _, added) => {
    event = added else return true
    :contact(name, _) = event.what else return true
    if before.salespeople.has(name) { return true }
    (id, visit) =
      before.visits.find(it => it.customer, event.customer else return false) else return false
    visit.stage is :serving(_, handed_over_by)
      and handed_over_by.has(name)
      and after.visits.get(id)?.stage == :ended(:helped)
  })
}

// Whether an event that this change added tells of the contact.
pub fn tells_of_contact(
  before: State,
  after: State,
  customer: Str,
  name: Str,
  lapses_at: Moment,
) -> Bool {
  any number in before.history.size() + 1..after.history.size() + 1 {
    after.history.get(number) is some(event)
      and event.customer == customer
      and event.what is :contact(who, until)
      and who == name
      and until == lapses_at
  }
}
