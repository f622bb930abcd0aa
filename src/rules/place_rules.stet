// The rules on how a place in line may be lost or won back.
import server/saved_state { Tx }
import ../state { State }
import ./merge_rules

pub fn enforce(before: State, after: State, edit tx: Tx) {
  // The first three together keep anyone from losing their place over a returning customer.
  kept_places =
    tx.keeps_rule("a place is lost only by a turn or a new shift", move_back_fairly(before, after))
  proved require kept_places

  kept_returning_free = tx.keeps_rule(
    "no turn is spent on a returning visitor",
    charge_only_for_new_visitors(before, after),
  )
  proved require kept_returning_free

  kept_returners =
    tx.keeps_rule("a customer who is on file counts as returning", know_returners(before, after))
  proved require kept_returners

  kept_back = tx.keeps_rule(
    "a shift or a move starts behind every earlier place",
    issue_new_places(before, after),
  )
  proved require kept_back

  kept_restored_once = tx.keeps_rule(
    "only a spent turn is restored, and only once",
    restore_only_spent_turns(before, after),
  )
  proved require kept_restored_once
}

inline fn move_back_fairly(before: State, after: State) -> Bool {
  after.salespeople.all_changes(before.salespeople, (name, was, now) => {
    match (was, now) {
      (some(earlier), some(later)) => later.standing.keeps_all_of(earlier.standing)
        or (later.is_on_duty and not earlier.is_on_duty)
        or after.turns.count_under(name) > before.turns.count_under(name)
      else => true
    }
  })
}

inline fn charge_only_for_new_visitors(before: State, after: State) -> Bool {
  after.turns.all_changes(before.turns, ((_, id), _, turn) => {
    turn is none or (after.visits.get(id) is some(visit) and not visit.is_returning)
  })
}

// Without this, a route could charge for a returning customer by logging them as new.
inline fn know_returners(before: State, after: State) -> Bool {
  after.visits.all_changes(before.visits, (_, was, now) => {
    match (was, now) {
      (none, some(visit)) => visit.is_returning or not before.customers.has(visit.customer)
      (some(earlier), some(later)) => (earlier.is_returning == later.is_returning
          and earlier.customer == later.customer)
        or merge_rules.explains_visit(before, after, earlier, later)
      (_, none) => was is none
    }
  })
}

inline fn issue_new_places(before: State, after: State) -> Bool {
  after.places_issued >= before.places_issued
    and after.salespeople.all_changes(before.salespeople, (_, was, now) => {
      later = now else return true
      stays = was is some(earlier)
        and later.standing.place == earlier.standing.place
        and (earlier.is_on_duty or not later.is_on_duty)
      stays or before.places_issued < later.standing.place <= after.places_issued
    })
}

inline fn restore_only_spent_turns(before: State, after: State) -> Bool {
  after.salespeople.all_changes(before.salespeople, (name, was, now) => {
    match (was, now) {
      (some(earlier), some(later)) => later.standing.restored.size - earlier.standing.restored.size
        <= max(before.turns.count_under(name) - after.turns.count_under(name), 0)
      else => true
    }
  })
}
