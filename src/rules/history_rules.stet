// The rules that hold the history to what really happened to each place in line.
import server/saved_state { Tx }
import ../events { Cost, Event, Grounds, Happening }
import ../state { Salesperson, State }

pub fn enforce(before: State, after: State, edit tx: Tx) {
  kept_moves_told =
    tx.keeps_rule("the history tells of each change of place", tell_of_all_moves(before, after))
  proved require kept_moves_told

  kept_moves_true =
    tx.keeps_rule("what the history says of a place is true", tell_of_moves_truly(before, after))
  proved require kept_moves_true

  kept_history = tx.keeps_rule("the history is never rewritten", rewrite_no_event(before, after))
  proved require kept_history
}

// The ways in which someone's place can change.
type Move = joined | left | went_to_back | used_restored_turn | got_turn_back | lost_every_place

// Whether that happened to a salesperson. A row is none before hiring and after dismissal.
fn Move.happened(self, was: Salesperson?, now: Salesperson?) -> Bool {
  joined = was?.is_on_duty != true and now?.is_on_duty == true
  match (self, was?.standing, now?.standing) {
    (:joined, _, _) => joined
    (:left, _, _) => was?.is_on_duty == true and now?.is_on_duty != true
    (:lost_every_place, _, _) => was is not none and now is none
    (_, none, _) | (_, _, none) => false
    (:went_to_back, some(earlier), some(later)) => later.place != earlier.place and not joined
    (:used_restored_turn, some(earlier), some(later)) =>
      later.restored != earlier.restored and later.restored.size <= earlier.restored.size
    (:got_turn_back, some(earlier), some(later)) => later.restored.size > earlier.restored.size
  }
}

// Who an event says has moved, and how.
fn move_told_by(what: Happening) -> (Text, Move)? {
  match what {
    :shift_started(name) | :shift_started_with_turn(name) => (name, :joined)
    :shift_ended(name) => (name, :left)
    :dismissed(name) => (name, :lost_every_place)
    :claimed(offer, :turn) | :passed(offer, :turn) => (offer.salesperson, :went_to_back)
    :claimed(offer, :restored_turn) | :passed(offer, :restored_turn) =>
      (offer.salesperson, :used_restored_turn)
    :turn_restored(name, _) => (name, :got_turn_back)
    else => none
  }
}

// Whether an event that this change added tells of the move.
fn tells_of_move(before: State, after: State, name: Str, move: Move) -> Bool {
  any number in before.history.size() + 1..after.history.size() + 1 {
    after.history.get(number) is some(event)
      and move_told_by(event.what) is some((who, how))
      and who == name
      and how == move
  }
}

inline fn tell_of_all_moves(before: State, after: State) -> Bool {
  after.salespeople.all_changes(before.salespeople, (name, was, now) => {
    Move.all.all(move => not move.happened(was, now) or tells_of_move(before, after, name, move))
  })
}

pub inline fn tell_of_moves_truly(before: State, after: State) -> Bool {
  after.history.all_changes(before.history, (_, _, added) => {
    event = added else return true
    if move_told_by(event.what) is some((name, move))
        and not move.happened(before.salespeople.get(name), after.salespeople.get(name)) {
      return false
    }

    match event.what {
      :shift_started(name) => not has_restored_turn(after, name)
      :shift_started_with_turn(name) => has_restored_turn(after, name)
      :claimed(offer, cost) | :passed(offer, cost) =>
        event.visit is some(id) and is_the_cost(before, after, offer.salesperson, id, cost)
      :turn_restored(name, _) =>
        event.visit is some(id) and before.turns.has((name, id)) and not after.turns.has((name, id))
      else => true
    }
  })
}

fn has_restored_turn(state: State, name: Str) -> Bool {
  state.salespeople.get(name) is some(person) and not person.standing.restored.is_empty()
}

// A turn was spent on that very visit, or they kept their place for the reason that's given.
fn is_the_cost(before: State, after: State, name: Str, visit_id: Str, cost: Cost) -> Bool {
  person = before.salespeople.get(name) else return false
  visit = before.visits.get(visit_id) else return false
  had_spent = before.turns.has((name, visit_id))
  kept_place = after.salespeople.get(name)?.standing == person.standing
  match cost {
    :turn | :restored_turn => not had_spent and after.turns.has((name, visit_id))
    :none_for_returning => kept_place and visit.is_returning
    :none_for_language => kept_place and not person.languages.has(visit.language)
    :already_spent => kept_place and had_spent
  }
}

pub inline fn rewrite_no_event(before: State, after: State) -> Bool {
  after.history.all_old_rows(before.history, _ => false)
}

// `tell_of_all_moves` for one salesperson, as a function can claim it.
pub spec fn tells_of_every_move(before: State, after: State, name: Str) -> Bool {
  every move: Move {
    if move.happened(before.salespeople.row(name), after.salespeople.row(name)) {
      tells_of_move(before, after, name, move)
    }
  }
}

// The history has a new event for each turn that has come back.
pub spec fn tells_of_each_return(before: State, after: State, grounds: Grounds) -> Bool {
  after.history.size() >= before.history.size() and every name: Text, visit_id: Text {
    if has_come_back(before, after, name, visit_id) {
      any number in before.history.size() + 1..after.history.size() + 1 {
        after.history.row(number)?.what is some(:turn_restored(who, why))
          and who == name
          and why == grounds
      }
    }
  }
}

// The history is only added to, and what's added says of places just that those turns came back.
pub spec fn tells_of_no_other_move(before: State, after: State, grounds: Grounds) -> Bool {
  every number: Int {
    identical(after.history.row(number), before.history.row(number))
      or (before.history.row(number) is none
        and after.history.row(number) is some(event)
        and match event.what {
          :turn_restored(name, why) =>
            why == grounds and event.visit is some(id) and has_come_back(before, after, name, id)
          :customers_merged(_) => grounds == :merge
          :ended(_) | :contact(_, _) => true
          else => false
        })
  }
}

// Whoever got a turn back holds more than they did, and nobody has moved in any other way.
pub spec fn are_only_returns(before: State, after: State) -> Bool {
  every name: Text {
    if any id: Text { has_come_back(before, after, name, id) } {
      before.salespeople.row(name) is some(was)
        and after.salespeople.row(name) is some(now)
        and now.is_on_duty == was.is_on_duty
        and now.standing.place == was.standing.place
        and now.standing.restored.size > was.standing.restored.size
    } else {
      after.salespeople.row(name) == before.salespeople.row(name)
    }
  }
}

pub proof fn returns_are_told(before: State, after: State, name: Text, grounds: Grounds) {
  require are_only_returns(before, after), tells_of_each_return(before, after, grounds)
  claim tells_of_every_move(before, after, name)
}

spec fn has_come_back(before: State, after: State, name: Str, visit_id: Str) -> Bool {
  before.turns.row((name, visit_id)) is not none and after.turns.row((name, visit_id)) is none
}
