// The line of salespeople. Every change to someone's place in it is made here.
import error
import ./events { Act, Cost, Grounds }
import ./rules/history_rules
import ./standing { Standing }
import ./state { Languages, Salesperson, State, Turn, max_salespeople }

// Those who are on duty, from first to last.
pub fn line(state: State) -> List<(Text, Salesperson)> {
  claim every (name, person) in result {
    person.is_on_duty and state.salespeople.row(name) == person
  }

  claim every name: Text {
    if state.salespeople.row(name)?.is_on_duty == true {
      any (each, _) in result { each == name }
    }
  }

  claim every j in 0..result.size {
    every i in 0..j {
      result[i].0 != result[j].0
        and result[i].1.standing.next_place() <= result[j].1.standing.next_place()
    }
  }

  state.salespeople.all()
    .to_list()
    .filter(((_, person)) => person.is_on_duty)
    .sorted_by(((_, person)) => person.standing.next_place())
}

pub fn salesperson(state: State, name: Str) -> Salesperson {
  state.salespeople.get(name) else fail error.not_found("there's no such salesperson")
}

fn issue_back_place(edit state: State) -> Int {
  state.places_issued += 1
  state.places_issued
}

pub fn add_salesperson(edit state: State, name: Str, languages: Languages) {
  if state.salespeople.size() >= max_salespeople {
    fail error.conflict("there can be {max_salespeople} salespeople at most", code: "team_full")
  }

  standing = Standing(issue_back_place(edit state))
  state.salespeople.insert(name, Salesperson { languages, standing })
}

pub fn remove_salesperson(edit state: State, act: Act, name: Str) {
  if not state.salespeople.has(name) { return }
  end_shift(edit state, act, name)
  state.salespeople.remove(name)
  state.record(act, :dismissed(name))

  // This shows the proof of `State.rules` where the end of their shift is told.
  prove if (old state).salespeople.row(name)?.is_on_duty == true {
    state.history.row((old state).history.size() + 1)?.what is some(:shift_ended(who))
      and who == name
  }
}

// A new order is saved, but decides nothing, so the history leaves it out.
pub fn set_languages(edit state: State, act: Act, name: Str, languages: Languages) {
  person = salesperson(state, name)
  state.salespeople.put(name, Salesperson { ..person, languages })
  if Set.of(languages) != Set.of(person.languages) {
    state.record(act, :languages_changed(name, person.languages, languages))
  }
}

// A shift starts at the back of the line, except that a restored turn keeps its place. Starting one
// that has already started changes nothing.
pub fn start_shift(edit state: State, act: Act, name: Str) {
  var person = salesperson(state, name)
  if person.is_on_duty { return }
  person.is_on_duty = true
  person.standing.go_to_back(issue_back_place(edit state))
  state.salespeople.put(name, person)
  has_turn = not person.standing.restored.is_empty()
  state.record(act, if has_turn { :shift_started_with_turn(name) } else { :shift_started(name) })
}

pub fn end_shift(edit state: State, act: Act, name: Str) {
  person = salesperson(state, name)
  if not person.is_on_duty { return }
  if state.is_serving(name) {
    fail error.conflict("end their visit or hand it over first", code: "serving")
  }

  state.salespeople.put(name, Salesperson { ..person, is_on_duty: false })
  state.record(act, :shift_ended(name))
}

// Takes the turn that a salesperson owes for a visitor, if they owe one. Nobody owes two, or
// they could pile up turns to be restored by passing one visitor again and again.
pub fn charge_turn(edit state: State, name: Str, visit_id: Str, is_returning: Bool) -> Cost {
  claim if is_returning or (old state).turns.row((name, visit_id)) is not none {
    succeeds and identical(state, old state)
  } else {
    succeeds == ((old state).salespeople.row(name) is not none)
      and (fails or spends_turn(old state, state, name, visit_id))
  }

  if is_returning { return :none_for_returning }
  if state.turns.has((name, visit_id)) { return :already_spent }

  var person = salesperson(state, name)
  cost: Cost = if person.standing.restored.is_empty() { :turn } else { :restored_turn }
  place = person.standing.spend_turn(issue_back_place(edit state))
  state.turns.insert((name, visit_id), Turn { place })
  state.salespeople.put(name, person)
  cost
}

// Their next turn is spent, and its place is saved with the visit. It's a restored turn if they
// have one, and otherwise they go to a place that has just been issued. Nobody else is touched.
pub spec fn spends_turn(before: State, after: State, name: Str, visit_id: Str) -> Bool {
  before.salespeople.row(name)?.standing is some(earlier)
    and after.salespeople.row(name)?.standing is some(later)
    and after.turns.row((name, visit_id))?.place == earlier.next_place()
    and after.turns.differs_only_at(before.turns, (name, visit_id))
    and after.salespeople.differs_only_at(before.salespeople, name)
    and if earlier.restored.is_empty() {
      later.restored.is_empty() and later.place > before.places_issued
    } else {
      later.place == earlier.place
        and later.restored.size == earlier.restored.size - 1
        and every place in earlier.restored {
          place == earlier.next_place() or later.restored.has(place)
        }
    }
}

pub fn restore_turn(edit state: State, act: Act, name: Str, visit_id: Str, grounds: Grounds) {
  claim succeeds
    == ((old state).salespeople.row(name) is not none
      and (old state).turns.row((name, visit_id)) is not none)
  claim if succeeds { gets_turn_back(old state, state, name, visit_id) }
  claim state.salespeople.differs_only_at(old state.salespeople, name)
  claim state.turns.differs_only_at(old state.turns, (name, visit_id))
  claim if succeeds {
    state.history.size() == (old state).history.size() + 1
      and state.history.differs_only_at(old state.history, state.history.size())
      and state.history.row(state.history.size())?.what is some(:turn_restored(who, why))
      and who == name
      and why == grounds
  }

  var person = salesperson(state, name)
  turn = state.turns.get((name, visit_id))
    else fail error.conflict("they have no spent turn on that visit", code: "nothing_to_restore")
  person.standing.restore_turn(turn.place)
  state.turns.remove((name, visit_id))
  state.salespeople.put(name, person)
  state.record_for_visit(act, visit_id, :turn_restored(name, grounds))
}

// They have one more restored turn, in the place that the spent one had, and that one is used up.
spec fn gets_turn_back(before: State, after: State, name: Str, visit_id: Str) -> Bool {
  before.turns.row((name, visit_id)) is some(turn)
    and after.turns.row((name, visit_id)) is none
    and before.salespeople.row(name) is some(earlier)
    and after.salespeople.row(name) is some(later)
    and later.is_on_duty == earlier.is_on_duty
    and later.standing.place == earlier.standing.place
    and later.standing.restored == earlier.standing.restored + [turn.place]
}

// Gives back the turns of those who passed the visitor, as well as of the one who claimed them.
pub fn restore_every_turn(edit state: State, act: Act, visit_id: Str, grounds: Grounds) {
  claim succeeds and gives_back_every_turn(old state, state, visit_id)
  claim only_gives_back(old state, state)
  claim history_rules.tells_of_each_return(old state, state, grounds)
    and history_rules.tells_of_no_other_move(old state, state, grounds)

  spent = state.turns.all_with_key(it => it.visit, visit_id).keys()
  for done, (name, _) in spent {
    invariant only_gives_back(old state, state)
    invariant spares_other_visits(old state, state, visit_id)
    invariant history_rules.tells_of_each_return(old state, state, grounds)
    invariant history_rules.tells_of_no_other_move(old state, state, grounds)
    invariant every each: Text {
      if spent[..done].has((each, visit_id)) and (old state).salespeople.row(each) is not none {
        gets_turn_back(old state, state, each, visit_id)
      } else {
        is_left_alone(old state, state, each, visit_id)
      }
    }

    // Someone who has since been dismissed has no place to go back to.
    if state.salespeople.has(name) { restore_turn(edit state, act, name, visit_id, grounds) }
  }
}

// Everyone who spent a turn on the visit and hasn't been dismissed gets it back, and nobody else
// gets anything.
pub spec fn gives_back_every_turn(before: State, after: State, visit_id: Str) -> Bool {
  spares_other_visits(before, after, visit_id) and every name: Text {
    if before.turns.row((name, visit_id)) is not none and before.salespeople.row(name) is not none {
      gets_turn_back(before, after, name, visit_id)
    } else {
      is_left_alone(before, after, name, visit_id)
    }
  }
}

spec fn spares_other_visits(before: State, after: State, visit_id: Str) -> Bool {
  every key: (Text, Text) {
    key.1 == visit_id or after.turns.row(key) == before.turns.row(key)
  }
}

spec fn is_left_alone(before: State, after: State, name: Str, visit_id: Str) -> Bool {
  after.salespeople.row(name) == before.salespeople.row(name)
    and after.turns.row((name, visit_id)) == before.turns.row((name, visit_id))
}

// No turn is spent and no place is lost. Each has one more restored turn for each spent one that's
// gone.
pub spec fn only_gives_back(before: State, after: State) -> Bool {
  (every key: (Text, Text) {
    after.turns.row(key) is none or after.turns.row(key) == before.turns.row(key)
  })
    and every name: Text {
      match (before.salespeople.row(name), after.salespeople.row(name)) {
        (some(earlier), some(later)) => later.standing.place == earlier.standing.place
          and (every place in earlier.standing.restored { later.standing.restored.has(place) })
          and later.standing.restored.size - earlier.standing.restored.size
            == before.turns.count_in(:under(name)) - after.turns.count_in(:under(name))
        (none, none) => true
        else => false
      }
    }
}
