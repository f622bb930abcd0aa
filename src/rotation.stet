// The line of salespeople. Every change to someone's place in it is made here.
import error
import ./events { Act, Cost, Grounds }
import ./standing { Standing }
import ./state { Languages, Salesperson, State, Turn, max_salespeople }

// Those who are on duty, from first to last.
pub fn line(state: State) -> List<(Text, Salesperson)> {
  claim every (name, person) in result {
    person.is_on_duty and state.salespeople.row(name) == person
  }

  claim every name: Text {
    if state.salespeople.row(name)?.is_on_duty == true {
      any (each, _) in result { each == name }
    }
  }

  claim every j in 0..result.size {
    every i in 0..j {
      result[i].0 != result[j].0
        and result[i].1.standing.next_place() <= result[j].1.standing.next_place()
    }
  }

  state.salespeople.all()
    .to_list()
    .filter(((_, person)) => person.is_on_duty)
    .sorted_by(((_, person)) => person.standing.next_place())
}

pub fn salesperson(state: State, name: Str) -> Salesperson {
  state.salespeople.get(name) else fail error.not_found("there's no such salesperson")
}

fn issue_back_place(edit state: State) -> Int {
  state.places_issued += 1
  state.places_issued
}

pub fn add_salesperson(edit state: State, name: Str, languages: Languages) {
  if state.salespeople.size() >= max_salespeople {
    fail error.conflict("there can be {max_salespeople} salespeople at most", code: "team_full")
  }

  standing = Standing(issue_back_place(edit state))
  state.salespeople.insert(name, Salesperson { languages, standing })
}

pub fn remove_salesperson(edit state: State, act: Act, name: Str) {
  if not state.salespeople.has(name) { return }
  end_shift(edit state, act, name)
  state.salespeople.remove(name)
}

pub fn set_languages(edit state: State, name: Str, languages: Languages) {
  state.salespeople.put(name, Salesperson { ..salesperson(state, name), languages })
}

// A shift starts at the back of the line, so stepping out is no way to dodge a visitor. Starting
// one that has already started changes nothing.
pub fn start_shift(edit state: State, act: Act, name: Str) {
  var person = salesperson(state, name)
  if person.is_on_duty { return }
  person.is_on_duty = true
  person.standing.go_to_back(issue_back_place(edit state))
  state.salespeople.put(name, person)
  state.record(act, :shift_started(name))
}

pub fn end_shift(edit state: State, act: Act, name: Str) {
  person = salesperson(state, name)
  if not person.is_on_duty { return }
  if state.is_serving(name) {
    fail error.conflict("end their visit or hand it over first", code: "serving")
  }

  state.salespeople.put(name, Salesperson { ..person, is_on_duty: false })
  state.record(act, :shift_ended(name))
}

// Takes the turn that a salesperson owes for a visitor, if they owe one. Nobody owes two, or
// they could pile up turns to be restored by passing one visitor again and again.
pub fn charge_turn(edit state: State, name: Str, visit_id: Str, is_returning: Bool) -> Cost {
  if is_returning { return :none_for_returning }
  if state.turns.has((name, visit_id)) { return :already_spent }

  var person = salesperson(state, name)
  cost: Cost = if person.standing.restored.is_empty() { :turn } else { :restored_turn }
  place = person.standing.spend_turn(issue_back_place(edit state))
  state.turns.insert((name, visit_id), Turn { place })
  state.salespeople.put(name, person)
  cost
}

pub fn restore_turn(edit state: State, act: Act, name: Str, visit_id: Str, grounds: Grounds) {
  claim succeeds
    == ((old state).salespeople.row(name) is not none
      and (old state).turns.row((name, visit_id)) is not none)
  claim if succeeds {
    (old state).turns.row((name, visit_id)) is some(turn)
      and state.salespeople.row(name) is some(person)
      and person.standing.restored.has(turn.place)
      and state.turns.row((name, visit_id)) is none
  }

  var person = salesperson(state, name)
  turn = state.turns.get((name, visit_id))
    else fail error.conflict("they have no spent turn on that visit", code: "nothing_to_restore")
  person.standing.restore_turn(turn.place)
  state.turns.remove((name, visit_id))
  state.salespeople.put(name, person)
  state.record_for_visit(act, visit_id, :turn_restored(name, grounds))
}

// Gives back the turns of those who passed the visitor, as well as of the one who claimed them.
pub fn restore_turns_for_directions(edit state: State, act: Act, visit_id: Str) {
  claim only_gives_back(old state, state)

  for (name, _) in state.turns.all_with_key(it => it.visit, visit_id).keys() {
    invariant only_gives_back(old state, state)

    // Someone who has since been dismissed has no place to go back to.
    if state.salespeople.has(name) { restore_turn(edit state, act, name, visit_id, :directions) }
  }
}

// No turn is spent and no place is lost. Each has one more restored turn for each spent one that's
// gone.
spec fn only_gives_back(before: State, after: State) -> Bool {
  (every key: (Text, Text) {
    after.turns.row(key) is none or after.turns.row(key) == before.turns.row(key)
  })
    and every name: Text {
      match (before.salespeople.row(name), after.salespeople.row(name)) {
        (some(earlier), some(later)) => later.standing.place == earlier.standing.place
          and (every place in earlier.standing.restored { later.standing.restored.has(place) })
          and later.standing.restored.size - earlier.standing.restored.size
            == before.turns.count_in(:under(name)) - after.turns.count_in(:under(name))
        (none, none) => true
        else => false
      }
    }
}
