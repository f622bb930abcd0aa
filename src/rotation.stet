// The line of salespeople. Every change to someone's place in it is made here.
import error
import ./events { Act, Cost }
import ./standing { Standing }
import ./state { Languages, Salesperson, State, Turn, max_salespeople }

// Those who are on duty, from first to last.
pub fn line(state: State) -> List<(Text, Salesperson)> {
  state.salespeople.all()
    .to_list()
    .filter(((_, person)) => person.is_on_duty)
    .sorted_by(((_, person)) => person.standing.next_place())
}

pub fn salesperson(state: State, name: Str) -> Salesperson {
  state.salespeople.get(name) else fail error.not_found("there's no such salesperson")
}

fn issue_back_place(edit state: State) -> Int {
  state.places_issued += 1
  state.places_issued
}

pub fn add_salesperson(edit state: State, name: Str, languages: Languages) {
  if state.salespeople.size() >= max_salespeople {
    fail error.conflict("there can be {max_salespeople} salespeople at most", code: "team_full")
  }

  standing = Standing(issue_back_place(edit state))
  state.salespeople.insert(name, Salesperson { languages, standing })
}

pub fn remove_salesperson(edit state: State, act: Act, name: Str) {
  if not state.salespeople.has(name) { return }
  end_shift(edit state, act, name)
  state.salespeople.remove(name)
}

pub fn set_languages(edit state: State, name: Str, languages: Languages) {
  state.salespeople.put(name, Salesperson { ..salesperson(state, name), languages })
}

// A shift starts at the back of the line, so stepping out is no way to dodge a visitor. Starting
// one that has already started changes nothing.
pub fn start_shift(edit state: State, act: Act, name: Str) {
  var person = salesperson(state, name)
  if person.is_on_duty { return }
  person.is_on_duty = true
  person.standing.go_to_back(issue_back_place(edit state))
  state.salespeople.put(name, person)
  state.record(act, :shift_started(name))
}

pub fn end_shift(edit state: State, act: Act, name: Str) {
  person = salesperson(state, name)
  if not person.is_on_duty { return }
  if state.is_serving(name) {
    fail error.conflict("end their visit or hand it over first", code: "serving")
  }

  state.salespeople.put(name, Salesperson { ..person, is_on_duty: false })
  state.record(act, :shift_ended(name))
}

// Takes the turn that a salesperson owes for a visitor, if they owe one. Nobody owes two, or
// they could pile up turns to be restored by passing one visitor again and again.
pub fn charge_turn(edit state: State, name: Str, visit_id: Str, is_returning: Bool) -> Cost {
  if is_returning { return :none_for_returning }
  if state.turns.has((name, visit_id)) { return :already_spent }

  var person = salesperson(state, name)
  state.turns.insert((name, visit_id), Turn { place: person.standing.next_place() })
  person.standing.go_to_back(issue_back_place(edit state))
  state.salespeople.put(name, person)
  :turn
}
