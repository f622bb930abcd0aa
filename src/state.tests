// These break each rule in `State.rules` on purpose. The routes never do, so nothing else would
// notice if a rule were weakened or removed.

fn act() -> Act { Act { by: "meg", at: Moment.epoch() } }

// Makes an edit to a State in which Ann is on duty, and returns the rule that it breaks, or "".
fn rule_broken_by(make_edit: fn(edit State)) -> Text {
  var before = State {}
  before.staff.insert("ann", Employee { account: "1", job: :salesperson })
  before.salespeople.insert("ann", Salesperson {
    languages: ["en"],
    standing: Standing(1),
    is_on_duty: true,
  })

  before.record(act(), :shift_started("ann"))
  split = credit.split_equally(["ann"])
  before.sales.insert("s", Sale { deal: "D-1", customer: "c", recorded: act(), split, event: 1 })

  var after = copy before, tx = saved_state.fake_tx("1", Moment.epoch())
  make_edit(edit after)
  saved_state.run_rules(before, after, edit tx)
  if tx.broken_rule is some(broken) { "{broken.text()}" } else { "" }
}

fn move_ann(edit state: State, place: Int) {
  expect state.salespeople.update("ann", ann => { ann.standing = Standing(place) })
}

test "a name always means the same person" {
  rule = "a name always means the same person"
  expect rule_broken_by(state => state.staff.remove("ann")) == rule
  expect rule_broken_by(state => state.staff.put("ann", Employee { account: "2", job: :manager }))
    == rule
}

fn spend_anns_turn(edit state: State, is_returning: Bool) {
  state.visits.put("v", Visit { customer: "c", language: "en", is_returning, arrived_at: act().at })
  state.turns.put(("ann", "v"), Turn { place: 1 })
  move_ann(edit state, 2)
}

test "a place is lost only by a turn or a new shift" {
  expect rule_broken_by(state => move_ann(edit state, 2))
    == "a place is lost only by a turn or a new shift"
}

test "no turn is spent on a returning visitor" {
  expect rule_broken_by(state => spend_anns_turn(edit state, true))
    == "no turn is spent on a returning visitor"
}

test "only a spent turn is restored, and only once" {
  broken = rule_broken_by(state => {
    expect state.salespeople.update("ann", ann => ann.standing.restore_turn(0))
  })

  expect broken == "only a spent turn is restored, and only once"
}

test "a change of place adds to the history" {
  expect rule_broken_by(state => spend_anns_turn(edit state, false))
    == "a change of place adds to the history"
}

test "the history is never rewritten" {
  rule = "the history is never rewritten"
  other = Event { act: act(), what: :shift_ended("ann") }
  expect rule_broken_by(state => state.history.put(1, other)) == rule
  expect rule_broken_by(state => state.history.remove(1)) == rule
  expect rule_broken_by(state => state.history.put(2, other)) == ""
}

test "a sale is never rewritten" {
  rule = "a sale is never rewritten"
  expect rule_broken_by(state => state.sales.remove("s")) == rule
  split = credit.split_equally(["bo"])
  expect rule_broken_by(state => {
    expect state.sales.update("s", sale => { sale.split = split })
  }) == rule
}
