// These break each rule in `State.rules` on purpose. The routes never do, so nothing else would
// notice if a rule were weakened or removed.
import ./events { Cost, Merge }
import ./greeting { Offer }
import ./merging

fn act() -> Act { Act { by: "meg", at: Moment.epoch() } }

// Makes an edit to a State in which Ann is on duty, and returns the rule that it breaks, or "".
fn rule_broken_by(make_edit: fn(edit State)) -> Text {
  rule_broken_after(_ => {}, make_edit)
}

// The same, where `set_up` is an earlier change.
fn rule_broken_after(set_up: fn(edit State), make_edit: fn(edit State)) -> Text {
  var before = State { places_issued: 1 }
  before.staff.insert("ann", Employee { account: "1", job: :salesperson })
  before.salespeople.insert("ann", Salesperson {
    languages: ["en"],
    standing: Standing(1),
    is_on_duty: true,
  })

  before.record(act(), :shift_started("ann"))
  split = credit.split_equally(["ann"])
  before.sales.insert("s", Sale { deal: "D-1", customer: "c", recorded: act(), split, event: 1 })

  for id in ["v", "other"] {
    before.customers.insert(id, Customer { name: id, phone: none })
    before.visits.insert(id, Visit {
      customer: id,
      language: "en",
      is_returning: false,
      arrived_at: act().at,
    })
  }

  set_up(edit before)

  var after = copy before, tx = saved_state.fake_tx("1", Moment.epoch())
  make_edit(edit after)
  saved_state.run_rules(before, after, edit tx)
  if tx.broken_rule is some(broken) { "{broken.text()}" } else { "" }
}

fn move_ann(edit state: State, place: Int) {
  state.places_issued = max(state.places_issued, place)
  expect state.salespeople.update("ann", ann => { ann.standing = Standing(place) })
}

test "a name always means the same person" {
  rule = "a name always means the same person"
  expect rule_broken_by(state => state.staff.remove("ann")) == rule
  expect rule_broken_by(state => state.staff.put("ann", Employee { account: "2", job: :manager }))
    == rule
}

fn spend_anns_turn(edit state: State, is_returning: Bool) {
  expect state.visits.update("v", visit => { visit.is_returning = is_returning })
  state.turns.put(("ann", "v"), Turn { place: 1 })
  move_ann(edit state, 2)
}

test "a place is lost only by a turn or a new shift" {
  expect rule_broken_by(state => move_ann(edit state, 2))
    == "a place is lost only by a turn or a new shift"
}

test "no turn is spent on a returning visitor" {
  expect rule_broken_by(state => spend_anns_turn(edit state, true))
    == "no turn is spent on a returning visitor"
}

test "a customer who is on file counts as returning" {
  rule = "a customer who is on file counts as returning"
  is_returning = each(true, false)
  visit = Visit { customer: "c", language: "en", is_returning, arrived_at: act().at }
  expect rule_broken_with_claim(state => state.visits.insert("new", visit))
    == if is_returning { "" } else { rule }
  expect rule_broken_by(state => state.visits.put("v", visit)) == rule
}

test "a shift or a move starts behind every earlier place" {
  rule = "a shift or a move starts behind every earlier place"
  expect rule_broken_by(state => { state.places_issued = 0 }) == rule
  expect rule_broken_after(
    state => { state.places_issued = 2 },
    state => spend_anns_turn(edit state, false),
  ) == rule
  expect rule_broken_after(
    state => set_anns_duty(edit state, false),
    state => set_anns_duty(edit state, true),
  ) == rule
}

test "only a spent turn is restored, and only once" {
  broken = rule_broken_by(state => {
    expect state.salespeople.update("ann", ann => ann.standing.restore_turn(0))
  })

  expect broken == "only a spent turn is restored, and only once"
}

const untold = "the history tells of each change of place"
const untrue = "what the history says of a place is true"

fn record_claim(edit state: State, name: Str, visit: Str, cost: Cost) {
  state.record_for_visit(
    act(),
    visit,
    :claimed(Offer { salesperson: name, basis: :rotation }, cost),
  )
}

// Ann goes to the back for the visit "v", and the history gets the event that's described.
fn rule_broken_by_telling(name: Str, visit: Str, cost: Cost) -> Text {
  rule_broken_by(state => {
    spend_anns_turn(edit state, false)
    record_claim(edit state, name, visit, cost)
  })
}

test "going to the back needs an event with the right person, visit and cost" {
  expect rule_broken_by(state => spend_anns_turn(edit state, false)) == untold
  expect rule_broken_by_telling("bo", "v", :turn) == untold
  expect rule_broken_by_telling("ann", "other", :turn) == untrue
  cost = each(Cost.all)
  expect rule_broken_by_telling("ann", "v", cost) == if cost == :turn { "" } else { untold }
}

test "an event from an earlier change explains nothing" {
  expect rule_broken_after(
    state => record_claim(edit state, "ann", "v", :turn),
    state => spend_anns_turn(edit state, false),
  ) == untold
}

fn set_anns_duty(edit state: State, is_on_duty: Bool) {
  expect state.salespeople.update("ann", ann => { ann.is_on_duty = is_on_duty })
}

test "joining or leaving the line needs an event" {
  expect rule_broken_by(state => set_anns_duty(edit state, false)) == untold
  expect rule_broken_by(state => state.salespeople.remove("ann")) == untold
  expect rule_broken_after(
    state => set_anns_duty(edit state, false),
    state => {
      set_anns_duty(edit state, true)
      move_ann(edit state, 2)
    },
  ) == untold
}

test "a dismissal needs an event, even off duty" {
  (is_removed, is_told, broken) =
    each((true, true, ""), (true, false, untold), (false, true, untrue))
  expect rule_broken_after(
    state => set_anns_duty(edit state, false),
    state => {
      if is_removed { state.salespeople.remove("ann") }
      if is_told { state.record(act(), :dismissed("ann")) }
    },
  ) == broken
}

fn give_anns_turn_back(edit state: State, place: Int) {
  state.turns.remove(("ann", "v"))
  expect state.salespeople.update("ann", ann => ann.standing.restore_turn(place))
}

test "getting a turn back needs an event on the visit that it was spent on" {
  (visit, broken) = each(("v", ""), ("other", untrue), ("", untold))
  expect rule_broken_after(
    state => spend_anns_turn(edit state, false),
    state => {
      give_anns_turn_back(edit state, 1)
      if visit != "" {
        state.record_for_visit(act(), visit, :turn_restored("ann", :directions))
      }
    },
  ) == broken
}

test "using a restored turn needs an event that says so" {
  cost = each(Cost.all)
  broken = rule_broken_after(
    state => {
      spend_anns_turn(edit state, false)
      give_anns_turn_back(edit state, 1)
    },
    state => {
      spend_anns_turn(edit state, false)
      record_claim(edit state, "ann", "v", cost)
    },
  )

  expect broken == if cost == :restored_turn { "" } else { untold }
}

test "a shift's event says whether it starts with a restored turn" {
  (has_turn, says_so) = (each(true, false), each(true, false))
  broken = rule_broken_after(
    state => {
      spend_anns_turn(edit state, false)
      if has_turn { give_anns_turn_back(edit state, 1) }
      set_anns_duty(edit state, false)
    },
    state => {
      state.places_issued = 3
      expect state.salespeople.update("ann", ann => ann.standing.go_to_back(3))
      set_anns_duty(edit state, true)
      state.record(
        act(),
        if says_so { :shift_started_with_turn("ann") } else { :shift_started("ann") },
      )
    },
  )

  expect broken == if has_turn == says_so { "" } else { untrue }
}

test "the history can't tell of a move that didn't happen, or give a false reason for staying" {
  expect rule_broken_by(state => state.record(act(), :shift_ended("ann"))) == untrue
  expect rule_broken_by(state => state.record(act(), :shift_started("ann"))) == untrue
  expect rule_broken_by(state => record_claim(edit state, "ann", "v", each(Cost.all))) == untrue
}

// Ann has a claim on the customer "c" for ten more days, and Bo has none.
fn rule_broken_with_claim(make_edit: fn(edit State)) -> Text {
  rule_broken_after(state => {
    state.customers.insert("c", Customer { name: "Pat", phone: none })
    set_claim(edit state, "ann", 10)
  }, make_edit)
}

fn set_claim(edit state: State, name: Str, days: ClaimDays) {
  expect state.customers.update("c", pat => { pat.claims.record_contact(name, act().at, days) })
}

// Ann's claim is set to last for `days`, and the history gets the contact that's described.
fn rule_broken_by_contact(days: ClaimDays, customer: Str, name: Str, told_days: Int) -> Text {
  rule_broken_with_claim(state => {
    set_claim(edit state, "ann", days)
    state.record_for_customer(act(), customer, :contact(name, act().at + 24h * told_days))
  })
}

const unexplained = "only a contact or a merge changes a customer's claims"

test "a claim isn't cut short or dropped, even by a contact" {
  rule = "a claim never lapses sooner than it would have"
  expect rule_broken_with_claim(state => state.customers.remove("c")) == rule
  days: ClaimDays? = each(none, some(9))
  expect rule_broken_with_claim(state => {
    state.customers.put("c", Customer { name: "Pat", phone: none })
    state.claim_days = days else return
    set_claim(edit state, "ann", state.claim_days)
    state.record_for_customer(act(), "c", :contact("ann", act().at + 24h * state.claim_days))
  }) == rule
}

test "a claim isn't made or lengthened without a contact, and a customer isn't removed" {
  (name, days) = each(("ann", 11), ("ann", 30), ("bo", 1), ("bo", 30))
  expect rule_broken_with_claim(state => set_claim(edit state, name, days)) == unexplained
  expect rule_broken_after(
    state => state.customers.insert("c", Customer { name: "Pat", phone: none }),
    state => state.customers.remove("c"),
  ) == unexplained

  expect rule_broken_with_claim(state => {
    expect state.customers.update("c", pat => { pat.phone = "555-0100" })
  }) == ""
}

test rule_broken_by_contact {
  30, "c", "ann", 30     => ""
  31, "c", "ann", 31     => unexplained
  30, "c", "ann", 29     => unexplained
  30, "c", "bo", 30      => unexplained
  30, "other", "ann", 30 => unexplained
}

// Merges "c", on whom Ann has a claim for ten more days, into "v", and then makes a slip. "c" has
// one visit, and an earlier duplicate.
fn rule_broken_by_merge(slip: fn(edit State)) -> Text {
  rule_broken_after(
    state => {
      state.customers.insert("c", Customer { name: "Pat", phone: none })
      set_claim(edit state, "ann", 10)
      state.duplicates.insert("earlier", Duplicate { kept_id: "c" })
      visit = Visit { customer: "c", language: "en", is_returning: true, arrived_at: act().at }
      state.visits.insert("w", Visit { ..visit, stage: :ended(:helped) })
    },
    state => {
      merging.merge(edit state, act(), "v", "c", "twice") catch _ { panic("they can be merged") }
      slip(edit state)
    },
  )
}

test "a merge brings a claim over with just the time that it had" {
  (days, broken) =
    each((9, "a claim never lapses sooner than it would have"), (10, ""), (30, unexplained))
  expect rule_broken_by_merge(state => {
    var claims = Claims()
    claims.record_contact("ann", act().at, days)
    state.customers.put("v", Customer { name: "v", phone: none, claims })
  }) == broken
}

test "a merge makes no visit new, and takes nobody else's" {
  rule = "a customer who is on file counts as returning"
  (id, customer, is_returning) =
    each(("w", "v", false), ("w", "x", true), ("other", "v", true), ("other", "other", true))
  expect rule_broken_by_merge(state => {
    expect state.visits.update(id, visit => { visit = Visit { ..visit, customer, is_returning } })
  }) == rule
}

test "a duplicate's id means the customer who was kept" {
  rule = "a duplicate's id means the customer who was kept"
  expect rule_broken_by(state => state.duplicates.insert("other", Duplicate { kept_id: "v" }))
    == rule
  (id, kept_id) = (each("c", "earlier"), each("c", "other"))
  expect rule_broken_by_merge(state => state.duplicates.remove(id)) == rule
  expect rule_broken_by_merge(state => state.duplicates.put(id, Duplicate { kept_id })) == rule
  expect rule_broken_by_merge(state => {
    expect state.visits.update("w", visit => { visit.customer = "c" })
  }) == rule
}

test "a dismissed salesperson has a contact only as a visit that they served ends" {
  rule = "a dismissed salesperson makes no new contact"
  (giver, outcome) = (each("ann", "cy"), each(Outcome.all))
  broken = rule_broken_after(
    state => {
      state.salespeople.remove("ann")
      expect state.visits.update("v", visit => { visit.stage = :serving("bo", [giver]) })
    },
    state => {
      expect state.visits.update("v", visit => { visit.stage = :ended(outcome) })
      state.record_for_customer(act(), "v", :contact("ann", act().at))
    },
  )

  expect broken == if giver == "ann" and outcome == :helped { "" } else { rule }
  expect rule_broken_by(state => state.record_for_customer(act(), "c", :contact("gone", act().at)))
    == rule
}

test "whoever stops serving is asked about their customers" {
  stage = each(Stage.ended(:helped), :serving("bo", ["ann"]), :serving("ann", []))
  (customer, passer) = (each("c", "other"), each("ann", "bo"))
  broken = rule_broken_after(
    state => {
      state.customers.insert("c", Customer { name: "Pat", phone: none })
      set_claim(edit state, "ann", 10)
      expect state.visits.update("v", visit => { visit.stage = :serving("ann", []) })
      expect state.visits.update("other", visit => {
        visit.customer = customer
        visit.stage = :waiting([passer])
      })
    },
    state => {
      expect state.visits.update("v", visit => { visit.stage = stage })
    },
  )

  is_shut_out = stage != :serving("ann", []) and customer == "c" and passer == "ann"
  expect broken
    == if is_shut_out { "whoever stops serving is asked about their customers" } else { "" }
}

// Ann is the only one on duty, so she's offered the visitor who is waiting. The caller is
// account 1.
test "no salesperson hands over to someone with an offer" {
  (job, receiver) = (each(Job.all), each("ann", "bo", "cy"))
  broken = rule_broken_after(
    state => {
      state.staff.put("ann", Employee { account: "2", job: :salesperson })
      state.staff.put("bo", Employee { account: "1", job })
      expect state.visits.update("v", visit => { visit.stage = :serving("bo", []) })
    },
    state => {
      expect state.visits.update("v", visit => { visit.stage = :serving(receiver, ["bo"]) })
    },
  )

  rule = "no salesperson hands over to someone with an offer"
  expect broken == if job == :salesperson and receiver == "ann" { rule } else { "" }
}

test "the history is never rewritten" {
  rule = "the history is never rewritten"
  other = Event { act: act(), what: :arrived("en", false) }
  expect rule_broken_by(state => state.history.put(1, other)) == rule
  expect rule_broken_by(state => state.history.remove(1)) == rule
  expect rule_broken_by(state => state.history.put(2, other)) == ""
}

test "a sale is never rewritten" {
  rule = "a sale is never rewritten"
  expect rule_broken_by(state => state.sales.remove("s")) == rule
  split = credit.split_equally(["bo"])
  expect rule_broken_by(state => {
    expect state.sales.update("s", sale => { sale.split = split })
  }) == rule
}

test "a set share leaves everyone at least 1%" {
  (people, is_set) = (each(100, 101), each(true, false))
  split = credit.split_equally(List.filled_by(people, number => "s{number}"))
  broken = rule_broken_by(state => {
    state.record(
      act(),
      if is_set {
        :sold_with_set_share("D-2", split.shares, none, "s0")
      } else {
        :sold("D-2", split.shares, none)
      },
    )

    state.sales.insert("t", Sale { deal: "D-2", customer: "c", recorded: act(), split, event: 2 })
  })

  expect broken
    == if is_set and people > 100 { "a set share leaves everyone at least 1%" } else { "" }
}
