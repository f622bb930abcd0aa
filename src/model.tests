// Compares the showroom with a plain model, which is written from the rules in NOTES.md and
// README.md. The model has no place numbers: its line is a list of cards, as on a board at the
// desk.
import error
import random
import server/saved_state
import ./access { Actor }
import ./claims { Claim }
import ./contacts
import ./credit { CloserPercent }
import ./customers
import ./events { Act, Happening, Outcome }
import ./floor
import ./merging
import ./rotation
import ./sales { Closer, NewSale }
import ./showroom { Arrival }
import ./showroom_settings
import ./state { Customer, Employee, Languages, State }

const manager = "meg"

// A spent card stays where it was, face down, so that it can be turned up again.
data Card { name: Text, spent_on: Text? = none }

data Guest {
  visit: Text,
  customer: Text,
  language: Text,
  is_returning: Bool,
  passed: List<Text> = [],
  served_by: List<Text> = [],  // The last is with them now.
}

// `merged` has each of its duplicates, as it was at its merge.
data Record { id: Text, name: Text, phone: Text?, merged: List<Record> = [] }

fn Record.digits(self) -> List<u8> { (@phone else "").bytes.filter(byte => byte is '0'..='9') }

data Contact { customer: Text, name: Text, days_left: Int }

data Model {
  languages: Map<Text, List<Text>> = Map(),  // of those who haven't been dismissed
  claim_days: Int = 30,
  on_file: List<Record> = [],
  merged_into: Map<Text, Text> = Map(),
  arrivals: List<Guest> = [],  // every visit, including those that have ended
  cards: List<Card> = [],
  on_duty: List<Text> = [],
  guests: List<Guest> = [],
  contacts: List<Contact> = [],
  deals: List<Text> = [],
  day: Int = 0,
}

fn Model.speaks(self, name: Str, language: Str) -> Bool { @languages[name].has(language) }

fn Model.meant_by(self, id: Str) -> Text { @meant_by(@merged_into.get(id) else return id) }

fn Model.file_number(self, id: Str) -> Int {
  @on_file.find_where(record => record.id == @meant_by(id)) else panic("they aren't on file")
}

fn Model.line(self) -> List<Text> {
  var line = List<Text>()
  for card in @cards {
    if card.spent_on is none and @on_duty.has(card.name) { line.push_unique(card.name) }
  }

  line
}

fn Model.is_serving(self, name: Str) -> Bool {
  @guests.any(guest => guest.served_by.last() == name)
}

fn Model.claimants(self, customer: Str) -> List<Text> {
  @contacts.filter(each => each.customer == customer).map(each => each.name)
}

fn Model.own_salesperson(self, guest: Guest) -> Text? {
  if not guest.served_by.is_empty() { return none }
  @claimants(guest.customer).first_where(name => @on_duty.has(name) and not guest.passed.has(name))
}

fn Model.greeters(self) -> Map<Text, Text> {
  var greeters = Map<Text, Text>()
  for guest in @guests {
    if @own_salesperson(guest) is some(name) { greeters[guest.visit] = name }
  }

  for guest in @guests {
    if not guest.served_by.is_empty() or greeters.has(guest.visit) { continue }
    var asked = @line().filter(name => not guest.passed.has(name))
    if asked.is_empty() { asked = @line() }
    if asked.any(name => @speaks(name, guest.language)) {
      asked.retain(name => @speaks(name, guest.language))
    }

    asked.retain(name => not @is_serving(name) and not greeters.values().has(name))
    if asked.first() is some(name) { greeters[guest.visit] = name }
  }

  greeters
}

fn Model.spend(edit self, name: Str, guest: Guest) {
  if guest.is_returning or @cards.has(Card { name, spent_on: guest.visit }) { return }
  index = @cards.find(Card { name }) else panic("everyone has a card")
  @cards[index].spent_on = guest.visit
  if not @cards.has(Card { name }) { @cards.push(Card { name }) }
}

fn Model.contact(edit self, customer: Str, name: Str) {
  contact = Contact { customer, name, days_left: @claim_days }
  match @contacts.find_where(each => each.customer == customer and each.name == name) {
    some(index) => if @contacts[index].days_left < @claim_days { @contacts[index] = contact }
    none => @contacts.push(contact)
  }
}

fn Model.renew(edit self, customer: Str, name: Str) {
  if @claimants(customer).has(name) { @contact(customer, name) }
}

fn Model.stop_serving(edit self, name: Str) {
  for index in 0..@guests.size {
    if @claimants(@guests[index].customer).has(name) {
      @guests[index].passed.retain(each => each != name)
    }
  }
}

fn Model.find_guest(self, visit: Str) -> Int? { @guests.find_where(guest => guest.visit == visit) }

fn Model.is_waiting(self, visit: Str) -> Bool {
  @guests.any(guest => guest.visit == visit and guest.served_by.is_empty())
}

fn Model.is_served(self, visit: Str) -> Bool {
  @guests.any(guest => guest.visit == visit and not guest.served_by.is_empty())
}

// The model's steps. Each returns `done`, or changes nothing and returns the code of its refusal.
const done = "done"
const not_found = "not_found"

fn Model.dismiss(edit self, name: Str) -> Text {
  if @is_serving(name) { return "serving" }
  _ = @languages.swap_remove(name)
  @on_duty.retain(each => each != name)
  @cards.retain(card => card.name != name)
  done
}

fn Model.set_languages(edit self, name: Str, languages: [Text]) -> Text {
  if not @languages.has(name) { return not_found }
  @languages[name] = languages
  done
}

fn Model.start_shift(edit self, name: Str) -> Text {
  if not @languages.has(name) { return not_found }
  if @on_duty.has(name) { return done }
  if @cards.find_last_where(card => card == Card { name }) is some(last) { _ = @cards.remove(last) }
  @cards.push(Card { name })
  @on_duty.push(name)
  done
}

fn Model.end_shift(edit self, by: Str, name: Str) -> Text {
  if by != manager and by != name { return "not_allowed" }
  if not @languages.has(name) { return not_found }
  if @is_serving(name) { return "serving" }
  is_up =
    @guests.any(guest => @greeters().get(guest.visit) == name and @own_salesperson(guest) is none)
  if by == name and is_up and @cards.count(card => card == Card { name }) > 1 { return "has_offer" }
  @on_duty.retain(each => each != name)
  done
}

// `record` is given for a visitor who isn't on file.
fn Model.arrive(edit self, new: Guest, record: Record?) -> Text {
  if record is some(given) {
    for each in @on_file {
      parts = [each] + each.merged
      if parts.all(part => part.name.lower_ascii() != given.name.lower_ascii()) { continue }
      has_same_phone =
        parts.any(part => part.digits() == given.digits()) and not given.digits().is_empty()
      if new.is_returning or has_same_phone { return "on_file" }
    }

    @on_file.push(given)
  }

  if @guests.any(guest => guest.customer == new.customer) { return "already_here" }
  @guests.push(new)
  @arrivals.push(new)
  done
}

fn Model.claim_visitor(edit self, visit: Str, name: Str) -> Text {
  if not @is_waiting(visit) { return "not_waiting" }
  index = @find_guest(visit) else panic("they're waiting")
  guest = @guests[index]
  unpassed = Guest { ..guest, passed: guest.passed.filter(each => each != name) }
  oldest_of_the_two =
    @claimants(guest.customer).first_where(each => each == name or @greeters().get(visit) == each)
  takes_back =
    not @is_serving(name) and @own_salesperson(unpassed) == name and oldest_of_the_two == name
  if @greeters().get(visit) != name and not takes_back { return "not_their_turn" }
  if @is_serving(name) { return "serving" }
  @spend(name, guest)
  @guests[index].served_by.push(name)
  @renew(guest.customer, name)
  done
}

fn Model.pass_visitor(edit self, visit: Str, name: Str) -> Text {
  if not @is_waiting(visit) { return "not_waiting" }
  if @greeters().get(visit) != name { return "not_their_turn" }
  index = @find_guest(visit) else panic("they're waiting")
  guest = @guests[index]
  if @speaks(name, guest.language) { @spend(name, guest) }
  if guest.passed.has(name) { @guests[index].passed.clear() }
  @guests[index].passed.push(name)
  done
}

fn Model.is_in_charge(self, by: Str, visit: Str) -> Bool {
  by == manager or @guests.any(guest => guest.visit == visit and guest.served_by.last() == by)
}

fn Model.hand_over(edit self, by: Str, visit: Str, name: Str) -> Text {
  if not @is_in_charge(by, visit) { return "not_allowed" }
  if not @is_served(visit) { return "not_served" }
  if not @languages.has(name) { return not_found }
  if not @on_duty.has(name) or @is_serving(name) { return "unavailable" }
  if by != manager and @greeters().values().has(name) { return "has_offer" }
  index = @find_guest(visit) else panic("they're being served")
  guest = @guests[index]
  @guests[index].served_by = guest.served_by.filter(each => each != name) + [name]
  @renew(guest.customer, name)
  @stop_serving(guest.served_by.last() else panic("they're being served"))
  done
}

fn Model.end_visit(edit self, by: Str, visit: Str, outcome: Outcome) -> Text {
  if not @is_in_charge(by, visit) { return "not_allowed" }
  index = @find_guest(visit) else return "ended"
  if by != manager and outcome == :directions and @guests[index].served_by.size > 1 {
    return "not_allowed"
  }

  if outcome == :helped and @is_waiting(visit) { return "not_served" }
  if outcome == :left and @is_served(visit) { return "served" }
  guest = @guests.remove(index)
  if outcome == :directions {
    for edit card in @cards {
      if card.spent_on == visit { card.spent_on = none }
    }
  } else if guest.served_by.last() is some(last) {
    for name in [last] + guest.served_by { @contact(guest.customer, name) }
  }

  if guest.served_by.last() is some(last) { @stop_serving(last) }
  done
}

fn Model.restore(edit self, visit: Str, name: Str) -> Text {
  if not @languages.has(name) { return not_found }
  index = @cards.find(Card { name, spent_on: visit }) else return "nothing_to_restore"
  @cards[index].spent_on = none
  done
}

fn Model.follow_up(edit self, customer: Str, name: Str) -> Text {
  if not @claimants(customer).has(name) { return "no_claim" }
  if not @languages.has(name) { return not_found }
  @contact(customer, name)
  done
}

fn Model.sell(
  edit self,
  deal: Str,
  customer: Str,
  closed_by: Text?,
  closer_percent: CloserPercent?,
) -> Text {
  if closed_by == manager { return not_found }
  if @deals.has(deal.lower_ascii()) { return "duplicate_deal" }
  if @guests.any(guest => guest.customer == customer and @is_served(guest.visit)) {
    return "serving"
  }

  if @claimants(customer).is_empty() and closed_by is none { return "no_claim" }
  if closer_percent is some(1..=99) and @claimants(customer).all(name => name == closed_by) {
    return "no_other_claim"
  }

  if closer_percent is some(percent)
      and @claimants(customer).count(name => name != closed_by) > 100 - percent {
    return "share_too_large"
  }

  @deals.push(deal.lower_ascii())
  done
}

fn Model.merge(edit self, kept: Str, duplicate: Str) -> Text {
  both: List<Text> = [kept, duplicate]
  if not both.all(id => @on_file.any(record => record.id == id)) { return not_found }
  if kept == duplicate { return "same_customer" }
  if @guests.count(guest => both.has(guest.customer)) == 2 { return "already_here" }

  gone = @on_file.remove(@file_number(duplicate))
  number = @file_number(kept)
  if @on_file[number].phone is none { @on_file[number].phone = gone.phone }
  @on_file[number].merged.append([gone] + gone.merged)
  @merged_into[duplicate] = kept

  visits = @arrivals.filter(guest => both.has(guest.customer))
  contacts = @contacts.filter(each => both.has(each.customer))
  @contacts.retain(each => not both.has(each.customer))
  for contact in contacts.filter(each => each.customer == visits[0].customer) + contacts {
    if @claimants(kept).has(contact.name) { continue }
    theirs = contacts.filter(each => each.name == contact.name).sorted_by(each => -each.days_left)
    @contacts.push(Contact { ..theirs[0], customer: kept })
  }

  later = visits[1..].map(guest => guest.visit)
  for edit card in @cards {
    if card.spent_on is some(visit) and later.has(visit) { card.spent_on = none }
  }

  for edit guest in @guests {
    if both.has(guest.customer) { guest.join(kept, later) }
  }

  for edit guest in @arrivals {
    if both.has(guest.customer) { guest.join(kept, later) }
  }

  done
}

fn Guest.join(edit self, kept: Str, later_visits: [Text]) {
  @customer = kept
  @passed.clear()
  if later_visits.has(@visit) { @is_returning = true }
}

fn Model.next_day(edit self) {
  @day += 1
  for edit contact in @contacts { contact.days_left -= 1 }
  @contacts.retain(contact => contact.days_left > 0)
}

// Each of World's steps is tried on both, whether or not it's allowed.
data World {
  real: State = State {},
  model: Model = Model {},
  ids: Int = 100_000,
  hired: List<Text> = [],
  customers: List<Text> = [],
  visits: List<Text> = [],
  seen: Set<Text> = Set(),  // how each kind of step has ended, as in "pass: not_their_turn"
}

fn World.now(self) -> Moment { Moment.epoch() + 24h * @model.day }

fn World.new_id(edit self) -> Text {
  @ids += 1
  "{@ids}"
}

fn World.attempt(
  edit self,
  step: Str,
  expected: Str,
  change: fn(edit State, Act) fails error.Error,
) {
  @attempt_as(manager, step, expected, (state, actor) => change(edit state, actor.as_manager()))
}

// Makes a change as the store would: it has to pass the rules, and one that fails is undone.
fn World.attempt_as(
  edit self,
  by: Str,
  step: Str,
  expected: Str,
  change: fn(edit State, Actor) fails error.Error,
) {
  @seen.add("{step}: {expected}")
  var after = copy @real, tx = saved_state.fake_tx(by, @now())
  change(edit after, access.actor(@real, tx)) catch e {
    expect (step, if e.status == 404 { not_found } else { e.client_code() }) == (step, expected)
    return
  }

  expect (step, done) == (step, expected)
  saved_state.run_rules(@real, after, edit tx)
  expect tx.broken_rule is none
  for event in after.history.all().after(@real.history.size()).values() { @check_words(event.what) }
  @real = after
}

// The store's rules judge an event's data, but people read its words. Those who are said to be at
// the back are last, and nobody starts a shift anywhere else without the history saying why.
fn World.check_words(self, what: Happening) {
  name = what.salespeople().first() else return
  words = what.explanation()
  is_last = @model.line().last() == name
  if words.contains("the back") { expect is_last }
  if words.contains("started a shift") and not is_last { expect words.contains("restored turn") }
}

fn World.hire(edit self, languages: Languages) {
  name = "s{@new_id()}"
  @hired.push(name)
  @model.languages[name] = languages
  @attempt("hire", done, (state, _) => {
    state.staff.insert(name, Employee { account: name, job: :salesperson })
    rotation.add_salesperson(edit state, name, languages)
  })

  @start_shift(name)
}

fn World.dismiss(edit self, name: Str) {
  expected = @model.dismiss(name)
  @attempt("dismiss", expected, (state, act) => rotation.remove_salesperson(edit state, act, name))
  if @model.languages.size < 4 { @hire(["en"]) }
}

fn World.set_languages(edit self, name: Str, languages: Languages) {
  is_new = @model.languages.get(name) is some(spoken)
    and (spoken + languages).any(each => spoken.has(each) != languages.has(each))
  events = @real.history.size() + if is_new { 1 } else { 0 }
  expected = @model.set_languages(name, languages)
  @attempt(
    "languages",
    expected,
    (state, act) => rotation.set_languages(edit state, act, name, languages),
  )
  expect @real.history.size() == events
}

fn World.set_claim_days(edit self, days: Int) {
  events = @real.history.size() + if days != @model.claim_days { 1 } else { 0 }
  @model.claim_days = days
  @attempt(
    "claim days",
    done,
    (state, act) => showroom_settings.set_claim_days(edit state, act, days),
  )
  expect @real.history.size() == events
}

fn World.start_shift(edit self, name: Str) {
  expected = @model.start_shift(name)
  @attempt("start shift", expected, (state, act) => rotation.start_shift(edit state, act, name))
}

fn World.end_shift(edit self, by: Str, name: Str) {
  expected = @model.end_shift(by, name)
  @attempt_as(by, "end shift", expected, (state, actor) => {
    rotation.end_shift(edit state, actor.ending_shift_of(state, name), name)
  })
}

// A visitor who has a `record` isn't on file yet.
fn World.arrive(edit self, customer: Str, record: Record?, language: Str, is_returning: Bool) {
  // In a crowded showroom, few of the steps would be about the same visit.
  if @model.guests.size >= 4 { return }
  visit = @new_id()
  expected = @model.arrive(
    Guest { visit, customer: @model.meant_by(customer), language, is_returning },
    record,
  )
  @attempt("arrive", expected, (state, act) => {
    if record is some(Record { name, phone, .. }) {
      customers.add(edit state, customer, Customer { name, phone }, is_returning)
    }

    id = customers.current_id(state, customer)
    showroom.log_arrival(edit state, act, visit, Arrival { customer: id, language, is_returning })
  })

  if expected == done {
    @customers.push_unique(customer)
    @visits.push(visit)
  }
}

fn World.claim_visitor(edit self, visit: Str, name: Str) {
  step = if @model.greeters().get(visit) == name { "claim" } else { "claim with no offer" }
  expected = @model.claim_visitor(visit, name)
  @attempt(step, expected, (state, act) => showroom.claim_visitor(edit state, act, visit, name))
}

fn World.pass_visitor(edit self, visit: Str, name: Str) {
  expected = @model.pass_visitor(visit, name)
  @attempt("pass", expected, (state, act) => showroom.pass_visitor(edit state, act, visit, name))
}

fn World.hand_over(edit self, by: Str, visit: Str, name: Str) {
  expected = @model.hand_over(by, visit, name)
  @attempt_as(by, "hand over", expected, (state, actor) => {
    act = actor.handing_over(state, showroom.find_visit(state, visit), name)
    showroom.hand_over(edit state, act, visit, name)
  })
}

fn World.end_visit(edit self, by: Str, visit: Str, outcome: Outcome) {
  expected = @model.end_visit(by, visit, outcome)
  @attempt_as(by, "end", expected, (state, actor) => {
    act = actor.ending(showroom.find_visit(state, visit), outcome)
    showroom.end_visit(edit state, act, visit, outcome)
  })
}

fn World.restore(edit self, visit: Str, name: Str) {
  expected = @model.restore(visit, name)
  @attempt("restore", expected, (state, act) => {
    rotation.restore_turn(edit state, act, name, visit, :ruling("unfair"))
  })
}

fn World.follow_up(edit self, customer: Str, name: Str) {
  expected = @model.follow_up(@model.meant_by(customer), name)
  @attempt("follow up", expected, (state, act) => {
    contacts.follow_up(edit state, act, customers.current_id(state, customer), name)
  })
}

fn World.correct(edit self, new: Record) {
  number = @model.file_number(new.id)
  corrected = Record { ..@model.on_file[number], name: new.name, phone: new.phone }
  events = @real.history.size() + if corrected != @model.on_file[number] { 1 } else { 0 }
  @model.on_file[number] = corrected
  @attempt("correct", done, (state, act) => {
    customers.correct(edit state, act, customers.current_id(state, new.id), new.name, new.phone)
  })

  expect @real.history.size() == events
}

fn World.merge(edit self, kept: Str, duplicate: Str) {
  expected = @model.merge(@model.meant_by(kept), @model.meant_by(duplicate))
  @attempt("merge", expected, (state, act) => {
    ids = [kept, duplicate].map(id => customers.current_id(state, id))
    merging.merge(edit state, act, ids[0], ids[1], "logged twice")
  })
}

fn World.sell(
  edit self,
  deal: Str,
  customer: Str,
  closed_by: Text?,
  closer_percent: CloserPercent?,
) {
  id = @new_id()
  expected = @model.sell(deal, @model.meant_by(customer), closed_by, closer_percent)
  @attempt("sell", expected, (state, act) => {
    buyer = customers.current_id(state, customer)
    closer = closed_by.map(name => Closer { name, percent: closer_percent })
    sales.record(edit state, act, id, NewSale { deal, customer: buyer, closer })
  })

  if expected != done { return }

  // Deal the points out one at a time.
  var names = @model.claimants(@model.meant_by(customer))
  if closed_by is some(name) { names.push_unique(name) }
  var points = List.filled(names.size, 0), dealt_to = List<Int>()
  for index, name in names {
    if name == closed_by and closer_percent is some(percent) {
      points[index] = percent
    } else {
      dealt_to.push(index)
    }
  }

  for point in 0..100 - points.sum() { points[dealt_to[point % dealt_to.size]] += 1 }
  shares = @real.sales.get(id)?.split.shares else panic("the sale wasn't saved")
  expect shares.map(share => share.salesperson) == names
  expect shares.map(share => Int(share.percent)) == points

  for name in names {
    theirs = @real.history.all_with_key(it => it.salesperson, name).reversed().limit(1).values()
    words = theirs[0].what.explanation()
    expect words.starts_with("Deal {deal} ")
    expect words.contains("the manager set their share") == (closer_percent is not none)
  }
}

fn random_record(edit rng: random.Rng, id: Str) -> Record {
  phones: List<Text?> = [none, none, "unlisted", "555-0100", "(555) 0100", "0100"]
  name = "{["pat", "Pat"][rng.below(2)]} {rng.below(40)}"
  Record { id, name, phone: phones[rng.below(phones.size)] }
}

// Most steps name a visit that's open, and the salesperson who is up for it. A few name someone who
// has been dismissed.
fn World.take_a_step(edit self, edit rng: random.Rng) {
  names = if rng.below(8) == 0 { copy @hired } else { @model.languages.keys() }
  name = names[rng.below(names.size)]
  language = ["en", "en", "es", "ko"][rng.below(4)]
  known: Text? = rng.choice(@customers.last_items(5))
  recent: Text? = rng.choice(@visits.last_items(5))
  visit: Text? = if rng.below(8) == 0 { recent } else { rng.choice(@model.guests)?.visit }
  greeter: Text = if rng.below(5) == 0 {
    name
  } else {
    @model.greeters().get(visit else "") else name
  }

  server: Text? = @model.guests.first_where(guest => guest.visit == visit)?.served_by.last()
  by: Text = match rng.below(8) {
    0 => name
    1..=4 => server else manager
    else => manager
  }

  match rng.below(55) {
    0..=3 => @start_shift(name)
    4 => @end_shift(manager, name)
    5 => @end_shift(greeter, if rng.below(8) == 0 { name } else { greeter })
    6..=10 => {
      customer = @new_id()
      @arrive(customer, random_record(edit rng, customer), language, rng.below(5) == 0)
    }
    11..=14 => @arrive(known else return, none, language, true)
    15..=22 => @claim_visitor(visit else return, greeter)
    23..=26 => @pass_visitor(visit else return, greeter)
    27..=29 => @hand_over(by, visit else return, name)
    30..=35 =>
      @end_visit(by, visit else return, [Outcome.helped, :helped, :directions, :left][rng.below(4)])
    36..=37 => {
      card = @model.cards[rng.below(@model.cards.size)]
      if rng.below(3) == 0 { return @restore(recent else return, name) }
      @restore(card.spent_on else return, card.name)
    }
    38..=39 => {
      if rng.below(2) == 0 { return @follow_up(known else return, name) }
      contact = rng.choice(@model.contacts) else return
      @follow_up(copy contact.customer, copy contact.name)
    }
    40..=42 => {
      closers: List<Text?> = [none, none, none, name, name, manager]
      deal = "{["d", "D"][rng.below(2)]}-{rng.below(40)}"
      closer = closers[rng.below(closers.size)]
      percents: List<CloserPercent?> = [none, none, 1 + rng.below(100), 99, 100]
      percent = percents[rng.below(percents.size)]
      @sell(deal, known else return, closer, if closer is none { none } else { percent })
    }
    43 => @set_languages(name, if rng.below(2) == 0 { [language] } else { ["es", "en"] })
    44 => @set_claim_days(1 + rng.below(4))
    45 => if rng.below(2) == 0 { @dismiss(name) }
    46 => @correct(random_record(edit rng, known else return))
    47..=49 => {
      other: Text? = if rng.below(8) == 0 {
        "unknown"
      } else {
        rng.choice(@customers.last_items(5))
      }

      @merge(known else return, other else return)
    }
    50..=52 => {
      guest = rng.choice(@model.guests.filter(each => not each.passed.is_empty())) else return
      @claim_visitor(guest.visit, guest.passed[rng.below(guest.passed.size)])
    }
    else => @model.next_day()
  }
}

fn World.compare(self) {
  now = @now()
  expect rotation.line(@real).map(((name, _)) => name) == @model.line()
  offers = floor.offers(@real, now)
  expect Map.of(offers.entry_list(), offer => (offer.key, offer.value.salesperson))
    == @model.greeters()

  // The line shows only each one's next turn, and not how many more have been restored.
  for (name, person) in rotation.line(@real) {
    expect person.standing.restored.size + 1 == @model.cards.count(card => card == Card { name })
  }

  for guest in @model.arrivals {
    visit = showroom.find_visit(@real, guest.visit)
    expect (visit.customer, visit.is_returning) == (guest.customer, guest.is_returning)
  }

  expect @real.customers.size() == @model.on_file.size
  for Record { id, name, phone, .. } in @model.on_file {
    customer = customers.find(@real, id)
    expect customer.name == name and customer.phone == phone
    contacts = @model.contacts.filter(contact => contact.customer == id)
    expect customer.claims.live(now) == contacts.map(each => Claim {
      salesperson: each.name,
      lapses_at: now + 24h * each.days_left,
    })
  }
}

fn run(seed: u64, steps: Int) -> World {
  var world = World {}, rng = random.new(seed)
  world.real.staff.insert(manager, Employee { account: manager, job: :manager })
  world.set_claim_days(3)
  for _ in 0..2 {
    world.hire(["en"])
    world.hire(["en", "es"])
  }

  for _ in 0..steps {
    world.take_a_step(edit rng)
    world.compare()
  }

  world
}

test "the showroom agrees with a plain model after every step" (seed: u64) { _ = run(seed, 300) }

// Without this, a change to the odds above could leave a step or a refusal untried.
test "the model's steps reach every way in which they can end" {
  endings = [
    ("dismiss", "done serving"),
    ("languages", "done not_found"),
    ("start shift", "done not_found"),
    ("end shift", "done not_allowed not_found serving has_offer"),
    ("arrive", "done on_file already_here"),
    ("claim", "done serving"),
    ("claim with no offer", "done not_waiting not_their_turn"),
    ("pass", "done not_waiting not_their_turn"),
    ("hand over", "done not_allowed not_served not_found unavailable has_offer"),
    ("end", "done not_allowed ended not_served served"),
    ("restore", "done not_found nothing_to_restore"),
    ("follow up", "done no_claim not_found"),
    ("correct", "done"),
    ("merge", "done not_found same_customer already_here"),
    ("sell", "done not_found duplicate_deal serving no_claim no_other_claim share_too_large"),
  ]

  var missed = endings.flat_map(((step, codes)) => codes.words().map(code => "{step}: {code}"))
  for seed in 0..60 {
    seen = run(u64(seed), 300).seen
    missed.retain(ending => not seen.has(ending))
  }

  expect missed == []
}
