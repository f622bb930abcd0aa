// Compares the showroom with a plain model, which is written from the rules in NOTES.md and
// README.md. The model has no place numbers: its line is a list of cards, as on a board at the
// desk.
import random
import ./customers
import ./events { Act }
import ./rotation
import ./sales { NewSale }
import ./showroom { Arrival }
import ./state { Customer, State }

const everyone: List<Text> = ["ann", "bo", "cy", "di"]
const claim_days = 3

fn speaks(name: Str, language: Str) -> Bool {
  language == "en" or (language == "es" and (name == "bo" or name == "di"))
}

// A spent card stays where it was, face down, so that it can be turned up again.
data Card { name: Text, spent_on: Text? = none }

data Guest {
  visit: Text,
  customer: Text,
  language: Text,
  is_returning: Bool,
  passed: List<Text> = [],
  served_by: List<Text> = [],  // The last is with them now.
}

data Contact { customer: Text, name: Text, day: Int }

data Model {
  cards: List<Card> = [],
  on_duty: List<Text> = [],
  guests: List<Guest> = [],
  contacts: List<Contact> = [],
  day: Int = 0,
}

fn Model.line(self) -> List<Text> {
  var line = List<Text>()
  for card in @cards {
    if card.spent_on is none and @on_duty.has(card.name) { line.push_unique(card.name) }
  }

  line
}

fn Model.is_serving(self, name: Str) -> Bool {
  @guests.any(guest => guest.served_by.last() == name)
}

fn Model.claimants(self, customer: Str) -> List<Text> {
  @contacts.filter(each => each.customer == customer).map(each => each.name)
}

fn Model.own_salesperson(self, guest: Guest) -> Text? {
  if not guest.served_by.is_empty() { return none }
  @claimants(guest.customer).first_where(name => @on_duty.has(name) and not guest.passed.has(name))
}

fn Model.greeters(self) -> Map<Text, Text> {
  var greeters = Map<Text, Text>()
  for guest in @guests {
    if @own_salesperson(guest) is some(name) { greeters[guest.visit] = name }
  }

  for guest in @guests {
    if not guest.served_by.is_empty() or greeters.has(guest.visit) { continue }
    var asked = @line().filter(name => not guest.passed.has(name))
    if asked.is_empty() { asked = @line() }
    if asked.any(name => speaks(name, guest.language)) {
      asked.retain(name => speaks(name, guest.language))
    }

    asked.retain(name => not @is_serving(name) and not greeters.values().has(name))
    if asked.first() is some(name) { greeters[guest.visit] = name }
  }

  greeters
}

fn Model.spend(edit self, name: Str, guest: Guest) {
  if guest.is_returning or @cards.has(Card { name, spent_on: guest.visit }) { return }
  index = @cards.find(Card { name }) else panic("everyone has a card")
  @cards[index].spent_on = guest.visit
  if not @cards.has(Card { name }) { @cards.push(Card { name }) }
}

fn Model.contact(edit self, customer: Str, name: Str) {
  contact = Contact { customer, name, day: @day }
  match @contacts.find_where(each => each.customer == customer and each.name == name) {
    some(index) => @contacts[index] = contact
    none => @contacts.push(contact)
  }
}

fn Model.renew(edit self, customer: Str, name: Str) {
  if @claimants(customer).has(name) { @contact(customer, name) }
}

// Each of World's steps is taken in both, unless the model says that it isn't allowed.
data World {
  real: State = State {},
  model: Model = Model {},
  ids: Int = 100_000,
  known: List<Text> = [],
}

fn World.act(self) -> Act { Act { by: "meg", at: Moment.epoch() + 24h * @model.day } }

fn World.new_id(edit self) -> Text {
  @ids += 1
  "{@ids}"
}

fn World.start_or_end_shift(edit self, name: Str) {
  if not @model.on_duty.has(name) {
    rotation.start_shift(edit @real, @act(), name)
    if @model.cards.find_last_where(card => card == Card { name }) is some(last) {
      _ = @model.cards.remove(last)
    }

    @model.cards.push(Card { name })
    @model.on_duty.push(name)
  } else if not @model.is_serving(name) {
    rotation.end_shift(edit @real, @act(), name)
    @model.on_duty.retain(each => each != name)
  }
}

fn World.arrive(edit self, known: Text?, language: Str) {
  customer = known else @new_id()
  if @model.guests.size >= 4 or @model.guests.any(guest => guest.customer == customer) { return }
  is_returning = known is not none
  if not is_returning {
    customers.add(edit @real, customer, Customer { name: "Pat", phone: none }, false)
    @known.push(customer)
  }

  visit = @new_id()
  showroom.log_arrival(edit @real, @act(), visit, Arrival { customer, language, is_returning })
  @model.guests.push(Guest { visit, customer, language, is_returning })
}

fn World.claim_visitor(edit self, index: Int) {
  guest = @model.guests[index]
  name = @model.greeters().get(guest.visit) else return
  if @model.is_serving(name) { return }
  showroom.claim_visitor(edit @real, @act(), guest.visit, name)
  @model.spend(name, guest)
  @model.guests[index].served_by.push(name)
  @model.renew(guest.customer, name)
}

fn World.pass_visitor(edit self, index: Int) {
  guest = @model.guests[index]
  name = @model.greeters().get(guest.visit) else return
  showroom.pass_visitor(edit @real, @act(), guest.visit, name)
  if speaks(name, guest.language) { @model.spend(name, guest) }
  if guest.passed.has(name) { @model.guests[index].passed.clear() }
  @model.guests[index].passed.push(name)
}

fn World.hand_over(edit self, index: Int, name: Str) {
  guest = @model.guests[index]
  if guest.served_by.is_empty() or not @model.on_duty.has(name) or @model.is_serving(name) {
    return
  }

  showroom.hand_over(edit @real, @act(), guest.visit, name)
  @model.guests[index].served_by = guest.served_by.filter(each => each != name) + [name]
  @model.renew(guest.customer, name)
}

fn World.end_visit(edit self, index: Int, is_directions: Bool) {
  guest = @model.guests.remove(index)
  if is_directions {
    showroom.end_visit(edit @real, @act(), guest.visit, :directions)
    for edit card in @model.cards {
      if card.spent_on == guest.visit { card.spent_on = none }
    }
  } else if guest.served_by.last() is some(last) {
    showroom.end_visit(edit @real, @act(), guest.visit, :helped)
    for name in [last] + guest.served_by { @model.contact(guest.customer, name) }
  } else {
    showroom.end_visit(edit @real, @act(), guest.visit, :left)
  }
}

fn World.restore(edit self, index: Int) {
  card = @model.cards[index]
  rotation.restore_turn(edit @real, @act(), card.name, card.spent_on else return, :ruling("unfair"))
  @model.cards[index].spent_on = none
}

fn World.follow_up(edit self, customer: Str, name: Str) {
  if not @model.claimants(customer).has(name) { return }
  customers.follow_up(edit @real, @act(), customer, name)
  @model.contact(customer, name)
}

fn World.sell(edit self, customer: Str) {
  names = @model.claimants(customer)
  if names.is_empty()
      or @model.guests.any(guest => guest.customer == customer and not guest.served_by.is_empty()) {
    return
  }

  id = @new_id()
  sales.record(edit @real, @act(), id, NewSale { deal: id, customer })

  // Deal the points out one at a time.
  var points = List.filled(names.size, 0)
  for point in 0..100 { points[point % names.size] += 1 }
  shares = @real.sales.get(id)?.split.shares else panic("the sale wasn't saved")
  expect shares.map(share => share.salesperson) == names
  expect shares.map(share => Int(share.percent)) == points
}

fn World.next_day(edit self) {
  today = @model.day + 1
  @model.day = today
  @model.contacts.retain(contact => today - contact.day < claim_days)
}

fn World.take_a_step(edit self, edit rng: random.Rng) {
  name = everyone[rng.below(everyone.size)]
  language = ["en", "en", "es", "ko"][rng.below(4)]
  known: Text? = rng.choice(@known.last_items(5))
  guest: Int? = if @model.guests.is_empty() { none } else { rng.below(@model.guests.size) }
  match rng.below(20) {
    0..=1 => @start_or_end_shift(name)
    2..=3 => @arrive(none, language)
    4..=5 => @arrive(known, language)
    6..=9 => @claim_visitor(guest else return)
    10..=11 => @pass_visitor(guest else return)
    12 => @hand_over(guest else return, name)
    13..=15 => @end_visit(guest else return, rng.below(3) == 0)
    16 => @restore(rng.below(@model.cards.size))
    17 => @follow_up(known else return, name)
    18 => @sell(known else return)
    else => @next_day()
  }
}

test "the showroom agrees with a plain model after every step" (seed: u64) {
  var world = World { real: State { claim_days } }, rng = random.new(seed)
  for name in everyone {
    rotation.add_salesperson(
      edit world.real,
      name,
      if speaks(name, "es") { ["en", "es"] } else { ["en"] },
    )
    world.start_or_end_shift(name)
  }

  for _ in 0..200 {
    world.take_a_step(edit rng)
    expect rotation.line(world.real).map(((name, _)) => name) == world.model.line()
    offers = showroom.offers(world.real, world.act().at)
    expect Map.of(offers.entry_list(), offer => (offer.key, offer.value.salesperson))
      == world.model.greeters()
  }
}
