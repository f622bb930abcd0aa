// Finds customers by name and phone. Their indexes are filled and read only here, since both sides
// have to agree on the keys. lookup.stet says what counts as a match.
import error
import server/store
import ./lookup { Filter }
import ./state { Customer, State }

// Each key that a search walks ends with the customer's own name, so that it gives them once, and
// in the same order whichever index it uses.
pub data CustomerIndexes {
  name: store.Index<Text>,
  word_start: store.Index<(Text, Text)>,
  phone_end: store.Index<(Text, Text)>,
  alias: store.Index<Text>,
}

const word_start_bytes = 2

fn word_start_of(words: Str) -> Str { words.first_bytes(word_start_bytes) }
fn phone_end_of(digits: Str) -> Str { digits.last_bytes(lookup.fewest_digits) }

pub CustomerIndexes is store.Indexes<Text, Customer> {
  fn add_keys(edit self, _id: Text, customer: Customer) {
    names = customer.names().map(name => lookup.name_key(name))
    own_name = names[0]
    @name.add(own_name)
    for name in names[1..] { @alias.add(name) }
    for name in names {
      for part in lookup.from_each_word(name) { @word_start.add((word_start_of(part), own_name)) }
    }

    for phone in customer.phones() {
      digits = lookup.digits_of(phone)
      if digits.is_empty() { continue }
      @phone_end.add((phone_end_of(digits), own_name))
    }
  }
}

// An index narrows the search, unless it's for one letter or for everyone.
pub fn search(state: State, filter: Filter, from: Str, limit: Int) -> store.Page<(Text, Customer)> {
  rows = if filter.digits.size >= lookup.fewest_digits {
    state.customers.all_by(it => it.phone_end).under(phone_end_of(filter.digits))
  } else if filter.name.size >= word_start_bytes {
    state.customers.all_by(it => it.word_start).under(word_start_of(filter.name))
  } else {
    everyone = state.customers.all_by(it => it.name)
    return everyone.page(from, limit, (id, customer) => if_matching(filter, id, customer))
  }

  rows.page(from, limit, (id, customer) => if_matching(filter, id, customer))
}

fn if_matching(filter: Filter, id: Str, customer: Customer) -> (Text, Customer)? {
  if filter.matches(customer.names(), customer.phones()) { (id, customer) } else { none }
}

// Someone who has come before may not be on file. But if their name is, a second record would
// probably take them away from their salesperson, so the desk has to look them up.
pub fn check_not_on_file(state: State, customer: Customer, is_returning: Bool) {
  name = lookup.name_key(customer.name)
  if is_returning and has_name(state, name) {
    fail error.conflict("that name is on file, so log them by their id", code: "on_file")
  }

  if has_name_and_phone(state, name, lookup.digits_of(customer.phone)) {
    fail error.conflict("that name and phone are on file, so log them by their id", code: "on_file")
  }
}

fn has_name(state: State, name: Str) -> Bool {
  state.customers.count_by(it => it.name, name) > 0
    or state.customers.count_by(it => it.alias, name) > 0
}

// `phone_end` pairs each phone with just the customer's own name. So `alias` is read too, for those
// who have this name from a duplicate.
fn has_name_and_phone(state: State, name: Str, digits: Str) -> Bool {
  if digits.is_empty() { return false }
  key: (Text, Text) = (phone_end_of(digits), name)
  namesakes = state.customers.all_with_key(it => it.phone_end, key).values()
    + state.customers.all_with_key(it => it.alias, name).values()
  namesakes.any(customer => customer.phones().any(phone => lookup.digits_of(phone) == digits))
}
