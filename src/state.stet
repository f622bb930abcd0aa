// The stored data. Every change to it has to follow the rules in rules/, which `State.rules` runs.
import unicode
import server/saved_state { Tx }
import server/store
import ./claims { ClaimDays, Claims }
import ./credit { Split }
import ./customer_search { CustomerIndexes }
import ./events { Act, Details, Event, Happening, Outcome }
import ./fair_merges
import ./fair_offers
import ./rules/claim_rules
import ./rules/history_rules
import ./rules/merge_rules
import ./rules/offer_rules
import ./rules/place_rules
import ./rules/sale_rules
import ./rules/staff_rules
import ./standing { Standing }

pub type Job = manager | receptionist | salesperson

// Someone who works at the dealership. `account` is the id that they sign in as.
pub data Employee { account: Text, job: Job, is_dismissed: Bool = false }

pub data EmployeeIndexes { account: store.Index<Text> }

pub EmployeeIndexes is store.Indexes<Text, Employee> {
  fn add_keys(edit self, _name: Text, employee: Employee) { @account.add_unique(employee.account) }
}

// Only codes are accepted, so that "Spanish" and "spanish" can't pass for two languages.
pub type Language = Text
  where 2 <= it.size <= 3 and it.bytes.all(letter => letter is 'a'..='z'),
    "must be a lower-case language code, such as es"

pub type Languages = List<Language> where 1 <= it.size <= 20, "must have 1 to 20 languages"

pub data Salesperson { languages: Languages, standing: Standing, is_on_duty: Bool = false }

pub const max_salespeople = 100

pub type CustomerName = Text
  where not unicode.trim(it).is_empty() and it.char_count() <= 200, "must have 1 to 200 characters"

pub type Phone = Text where 1 <= it.char_count() <= 50, "must have 1 to 50 characters"

// `aliases` has the name and phone that each of their duplicates had at its merge.
pub data Customer {
  name: CustomerName,
  phone: Phone?,
  claims: Claims = Claims(),
  aliases: List<Details> = [],
}

pub fn Customer.details(self) -> Details { Details { name: @name, phone: @phone } }

// They're found by any of these names, together with any of these phones. Their own come first.
pub fn Customer.names(self) -> List<Text> { [copy @name] + @aliases.map(alias => alias.name) }
pub fn Customer.phones(self) -> List<Text?> { [copy @phone] + @aliases.map(alias => alias.phone) }

// A record that was merged away, and the customer whom its id now means.
pub data Duplicate { kept_id: Text }

pub data DuplicateIndexes { kept_id: store.Index<Text> }

pub DuplicateIndexes is store.Indexes<Text, Duplicate> {
  fn add_keys(edit self, _id: Text, duplicate: Duplicate) { @kept_id.add(duplicate.kept_id) }
}

pub type Stage =
  | waiting(passed_by: List<Text>)
  | serving(salesperson: Text, handed_over_by: List<Text>)
  | ended(Outcome)

pub data Visit {
  customer: Text,
  language: Language,
  is_returning: Bool,
  arrived_at: Moment,
  stage: Stage = :waiting([]),
}

// All but `made_by` have only the visits that haven't ended.
pub data VisitIndexes {
  made_by: store.Index<Text>,
  in_showroom: store.Index<Text>,
  customer: store.Index<Text>,
  served_by: store.Index<Text>,
}

// They all have this one key in `in_showroom`, so a proof knows that a walk gives each just once.
pub const open_key = "open"

pub VisitIndexes is store.Indexes<Text, Visit> {
  fn add_keys(edit self, _id: Text, visit: Visit) {
    @made_by.add(visit.customer)
    if visit.stage is :ended(_) { return }
    @in_showroom.add(open_key)
    @customer.add_unique(visit.customer)
    if visit.stage is :serving(name, _) { @served_by.add_unique(name) }
  }
}

pub const max_visitors_at_once = 200

// A turn that was spent, and the place that it was taken from. Restoring it removes it.
pub data Turn { place: Int }

pub data TurnIndexes { visit: store.Index<Text> }

pub TurnIndexes is store.Indexes<(Text, Text), Turn> {
  fn add_keys(edit self, key: (Text, Text), _turn: Turn) { @visit.add(key.1) }
}

// The dealership's own number for a sale.
pub type Deal = Text
  where 1 <= it.char_count() <= 50 and unicode.trim(it) == it,
    "must have 1 to 50 characters, with no space at either end"

// `event` is the sale's number in the history. `duplicates` had been merged into the buyer by then.
pub data Sale {
  deal: Deal,
  customer: Text,
  recorded: Act,
  split: Split,
  event: Int,
  duplicates: List<Text> = [],
}

pub data SaleIndexes { deal: store.Index<Text>, salesperson: store.Index<Text> }

pub SaleIndexes is store.Indexes<Text, Sale> {
  fn add_keys(edit self, _id: Text, sale: Sale) {
    @deal.add_unique(unicode.name_key(sale.deal))
    for share in sale.split.shares { @salesperson.add(share.salesperson) }
  }
}

pub data EventIndexes {
  salesperson: store.Index<Text>,
  visit: store.Index<Text>,
  customer: store.Index<Text>,
}

pub EventIndexes is store.Indexes<Int, Event> {
  fn add_keys(edit self, _number: Int, event: Event) {
    for name in event.what.salespeople() { @salesperson.add(name) }
    if event.visit is some(id) { @visit.add(id) }
    if event.customer is some(id) { @customer.add(id) }
  }
}

pub data State {
  // By name. A name is never changed or given to someone else, so other rows refer to people by it.
  staff: store.Table<Text, Employee, store.InMemory, EmployeeIndexes> = store.Table(),

  salespeople: store.Table<Text, Salesperson> = store.Table(),  // by name, until they're dismissed
  places_issued: Int = 0,

  claim_days: ClaimDays = 30,
  customers: store.Table<Text, Customer, store.InMemory, CustomerIndexes> = store.Table(),
  duplicates: store.Table<Text, Duplicate, store.InMemory, DuplicateIndexes> = store.Table(),

  // By id, which is also the order that they arrived in.
  visits: store.Table<Text, Visit, store.InMemory, VisitIndexes> = store.Table(),

  // By salesperson and visit.
  turns: store.Table<(Text, Text), Turn, store.InMemory, TurnIndexes> = store.Table(),

  sales: store.Table<Text, Sale, store.InMemory, SaleIndexes> = store.Table(),

  // Numbered from 1, in the order that they happened.
  history: store.Table<Int, Event, store.InMemory, EventIndexes> = store.Table(),
}

pub State is store.Tables

pub const database = saved_state.Database<State>.new()

pub fn State.is_serving(self, name: Str) -> Bool {
  claim result == fair_offers.is_serving(self, name)

  @visits.count_by(it => it.served_by, name) > 0
}

pub fn State.is_here(self, customer: Str) -> Bool {
  claim result == fair_merges.has_open_visit(self, customer)

  @visits.count_by(it => it.customer, customer) > 0
}

// The ids of the records that have been merged into the customer, directly or not.
pub fn State.duplicates_of(self, customer: Str) -> List<Text> {
  @duplicates.all_with_key(it => it.kept_id, customer).keys()
}

pub fn State.record(edit self, act: Act, take what: Happening) {
  @history.insert(@history.size() + 1, Event { act, what })
}

pub fn State.record_for_customer(edit self, act: Act, customer: Str, take what: Happening) {
  @history.insert(@history.size() + 1, Event { act, what, customer })
}

pub fn State.record_for_visit(edit self, act: Act, visit: Str, take what: Happening) {
  customer = @visits.get(visit)?.customer else panic("a visit is saved before its history")
  @history.insert(@history.size() + 1, Event { act, what, visit, customer })
}

pub State is saved_state.Stored {
  keeps_members = true

  fn rules(before: State, after: State, edit tx: Tx) {
    // A new table won't compile until it's listed here, so that its rules aren't forgotten.
    State {
      staff: _,
      salespeople: _,
      places_issued: _,
      claim_days: _,
      customers: _,
      duplicates: _,
      visits: _,
      turns: _,
      sales: _,
      history: _,
    } = after

    staff_rules.enforce(before, after, edit tx)
    place_rules.enforce(before, after, edit tx)
    history_rules.enforce(before, after, edit tx)
    claim_rules.enforce(before, after, edit tx)
    merge_rules.enforce(before, after, edit tx)
    offer_rules.enforce(before, after, edit tx)
    sale_rules.enforce(before, after, edit tx)

    // A function passes on the `proved require` lines of those that it calls only if it has one of
    // its own. So this is what has each route prove the rules above.
    proved require true
  }
}
