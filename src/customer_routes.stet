// The routes for customers, and for the claims on them.
import json { Json }
import server/http { Request, Response, SignedIn }
import server/verbs { Verbs }
import ./access { Manager }
import ./claims { Claim }
import ./contacts
import ./customer_search
import ./customers
import ./events { Reason }
import ./lookup { Filter }
import ./merging
import ./paging { PageSize, usual_page_size }
import ./state { database, Customer, CustomerName, Phone, State }

pub fn add_routes(edit router: http.Router<Text>) {
  router.read("GET /customers", search)
  router.read("GET /customers/:id", show)
  router.write("PUT /customers/:id", correct)
  router.write("POST /customers/:id/merge", merge)
  router.write("POST /customers/:id/contacts", follow_up)
}

data CustomerReply is Json { id: Text, name: Text, phone: Text?, claims: List<Claim> }
data CustomersReply is Json { customers: List<CustomerReply>, next: Text? }

fn describe(id: Str, customer: Customer, now: Moment) -> CustomerReply {
  CustomerReply {
    id,
    name: customer.name,
    phone: customer.phone,
    claims: customer.claims.live(now),
  }
}

fn describe_one(state: State, id: Str, now: Moment) -> CustomerReply {
  describe(id, customers.find(state, id), now)
}

type PhoneEnd = Text
  where lookup.digits_of(it).size >= lookup.fewest_digits, "must have at least four digits"

data Search {
  name: Text = "",
  phone: PhoneEnd?,
  from: Text = "",
  limit: PageSize = usual_page_size,
}

Search is http.Query { null_is_none = false }

// Finds customers by how a word of their name begins, and by how their phone ends.
fn search(_: SignedIn<Text>, request: Request, wanted: Search) -> CustomersReply {
  now = Clock.now()
  filter = Filter(wanted.name, wanted.phone)
  database.read(request, state => {
    page = customer_search.search(state, filter, wanted.from, wanted.limit)
    found = page.items.map(((id, customer)) => describe(id, customer, now))
    CustomersReply { customers: found, next: page.next }
  })
}

fn show(_: SignedIn<Text>, request: Request, id: Str) -> CustomerReply {
  now = Clock.now()
  database.read(request, state => describe_one(state, customers.current_id(state, id), now))
}

data Correction is Json { name: CustomerName, phone: Phone? }

fn correct(caller: SignedIn<Text>, request: Request, id: Str, new: Correction) -> Response {
  database.write(request, caller, (state, tx) => {
    act = access.actor(state, tx).as_desk()
    customer = customers.current_id(state, id)
    customers.correct(edit state, act, customer, new.name, new.phone)
    http.json_of(200, describe_one(state, customer, tx.now))
  })
}

data NewMerge is Json { duplicate: Text, reason: Reason }

fn merge(manager: Manager, request: Request, id: Str, new: NewMerge) -> Response {
  database.write(request, manager, (state, tx) => {
    act = access.actor(state, tx).as_manager()
    customer = customers.current_id(state, id)
    merging.merge(edit state, act, customer, customers.current_id(state, new.duplicate), new.reason)
    http.json_of(200, describe_one(state, customer, tx.now))
  })
}

data Contact is Json { salesperson: Text }

fn follow_up(caller: SignedIn<Text>, request: Request, id: Str, contact: Contact) -> Response {
  database.write(request, caller, (state, tx) => {
    act = access.actor(state, tx).acting_for(contact.salesperson)
    customer = customers.current_id(state, id)
    contacts.follow_up(edit state, act, customer, contact.salesperson)
    http.json_of(200, describe_one(state, customer, tx.now))
  })
}
