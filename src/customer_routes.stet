// The routes for customers, and for the claims on them.
import json { Json }
import unicode
import server/http { Request, Response, SignedIn }
import server/verbs { Verbs }
import ./access { Manager }
import ./claims { Claim, ClaimDays }
import ./customers
import ./paging { PageSize, usual_page_size }
import ./state { database, Customer }

pub fn add_routes(edit router: http.Router<Text>) {
  router.read("GET /customers", search)
  router.read("GET /customers/:id", show)
  router.write("POST /customers/:id/contacts", follow_up)
  router.read("GET /settings", show_settings)
  router.write("PUT /settings", change_settings)
}

data CustomerReply is Json { id: Text, name: Text, phone: Text?, claims: List<Claim> }
data CustomersReply is Json { customers: List<CustomerReply>, next: Text? }

fn describe(id: Str, customer: Customer, now: Moment) -> CustomerReply {
  CustomerReply {
    id,
    name: customer.name,
    phone: customer.phone,
    claims: customer.claims.live(now),
  }
}

data Search is http.Query { name: Text = "", from: Text = "", limit: PageSize = usual_page_size }

// Finds customers by how their name begins, in any case.
fn search(_: SignedIn<Text>, request: Request, wanted: Search) -> CustomersReply {
  now = Clock.now()
  database.read(request, state => {
    rows = state.customers.all_by(it => it.name).with_prefix(unicode.name_key(wanted.name))
    page = rows.page(wanted.from, wanted.limit, (id, customer) => describe(id, customer, now))
    CustomersReply { customers: page.items, next: page.next }
  })
}

fn show(_: SignedIn<Text>, request: Request, id: Str) -> CustomerReply {
  now = Clock.now()
  database.read(request, state => describe(id, customers.find(state, id), now))
}

data Contact is Json { salesperson: Text }

fn follow_up(caller: SignedIn<Text>, request: Request, id: Str, contact: Contact) -> Response {
  database.write(request, caller, (state, tx) => {
    act = access.actor(state, tx).acting_for(contact.salesperson)
    customers.follow_up(edit state, act, id, contact.salesperson)
    http.json_of(200, describe(id, customers.find(state, id), tx.now))
  })
}

data Settings is Json { claim_days: ClaimDays }

fn show_settings(_: SignedIn<Text>) -> Settings {
  Settings { claim_days: database.state().claim_days }
}

fn change_settings(manager: Manager, request: Request, new: Settings) -> Response {
  database.write(request, manager, (state, tx) => {
    customers.set_claim_days(edit state, access.actor(state, tx).as_manager(), new.claim_days)
    http.json_of(200, new)
  })
}
