// The routes for customers.
import json { Json }
import unicode
import server/http { Request, SignedIn }
import server/verbs { Verbs }
import ./customers
import ./paging { PageSize, usual_page_size }
import ./state { database, Customer }

pub fn add_routes(edit router: http.Router<Text>) {
  router.read("GET /customers", search)
  router.read("GET /customers/:id", show)
}

data CustomerReply is Json { id: Text, name: Text, phone: Text? }
data CustomersReply is Json { customers: List<CustomerReply>, next: Text? }

fn describe(id: Str, customer: Customer) -> CustomerReply {
  CustomerReply { id, name: customer.name, phone: customer.phone }
}

data Search is http.Query { name: Text = "", from: Text = "", limit: PageSize = usual_page_size }

// Finds customers by how their name begins, in any case.
fn search(_: SignedIn<Text>, request: Request, wanted: Search) -> CustomersReply {
  database.read(request, state => {
    rows = state.customers.all_by(it => it.name).with_prefix(unicode.name_key(wanted.name))
    page = rows.page(wanted.from, wanted.limit, (id, customer) => describe(id, customer))
    CustomersReply { customers: page.items, next: page.next }
  })
}

fn show(_: SignedIn<Text>, request: Request, id: Str) -> CustomerReply {
  database.read(request, state => describe(id, customers.find(state, id)))
}
