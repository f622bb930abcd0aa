// The routes for sales.
import error
import json { Json }
import server/http { Created, Reply, Request, Response, SignedIn }
import server/verbs { Verbs }
import ./access { Manager }
import ./credit { CloserPercent, Share }
import ./customers
import ./history { HistoryReply }
import ./paging { PageSize, usual_page_size }
import ./sales { Closer, NewSale }
import ./state { database, Deal, Sale, State }

pub fn add_routes(edit router: http.Router<Text>) {
  router.read("GET /sales", list)
  router.read("GET /sales/:id", show)
  router.write("POST /sales", record)
}

// A list of sales leaves out their histories.
data SaleReply is Json {
  id: Text,
  deal: Text,
  customer: Text,
  recorded_at: Moment,
  recorded_by: Text,
  shares: List<Share>,
  history: HistoryReply? = none,
}

data SalesReply is Json { sales: List<SaleReply>, next: Text? }

fn describe(id: Str, sale: Sale) -> SaleReply {
  SaleReply {
    id,
    deal: sale.deal,
    customer: sale.customer,
    recorded_at: sale.recorded.at,
    recorded_by: sale.recorded.by,
    shares: sale.split.shares,
  }
}

fn describe_with_history(state: State, id: Str) -> SaleReply {
  sale = error.found(state.sales.get(id))
  SaleReply { ..describe(id, sale), history: history.leading_to(state, sale) }
}

data Wanted is http.Query { salesperson: Text?, from: Text = "", limit: PageSize = usual_page_size }

// The newest sale comes first.
fn list(_: SignedIn<Text>, request: Request, wanted: Wanted) -> SalesReply {
  database.read(request, state => {
    page = if wanted.salesperson is some(name) {
      rows = state.sales.all_with_key(it => it.salesperson, name)
      rows.reversed().page(wanted.from, wanted.limit, (id, sale) => describe(id, sale))
    } else {
      state.sales.all().reversed().page(wanted.from, wanted.limit, (id, sale) => describe(id, sale))
    }

    SalesReply { sales: page.items, next: page.next }
  })
}

fn show(_: SignedIn<Text>, request: Request, id: Str) -> SaleReply {
  database.read(request, state => describe_with_history(state, id))
}

// A null `closer_percent` is `some(none)`, so that it can be refused.
data SaleRequest is Json {
  deal: Deal,
  customer: Text,
  closed_by: Text?,
  closer_percent: CloserPercent??,
}

fn SaleRequest.closer(self) -> Closer? {
  error.check(
    @closer_percent is not some(none),
    "closer_percent must be a whole number from 1 to 100",
  )
  error.check(
    @closer_percent is none or @closed_by is not none,
    "give closed_by with closer_percent",
  )
  Closer { name: try @closed_by, percent: @closer_percent else none }
}

fn record(manager: Manager, request: Request, body: SaleRequest) -> Response {
  closer = body.closer()
  database.write(request, manager, (state, tx) => {
    id = tx.new_id()
    customer = customers.current_id(state, body.customer)
    sale = NewSale { deal: body.deal, customer, closer }
    sales.record(edit state, access.actor(state, tx).as_manager(), id, sale)
    Created(describe_with_history(state, id)).respond()
  })
}
