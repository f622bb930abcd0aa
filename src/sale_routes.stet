// The routes for sales.
import error
import json { Json }
import server/http { Created, Reply, Request, Response, SignedIn }
import server/verbs { Verbs }
import ./access { Manager }
import ./credit { Share }
import ./customers
import ./history { HistoryReply }
import ./paging { PageSize, usual_page_size }
import ./sales { NewSale }
import ./state { database, Sale, State }

pub fn add_routes(edit router: http.Router<Text>) {
  router.read("GET /sales", list)
  router.read("GET /sales/:id", show)
  router.write("POST /sales", record)
}

// A list of sales leaves out their histories.
data SaleReply is Json {
  id: Text,
  deal: Text,
  customer: Text,
  recorded_at: Moment,
  recorded_by: Text,
  shares: List<Share>,
  history: HistoryReply? = none,
}

data SalesReply is Json { sales: List<SaleReply>, next: Text? }

fn describe(id: Str, sale: Sale) -> SaleReply {
  SaleReply {
    id,
    deal: sale.deal,
    customer: sale.customer,
    recorded_at: sale.recorded.at,
    recorded_by: sale.recorded.by,
    shares: sale.split.shares,
  }
}

fn describe_with_history(state: State, id: Str) -> SaleReply {
  sale = error.found(state.sales.get(id))
  SaleReply { ..describe(id, sale), history: history.leading_to(state, sale) }
}

data Wanted is http.Query { salesperson: Text?, from: Text = "", limit: PageSize = usual_page_size }

// The newest sale comes first.
fn list(_: SignedIn<Text>, request: Request, wanted: Wanted) -> SalesReply {
  database.read(request, state => {
    page = if wanted.salesperson is some(name) {
      rows = state.sales.all_with_key(it => it.salesperson, name)
      rows.reversed().page(wanted.from, wanted.limit, (id, sale) => describe(id, sale))
    } else {
      state.sales.all().reversed().page(wanted.from, wanted.limit, (id, sale) => describe(id, sale))
    }

    SalesReply { sales: page.items, next: page.next }
  })
}

fn show(_: SignedIn<Text>, request: Request, id: Str) -> SaleReply {
  database.read(request, state => describe_with_history(state, id))
}

fn record(manager: Manager, request: Request, new: NewSale) -> Response {
  database.write(request, manager, (state, tx) => {
    id = tx.new_id()
    sale = NewSale { ..new, customer: customers.current_id(state, new.customer) }
    sales.record(edit state, access.actor(state, tx).as_manager(), id, sale)
    Created(describe_with_history(state, id)).respond()
  })
}
