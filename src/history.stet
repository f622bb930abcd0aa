// The route for the history. All staff may read it, so that anyone can check that turns were fair.
import error
import json { Json }
import server/http { Request, SignedIn }
import server/store
import server/verbs { Verbs }
import ./events { Event }
import ./paging { PageSize, usual_page_size }
import ./state { database, Sale, State }

pub fn add_routes(edit router: http.Router<Text>) { router.read("GET /history", list) }

pub data EventReply is Json {
  number: Int,
  at: Moment,
  by: Text,
  kind: Text,
  explanation: Text,
  visit: Text?,
  customer: Text?,
}

pub data HistoryReply is Json { events: List<EventReply>, next: Text? }

fn describe(number: Int, event: Event) -> EventReply {
  EventReply {
    number,
    at: event.act.at,
    by: event.act.by,
    kind: event.what.kind(),
    explanation: event.what.explanation(),
    visit: event.visit,
    customer: event.customer,
  }
}

fn reply_with(take page: store.Page<EventReply>) -> HistoryReply {
  HistoryReply { events: page.items, next: page.next }
}

// The first page of the buyer's history as it was at the sale. Its `next` goes on in `list`.
pub fn leading_to(state: State, sale: Sale) -> HistoryReply {
  rows = state.history.all_with_key(it => it.customer, sale.customer).through(sale.event)
  reply_with(rows.reversed().page("", usual_page_size, describe))
}

data Wanted is http.Query {
  salesperson: Text?,
  visit: Text?,
  customer: Text?,
  from: Text = "",
  limit: PageSize = usual_page_size,
}

// The newest event comes first.
fn list(_: SignedIn<Text>, request: Request, wanted: Wanted) -> HistoryReply {
  database.read(request, state => {
    rows = match (wanted.salesperson, wanted.visit, wanted.customer) {
      (none, none, none) =>
        return reply_with(state.history.all().reversed().page(wanted.from, wanted.limit, describe))
      (some(name), none, none) => state.history.all_with_key(it => it.salesperson, name)
      (none, some(id), none) => state.history.all_with_key(it => it.visit, id)
      (none, none, some(id)) => state.history.all_with_key(it => it.customer, id)
      else => fail error.bad_request("give one filter at most")
    }

    reply_with(rows.reversed().page(wanted.from, wanted.limit, describe))
  })
}
