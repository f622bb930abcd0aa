// The route for the history. All staff may read it, so that anyone can check that turns were fair.
import json { Json }
import server/http { Request, SignedIn }
import server/store
import server/verbs { Verbs }
import ./events { Event }
import ./paging { PageSize, usual_page_size }
import ./state { database }

pub fn add_routes(edit router: http.Router<Text>) { router.read("GET /history", list) }

pub data EventReply is Json { number: Int, at: Moment, by: Text, kind: Text, explanation: Text }
pub data HistoryReply is Json { events: List<EventReply>, next: Text? }

fn describe(number: Int, event: Event) -> EventReply {
  EventReply {
    number,
    at: event.act.at,
    by: event.act.by,
    kind: event.what.kind(),
    explanation: event.what.explanation(),
  }
}

fn reply_with(take page: store.Page<EventReply>) -> HistoryReply {
  HistoryReply { events: page.items, next: page.next }
}

data Wanted is http.Query { salesperson: Text?, from: Text = "", limit: PageSize = usual_page_size }

// The newest event comes first.
fn list(_: SignedIn<Text>, request: Request, wanted: Wanted) -> HistoryReply {
  database.read(request, state => {
    name = wanted.salesperson else return reply_with(
      state.history.all().reversed().page(wanted.from, wanted.limit, describe)
    )
    rows = state.history.all_with_key(it => it.salesperson, name)
    reply_with(rows.reversed().page(wanted.from, wanted.limit, describe))
  })
}
