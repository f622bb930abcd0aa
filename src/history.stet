// The route for the history. All staff may read it, so that anyone can check that turns were fair.
import error
import json { Json }
import server/http { Request, SignedIn }
import server/store
import server/verbs { Verbs }
import ./customers
import ./events { Event }
import ./paging { PageSize, usual_page_size }
import ./state { database, Sale, State }

pub fn add_routes(edit router: http.Router<Text>) { router.read("GET /history", list) }

pub data EventReply is Json {
  number: Int,
  at: Moment,
  by: Text,
  kind: Text,
  explanation: Text,
  visit: Text?,
  customer: Text?,
}

pub data HistoryReply is Json { events: List<EventReply>, next: Text? }

fn describe(number: Int, event: Event) -> EventReply {
  EventReply {
    number,
    at: event.act.at,
    by: event.act.by,
    kind: event.what.kind(),
    explanation: event.what.explanation(),
    visit: event.visit,
    customer: event.customer,
  }
}

fn reply_with(take page: store.Page<EventReply>) -> HistoryReply {
  HistoryReply { events: page.items, next: page.next }
}

// The first page of the buyer's history as it was at the sale. Its `next` goes on in `list`.
pub fn leading_to(state: State, sale: Sale) -> HistoryReply {
  of_records(state, [sale.customer] + sale.duplicates, sale.event, "", usual_page_size)
}

fn of_customer(state: State, id: Str, cursor: Str, limit: PageSize) -> HistoryReply {
  kept_id = customers.current_id(state, id)
  of_records(state, [kept_id] + state.duplicates_of(kept_id), state.history.size(), cursor, limit)
}

// The store's cursors are each for one record, so a merged history has its own: this, and then the
// number of the last event that was sent.
const merged_cursor = "before-"

// A page of the events on one customer's records, up to the one numbered `newest`. An event is
// never rewritten, so a duplicate's stay under its own id.
fn of_records(
  state: State,
  ids: [Text],
  newest: Int,
  cursor: Str,
  limit: PageSize,
) -> HistoryReply {
  if ids is [id] {
    return reply_with(events_on(state, id).through(newest).reversed().page(cursor, limit, describe))
  }

  sent = last_sent(state, ids, cursor)
  numbers = ids
    .flat_map(
      id => events_on(state, id).through(newest).before(sent).reversed().limit(limit + 1).keys()
    )
    .sorted_by(number => -number)
  rows = state.history.get_all(numbers.first_items(limit))
  HistoryReply {
    events: rows.map(((number, event)) => describe(number, event)),
    next: if numbers.size > limit { "{merged_cursor}{numbers[limit - 1]}" } else { none },
  }
}

fn events_on(state: State, id: Str) -> store.Iter<Int, Event, store.InMemory, store.ByIndex<Int>> {
  state.history.all_with_key(it => it.customer, id)
}

// The event that the previous page ended with, or none for the first page.
fn last_sent(state: State, ids: [Text], cursor: Str) -> Int? {
  if cursor.strip_prefix(merged_cursor) is some(number) { return number.to_int() }

  // A cursor from before the merge, as in an earlier sale, skips events only on its own record.
  for id in ids {
    page = events_on(state, id).reversed().page(cursor, 1, (number, _) => number)
    resumes_at = page.items.first() else continue
    if events_on(state, id).after(resumes_at).first() is some(row) { return row.key() }
  }

  none
}

data Wanted is http.Query {
  salesperson: Text?,
  visit: Text?,
  customer: Text?,
  from: Text = "",
  limit: PageSize = usual_page_size,
}

// The newest event comes first.
fn list(_: SignedIn<Text>, request: Request, wanted: Wanted) -> HistoryReply {
  database.read(request, state => {
    rows = match (wanted.salesperson, wanted.visit, wanted.customer) {
      (none, none, none) =>
        return reply_with(state.history.all().reversed().page(wanted.from, wanted.limit, describe))
      (some(name), none, none) => state.history.all_with_key(it => it.salesperson, name)
      (none, some(id), none) => state.history.all_with_key(it => it.visit, id)
      (none, none, some(id)) => return of_customer(state, id, wanted.from, wanted.limit)
      else => fail error.bad_request("give one filter at most")
    }

    reply_with(rows.reversed().page(wanted.from, wanted.limit, describe))
  })
}
