// The routes for visits. Each write replies with the visit as it then is.
import error
import json { Json }
import server/http { Created, Reply, Request, Response, SignedIn }
import server/saved_state { Tx }
import server/verbs { Verbs }
import ./access { Manager }
import ./customers
import ./events { Outcome, Reason }
import ./floor
import ./greeting { Offer }
import ./rotation
import ./showroom { Arrival }
import ./state { database, Customer, CustomerName, Language, Phone, State }

pub fn add_routes(edit router: http.Router<Text>) {
  router.read("GET /visits", list)
  router.read("GET /visits/:id", show)
  router.write("POST /visits", log_arrival)
  router.write("POST /visits/:id/claim", claim_visitor)
  router.write("POST /visits/:id/pass", pass_visitor)
  router.write("POST /visits/:id/handover", hand_over)
  router.write("POST /visits/:id/end", end_visit)
  router.write("POST /visits/:id/restore", restore_turn)
}

type Status = waiting | serving | ended

data VisitReply is Json {
  id: Text,
  customer: Text,
  name: Text,
  language: Text,
  is_returning: Bool,
  arrived_at: Moment,
  status: Status,
  offer: Offer?,
  salesperson: Text?,
  outcome: Outcome?,
}

data VisitsReply is Json { visits: List<VisitReply> }

fn describe(state: State, id: Str, offers: Map<Text, Offer>) -> VisitReply {
  visit = showroom.find_visit(state, id)
  VisitReply {
    id,
    customer: visit.customer,
    name: state.customers.get(visit.customer)?.name else panic("a visitor is on file"),
    language: visit.language,
    is_returning: visit.is_returning,
    arrived_at: visit.arrived_at,
    status: match visit.stage {
      :waiting(_) => :waiting
      :serving(_, _) => :serving
      :ended(_) => :ended
    },
    offer: offers.get(id),
    salesperson: if visit.stage is :serving(name, _) { name } else { none },
    outcome: if visit.stage is :ended(outcome) { outcome } else { none },
  }
}

fn describe_one(state: State, id: Str, now: Moment) -> VisitReply {
  describe(state, id, floor.offers(state, now))
}

fn list(_: SignedIn<Text>, request: Request) -> VisitsReply {
  now = Clock.now()
  database.read(request, state => {
    offers = floor.offers(state, now)
    VisitsReply { visits: floor.open_visits(state).map(((id, _)) => describe(state, id, offers)) }
  })
}

fn show(_: SignedIn<Text>, request: Request, id: Str) -> VisitReply {
  now = Clock.now()
  database.read(request, state => describe_one(state, id, now))
}

// This has either the id of a `customer` who is on file, or the details of one who isn't.
data NewVisit is Json {
  language: Language,
  customer: Text?,
  name: CustomerName?,
  phone: Phone?,
  is_returning: Bool?,
}

fn identify_visitor(edit state: State, edit tx: Tx, new: NewVisit) -> Arrival {
  if new.customer is some(given) {
    error.check(
      new.name is none and new.phone is none,
      "give a customer's id or their details, not both",
    )
    error.check(new.is_returning != false, "a customer who is on file has come before")
    id = customers.current_id(state, given)
    _ = customers.find(state, id)
    return Arrival { customer: id, language: new.language, is_returning: true }
  }

  name = error.check_field("name", new.name, "is needed for a visitor who isn't on file")
  (id, is_returning) = (tx.new_id(), new.is_returning == true)
  customers.add(edit state, id, Customer { name, phone: new.phone }, is_returning)
  Arrival { customer: id, language: new.language, is_returning }
}

fn log_arrival(caller: SignedIn<Text>, request: Request, new: NewVisit) -> Response {
  database.write(request, caller, (state, tx) => {
    act = access.actor(state, tx).as_desk()
    arrival = identify_visitor(edit state, edit tx, new)
    id = tx.new_id()
    showroom.log_arrival(edit state, act, id, arrival)
    Created(describe_one(state, id, tx.now)).respond()
  })
}

data Named is Json { salesperson: Text }

fn claim_visitor(caller: SignedIn<Text>, request: Request, id: Str, named: Named) -> Response {
  database.write(request, caller, (state, tx) => {
    act = access.actor(state, tx).acting_for(named.salesperson)
    showroom.claim_visitor(edit state, act, id, named.salesperson)
    http.json_of(200, describe_one(state, id, tx.now))
  })
}

fn pass_visitor(caller: SignedIn<Text>, request: Request, id: Str, named: Named) -> Response {
  database.write(request, caller, (state, tx) => {
    act = access.actor(state, tx).acting_for(named.salesperson)
    showroom.pass_visitor(edit state, act, id, named.salesperson)
    http.json_of(200, describe_one(state, id, tx.now))
  })
}

data Handover is Json { to: Text }

fn hand_over(caller: SignedIn<Text>, request: Request, id: Str, handover: Handover) -> Response {
  database.write(request, caller, (state, tx) => {
    act = access.actor(state, tx).handing_over(state, showroom.find_visit(state, id), handover.to)
    showroom.hand_over(edit state, act, id, handover.to)
    http.json_of(200, describe_one(state, id, tx.now))
  })
}

data Ending is Json { outcome: Outcome }

fn end_visit(caller: SignedIn<Text>, request: Request, id: Str, ending: Ending) -> Response {
  database.write(request, caller, (state, tx) => {
    act = access.actor(state, tx).ending(showroom.find_visit(state, id), ending.outcome)
    showroom.end_visit(edit state, act, id, ending.outcome)
    http.json_of(200, describe_one(state, id, tx.now))
  })
}

data Ruling is Json { salesperson: Text, reason: Reason }

fn restore_turn(manager: Manager, request: Request, id: Str, ruling: Ruling) -> Response {
  database.write(request, manager, (state, tx) => {
    act = access.actor(state, tx).as_manager()
    _ = showroom.find_visit(state, id)
    rotation.restore_turn(edit state, act, ruling.salesperson, id, :ruling(ruling.reason))
    http.json_of(200, describe_one(state, id, tx.now))
  })
}
