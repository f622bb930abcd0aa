// What the scenario tests share. They run the real server on a simulated network, disk and clock.
import json
import server/scenarios { Reply, TestClient, anonymous, as_user }
import ./main

pub fn with_server(scene: fn()) {
  scenarios.run(main.main, settings: ["OWNER_NAME=owner", "OWNER_PASSWORD=owner password"], scene)
}

pub fn signed_in(name: Str) -> TestClient {
  as_user(name)
    .with_login(anonymous().post("/login", "name={name}&password={name}+password", :form))
}

pub fn try_hiring(manager: TestClient, name: Str, job: Str) -> Reply {
  body = json.object().put("name", name).put("password", "{name} password").put("job", job)
  manager.post("/staff", body.finish())
}

pub fn hired(manager: TestClient, name: Str, job: Str) -> TestClient {
  expect try_hiring(manager, name, job).status() == 201
  signed_in(name)
}

// Hires a salesperson, who then starts a shift.
pub fn on_duty(manager: TestClient, name: Str, languages: List<Text>) -> TestClient {
  body =
    json.object().put("name", name).put("password", "{name} password").put("job", "salesperson")
  expect manager.post("/staff", body.put("languages", languages).finish()).status() == 201
  client = signed_in(name)
  expect client.put("/staff/{name}/shift", "").status() == 204
  client
}

pub data Team {
  owner: TestClient,
  rita: TestClient,
  ann: TestClient,
  bo: TestClient,
  cy: TestClient,
}

// Rita is the receptionist. Ann, Bo and Cy are in line in that order, and only Bo speaks Spanish.
pub fn with_team(scene: fn(Team)) {
  with_server(() => {
    owner = signed_in("owner")
    rita = hired(owner, "rita", "receptionist")
    ann = on_duty(owner, "ann", ["en"])
    bo = on_duty(owner, "bo", ["en", "es"])
    cy = on_duty(owner, "cy", ["en"])
    scene(Team { owner, rita, ann, bo, cy })
  })
}

// The same, but only Ann and Bo are on duty.
pub fn with_pair(scene: fn(Team)) {
  with_team(team => {
    expect team.cy.delete("/staff/cy/shift").status() == 204
    scene(team)
  })
}

// Claims last three days. Ann has helped a customer, and is last in line.
pub fn with_anns_customer(scene: fn(Team, Logged)) {
  with_team(team => {
    expect team.owner.put("/settings", `{"claim_days":3}`).status() == 200
    first = team.new_visitor()
    first.served_by(team.ann)
    scene(team, first)
  })
}

// One field of each item in a reply's list, with spaces between them.
pub fn column(reply: Reply, list: Str, field: Str) -> Text {
  List.filled_by(reply.int_at("{list}.size"), i => reply.text_at("{list}.{i}.{field}")).join(" ")
}

pub fn Team.line(self) -> Text { column(@rita.get("/rotation"), "line", "name") }

// The line, and how many restored turns each in it holds, as in "bo cy ann: 1 0 0".
pub fn Team.turns(self) -> Text {
  "{@line()}: {column(@rita.get("/rotation"), "line", "restored_turns")}"
}

// A visit that the receptionist has logged.
pub data Logged { id: Text, customer: Text }

pub fn Logged.path(self, action: Str) -> Text { "/visits/{@id}/{action}" }

pub fn Logged.of(reply: Reply) -> Logged {
  expect reply.status() == 201
  Logged { id: reply.text_at("id"), customer: reply.text_at("customer") }
}

pub fn details(name: Str, phone: Str? = none) -> json.Writer {
  body = json.object().put("name", name)
  if phone is some(given) { body.put("phone", given) } else { body }
}

// Logs a visitor by their details. A field that's none isn't sent.
pub fn Team.try_logging(
  self,
  name: Str,
  phone: Str? = none,
  is_returning: Bool? = none,
  language: Str = "en",
) -> Reply {
  var body = details(name, phone).put("language", language)
  if is_returning is some(given) { body = body.put("is_returning", given) }
  @rita.post("/visits", body.finish())
}

// The same for a new visitor, who has to be accepted.
pub fn Team.new_visitor(
  self,
  name: Str = "Pat Doe",
  phone: Str? = none,
  language: Str = "en",
) -> Logged {
  Logged.of(@try_logging(name, phone, none, language))
}

pub fn Team.comes_back(self, earlier: Logged) -> Logged {
  body = json.object().put("customer", earlier.customer).put("language", "en")
  Logged.of(@rita.post("/visits", body.finish()))
}

// The names of the customers whom a search finds.
pub fn Team.found(self, query: Str) -> Text {
  column(@ann.get("/customers?{query}"), "customers", "name")
}

pub fn Team.claimants(self, visit: Logged) -> Text {
  column(@rita.get("/customers/{visit.customer}"), "claims", "salesperson")
}

// Who is being offered the visitor, or "nobody".
pub fn Team.greeter(self, visit: Logged) -> Text {
  reply = @rita.get("/visits/{visit.id}")
  if reply.body.contains(`"offer"`) { reply.text_at("offer.salesperson") } else { "nobody" }
}

// Who is being offered the visitor and why, as in "ann by rotation".
pub fn Team.offer(self, visit: Logged) -> Text {
  reply = @rita.get("/visits/{visit.id}")
  "{reply.text_at("offer.salesperson")} by {reply.text_at("offer.basis")}"
}

pub fn naming(salesperson: Str) -> Text { json.object().put("salesperson", salesperson).finish() }

pub fn Logged.claim_as(self, client: TestClient) -> Reply {
  client.post(@path("claim"), naming(client.name))
}

pub fn Logged.pass_as(self, client: TestClient) -> Reply {
  client.post(@path("pass"), naming(client.name))
}

pub fn Logged.hand_over_as(self, client: TestClient, to: Str) -> Reply {
  client.post(@path("handover"), json.object().put("to", to).finish())
}

pub fn Logged.end_as(self, client: TestClient, outcome: Str) -> Reply {
  client.post(@path("end"), json.object().put("outcome", outcome).finish())
}

// The salesperson claims the visitor, and helps them until they go.
pub fn Logged.served_by(self, client: TestClient) {
  expect @claim_as(client).status() == 200
  expect @end_as(client, "helped").status() == 200
}

// The first claims the visitor and hands them over, and the second helps them until they go.
pub fn Logged.served_by_both(self, giver: TestClient, receiver: TestClient) {
  expect @claim_as(giver).status() == 200
  expect @hand_over_as(giver, receiver.name).status() == 200
  expect @end_as(receiver, "helped").status() == 200
}

// Merges this visit's customer into the other's.
pub fn Logged.merge_as(
  self,
  client: TestClient,
  kept: Logged,
  reason: Str = "Logged twice.",
) -> Reply {
  body = json.object().put("duplicate", @customer).put("reason", reason)
  client.post("/customers/{kept.customer}/merge", body.finish())
}

// The body of a sale to this visit's customer. A field that's none isn't sent.
pub fn Logged.sale(self, deal: Str, closed_by: Str? = none, closer_percent: Int? = none) -> Text {
  var body = json.object().put("deal", deal).put("customer", @customer)
  if closed_by is some(name) { body = body.put("closed_by", name) }
  if closer_percent is some(percent) { body = body.put("closer_percent", percent) }
  body.finish()
}

// Who shares in a sale, as in "ann bo: 50 50". It also checks that each share has just that shape.
pub fn shares(sale: Reply) -> Text {
  for i in 0..sale.int_at("shares.size") {
    (name, percent) = (sale.text_at("shares.{i}.salesperson"), sale.int_at("shares.{i}.percent"))
    expect sale.json_at("shares.{i}")
      == json.object().put("salesperson", name).put("percent", percent).finish()
  }

  "{column(sale, "shares", "salesperson")}: {column(sale, "shares", "percent")}"
}

// The explanation of the latest thing that happened to the visit.
pub fn Team.latest(self, visit: Logged) -> Text {
  @rita.get("/history?visit={visit.id}").text_at("events.0.explanation")
}

pub fn held_the_relationship(name: Str) -> Text {
  "{name} held the relationship, claimed the visitor and kept their place, since the visitor had come before."
}
