// Tries the built server, with the largest team and a full showroom. It's run in an empty folder,
// with the program's path in PROGRAM, a free port in PORT, and its address in URL.
import exec
import json { Json }
import settings
import web

data Login is Json { name: Text, password: Text }
data Session is Json { token: Text }
data Share is Json { percent: Int }
data InLine is Json { name: Text, restored_turns: Int }
data Rotation is Json { line: List<InLine> }
data Offer is Json { salesperson: Text, basis: Text }
data Visit is Json { id: Text, customer: Text, offer: Offer? }
data Showroom is Json { visits: List<Visit> }
data Sale is Json { shares: List<Share> }

const team_size = 100
const showroom_size = 200
const duplicates = 300
const password = "a long password"

// Starts the server, and waits until it says that it's ready.
fn start() -> exec.Child {
  program = settings.program("PROGRAM") else panic("PROGRAM isn't set")
  options = exec.Start {
    output: :pipe,
    error: :inherit,
    overrides: exec.any_environment(),
    settings: [
      exec.EnvVar { name: "OWNER_NAME", value: "owner" },
      exec.EnvVar { name: "OWNER_PASSWORD", value: password },
    ],
  }

  :started(server) = exec.start(program, options) else panic("the server didn't start")
  if Exec.stream(server, :output)?.next() is none { panic("the server didn't start") }
  server
}

fn log_in(name: Str) -> web.Client {
  url = settings.url("URL") else panic("URL isn't set")
  var api = web.Client { site: web.site(url) }
  token = api.post_json<Session>("/login", json.encode(Login { name, password })).token
  api.auth = web.bearer_from_secret(copy token, url)
  api
}

fn check(holds: Bool, what: Str) {
  if not holds { panic("expected that {what}") }
}

fn post(api: web.Client, path: Url, take body: json.Writer) -> json.Doc {
  json.parse(api.post(path, :json(body.finish())).body)
}

// As long as a name can be.
fn salesperson(number: Int) -> Text { number.zero_pad(64) }

fn hire_the_largest_team(owner: web.Client) {
  languages = List.filled_by(19, i => "x{Char(u8('a' + i))}") + ["en"]
  for number in 0..team_size {
    name = salesperson(number)
    body = json.object().put("name", name).put("password", password).put("job", "salesperson")
    _ = post(owner, "/staff", body.put("languages", languages))
    _ = owner.request("/staff/{name}/shift", web.Request { method: "PUT" })
  }
}

// Everyone in the showroom becomes one salesperson's customer, and comes back while she's busy. The
// desk passes them all for her, so the end of her visit changes every other one.
fn free_the_busiest_salesperson(owner: web.Client) {
  busiest = salesperson(0)
  (naming_her, helped) =
    (json.object().put("salesperson", busiest), json.object().put("outcome", "helped"))
  strangers = owner.get_json<Showroom>("/visits").visits
  for Visit { id, .. } in strangers {
    greeter = owner.get_json<Visit>("/visits/{id}").offer?.salesperson else panic("nobody is up")
    _ = post(owner, "/visits/{id}/claim", json.object().put("salesperson", greeter))
    if greeter != busiest {
      _ = post(owner, "/visits/{id}/handover", json.object().put("to", busiest))
    }

    _ = post(owner, "/visits/{id}/end", copy helped)
  }

  returners = strangers.map(visit => {
    post(owner, "/visits", json.object().put("customer", visit.customer).put("language", "en"))
      .at("id")
      .text()
  })

  _ = post(owner, "/visits/{returners[0]}/claim", copy naming_her)
  for id in returners[1..] { _ = post(owner, "/visits/{id}/pass", copy naming_her) }
  _ = post(owner, "/visits/{returners[0]}/end", helped)
  offers = owner.get_json<Showroom>("/visits").visits.filter_map(visit => visit.offer)
  check(
    offers
      == List.filled(returners.size - 1, Offer { salesperson: busiest, basis: "relationship" }),
    "all of her customers are offered to her again",
  )
}

// Everyone passes a visitor who turns out to be the buyer, so one merge moves them all.
fn merge_into_the_buyer(owner: web.Client, buyer: Str) {
  for visit in owner.get_json<Showroom>("/visits").visits {
    _ = post(owner, "/visits/{visit.id}/end", json.object().put("outcome", "left"))
  }

  words = List.filled_by(100, i => "{Char(u8('a' + i % 26))}")
  details = json.object().put("name", words.join("-")).put("phone", "1".repeat(50))
  twin = post(owner, "/visits", details.put("language", "en"))
  line = owner.get_json<Rotation>("/rotation").line
  for InLine { name, .. } in line {
    _ = post(owner, "/visits/{twin.at("id").text()}/pass", json.object().put("salesperson", name))
  }

  merge = json.object().put("duplicate", twin.at("customer").text()).put("reason", "é".repeat(500))
  merged = post(owner, "/customers/{buyer}/merge", merge)
  check(merged.at("claims").items().count() == team_size, "everyone still has a claim")
  check(
    owner.get_json<Rotation>("/rotation").line
      == line.map(each => InLine { ..each, restored_turns: 1 }),
    "the merge puts every turn back in its place",
  )
}

// Each duplicate has as many words in its name, and as many digits in its phone, as it can.
fn merge_many_duplicates(owner: web.Client, buyer: Str) {
  for number in 0..duplicates {
    name = "é ".repeat(98) + number.zero_pad(4)
    details = json.object().put("name", name).put("phone", number.zero_pad(50))
    twin = post(owner, "/visits", details.put("language", "en"))
    _ = post(owner, "/visits/{twin.at("id").text()}/end", json.object().put("outcome", "left"))
    merge = json.object().put("duplicate", twin.at("customer").text()).put("reason", "Again.")
    _ = post(owner, "/customers/{buyer}/merge", merge)
  }

  found = json.parse(owner.get("/customers?name=e+0007&phone=00123").body).at("customers")
  check(
    found.items().count() == 1 and found.item(0).at("id").text() == buyer,
    "one duplicate's name and another's phone find the buyer",
  )
}

// The closer can have just one point, since the rest of the team needs the other 99.
fn set_the_closers_share(owner: web.Client, buyer: Str) {
  sale = json.object().put("deal", "é".repeat(50)).put("customer", buyer)
  closed = sale.put("closed_by", salesperson(team_size - 1))
  too_much = web.Request { method: "POST", body: :json(closed.put("closer_percent", 2).finish()) }
  check(owner.send("/sales", too_much).status() == 409, "two points are too many")
  shares = owner.post_json<Sale>("/sales", closed.put("closer_percent", 1).finish()).shares
  check(shares == List.filled(team_size, Share { percent: 1 }), "everyone keeps a point")
}

fn main() {
  var server = start()
  owner = log_in("owner")
  hire_the_largest_team(owner)

  visitor = json.object().put("name", "é".repeat(200)).put("language", "en")
  first = post(owner, "/visits", copy visitor)
  (id, customer) = (first.at("id").text(), first.at("customer").text())
  merge_many_duplicates(owner, customer)
  for _ in 1..showroom_size { _ = post(owner, "/visits", copy visitor) }
  one_more = owner.send("/visits", web.Request { method: "POST", body: :json(visitor.finish()) })
  check(one_more.status() == 409, "the showroom is full")

  // Everyone passes the first visitor, and then everyone helps them.
  for number in 0..team_size {
    _ = post(owner, "/visits/{id}/pass", json.object().put("salesperson", salesperson(number)))
  }

  _ = post(owner, "/visits/{id}/claim", json.object().put("salesperson", salesperson(0)))
  for number in 1..team_size {
    _ = post(owner, "/visits/{id}/handover", json.object().put("to", salesperson(number)))
  }

  _ = post(owner, "/visits/{id}/end", json.object().put("outcome", "helped"))
  sold = post(owner, "/sales", json.object().put("deal", "D-1").put("customer", customer))

  // Everyone passes the next visitor, who only wanted directions, so one change moves them all.
  line = owner.get_json<Rotation>("/rotation").line.map(each => each.name)
  lost = json.parse(owner.get("/visits").body).at("visits").item(0).at("id").text()
  for name in line {
    _ = post(owner, "/visits/{lost}/pass", json.object().put("salesperson", name))
  }

  _ = post(owner, "/visits/{lost}/end", json.object().put("outcome", "directions"))
  restored = owner.get_json<Rotation>("/rotation").line
  check(
    restored == line.map(name => InLine { name, restored_turns: 1 }),
    "every turn is back in its place",
  )
  free_the_busiest_salesperson(owner)
  showroom = owner.get("/visits").body

  // It's all really on the disk.
  _ = exec.stop(server, :kill, 0s)
  server = start()
  sale = owner.get_json<Sale>("/sales/{sold.at("id").text()}")
  check(sale.shares == List.filled(team_size, Share { percent: 1 }), "everyone has one percent")
  check(owner.get("/visits").body == showroom, "the visitors and their offers are the same")
  merge_into_the_buyer(owner, customer)
  set_the_closers_share(owner, customer)
  check(exec.stop(server, :term, 10s) is :exited(0), "the server stops cleanly")
}
