// Tests of the whole server: races, failures, and every route as every kind of caller.
import json
import tasks
import server/access_test { Customer }
import server/request_search
import server/scenarios { Reply, TestClient }
import ./dealership { Logged, column, hired, naming, on_duty, signed_in, with_server, with_team }

fn count_of(replies: [Reply], status: Int) -> Int {
  replies.count(reply => reply.status() == status)
}

test "when everyone grabs a visitor at once, only the first in line gets them" with scenarios {
  with_team(team => {
    visit = team.new_visitor()
    clients = [team.cy, team.ann, team.bo, team.ann]
    replies = simulate(only: [], () => tasks.map_index(4, i => visit.claim_as(clients[i])))
    expect count_of(replies, 200) == 1 and count_of(replies, 409) == 3
    expect team.line() == "bo cy ann"
  })
}

test "a claim that races the desk's pass costs one turn, and not the next person's" with scenarios {
  with_team(team => {
    visit = team.new_visitor()
    replies = simulate(only: [], () => tasks.map_index(2, i => {
      if i == 0 {
        visit.claim_as(team.ann)
      } else {
        team.rita.post(visit.path("pass"), naming("ann"))
      }
    }))

    expect count_of(replies, 200) == 1 and count_of(replies, 409) == 1
    expect team.line() == "bo cy ann"
  })
}

test "of two claimants who take back their passes, and the one who is up, just one gets the customer"
    with scenarios {
  with_team(team => {
    first = team.new_visitor()
    first.served_by_both(team.ann, team.bo)
    visit = team.comes_back(first)
    for client in [team.bo, team.ann] { expect visit.pass_as(client).status() == 200 }
    clients = [team.ann, team.bo, team.cy]
    replies = simulate(only: [], () => tasks.map_index(3, i => visit.claim_as(clients[i])))
    expect count_of(replies, 200) == 1 and count_of(replies, 409) == 2
    expect team.line() == "bo cy ann"
  })
}

test "directions that race a manager's ruling restore the turn once" with scenarios {
  with_team(team => {
    visit = team.new_visitor()
    expect visit.claim_as(team.ann).status() == 200
    ruling = `{"salesperson":"ann","reason":"lost"}`
    _ = simulate(only: [], () => tasks.map_index(2, i => {
      if i == 0 {
        visit.end_as(team.ann, "directions")
      } else {
        team.owner.post(visit.path("restore"), ruling)
      }
    }))

    expect team.turns() == "ann bo cy: 1 0 0"
  })
}

test "a handover that races an arrival never takes the new visitor's offer" with scenarios {
  dealership.with_pair(team => {
    visit = team.new_visitor()
    expect visit.claim_as(team.ann).status() == 200
    replies = simulate(only: [], () => tasks.map_index(2, i => {
      if i == 0 { team.try_logging("Quinn") } else { visit.hand_over_as(team.ann, "bo") }
    }))

    first_offer = replies[0].text_at("offer.salesperson")
    expect replies[1].status() == if first_offer == "bo" { 409 } else { 200 }
    expect team.rita.get("/visits").text_at("visits.1.offer.salesperson") == first_offer
  })
}

test "opposite merges that race directions leave one customer, and restore the turn once"
    with scenarios {
  with_team(team => {
    p = team.new_visitor("P")
    p.served_by(team.ann)
    q = team.new_visitor("Q")
    expect q.claim_as(team.bo).status() == 200
    replies = simulate(only: [], () => tasks.map_index(3, i => match i {
      0 => q.merge_as(team.owner, p)
      1 => p.merge_as(team.owner, q)
      else => q.end_as(team.bo, "directions")
    }))

    expect count_of(replies[..2], 200) == 1 and count_of(replies[..2], 409) == 1
    expect replies[2].status() == 200
    expect team.found("") == if replies[0].status() == 200 { "P" } else { "Q" }
    expect team.turns() == "bo cy ann: 1 0 0"
  })
}

test "when two closers are given one deal at once, just one sale and its event are kept"
    with scenarios {
  with_team(team => {
    buyer = team.new_visitor()
    buyer.served_by(team.ann)
    closers = ["bo", "cy"]
    replies = simulate(only: [], () => tasks.map_index(2, i => {
      team.owner.post("/sales", buyer.sale("D-1", closers[i], 70))
    }))

    expect count_of(replies, 201) == 1 and count_of(replies, 409) == 1
    for i, name in closers {
      for list in ["sales", "history"] {
        expect team.rita.get("/{list}?salesperson={name}").body.contains("D-1")
          == (replies[i].status() == 201)
      }
    }
  })
}

fn once(client: TestClient, key: Str) -> TestClient { client.with_header("idempotency-key", key) }

// `simulate` runs this many times, with a crash, a power loss or a bad disk at each write in turn.
test "whatever fails, what was acknowledged is kept, and a retry doesn't do it twice"
    with scenarios {
  set_time_limit(5m)
  with_team(team => {
    buyer = team.new_visitor()
    buyer.served_by(team.ann)
    visit = team.new_visitor()
    replies = simulate(() => tasks.map_index(2, i => claim_or_sell(team, visit, buyer, i)))
    if replies[0].end is :status(200) { expect team.line() == "cy ann bo" }
    if replies[1].end is :status(201) { expect team.rita.get("/sales").int_at("sales.size") == 1 }

    expect claim_or_sell(team, visit, buyer, 0).status() == 200
    expect claim_or_sell(team, visit, buyer, 1).status() == 201
    expect team.line() == "cy ann bo"
    expect column(team.rita.get("/history?visit={visit.id}"), "events", "kind") == "claimed arrived"
    expect team.rita.get("/sales").int_at("sales.size") == 1
  })
}

fn claim_or_sell(team: dealership.Team, visit: Logged, buyer: Logged, which: Int) -> Reply {
  if which == 0 {
    visit.claim_as(once(team.bo, "claim"))
  } else {
    once(team.owner, "sale").post("/sales", buyer.sale("D-1"))
  }
}

// Takes a few people through each route, so that the generated requests have something to copy.
// They all work at the one dealership, and share its data.
fn set_up_staff(name: Str) -> Customer {
  owner = signed_in("owner")
  manager = hired(owner, "{name}-manager", "manager")
  desk = hired(manager, "{name}-desk", "receptionist")
  (seller, colleague) =
    (on_duty(manager, "{name}-one", ["en"]), on_duty(manager, "{name}-two", ["en", "es"]))
  team = dealership.Team { owner: manager, rita: desk, ann: seller, bo: colleague, cy: colleague }

  // Those from an earlier set-up may be ahead in line, so the desk acts for whoever is up.
  twin = team.new_visitor("{name} Roe")
  expect twin.end_as(desk, "left").status() == 200
  visit = team.new_visitor("{name} Doe")
  passer = team.greeter(visit)
  expect desk.post(visit.path("pass"), naming(passer)).status() == 200
  expect desk.post(visit.path("claim"), naming(team.greeter(visit))).status() == 200
  expect visit.hand_over_as(desk, passer).status() == 200
  expect visit.end_as(desk, "helped").status() == 200
  ruling = json.object().put("salesperson", passer).put("reason", "unfair").finish()
  expect manager.post(visit.path("restore"), ruling).status() == 200
  expect desk.post("/customers/{visit.customer}/contacts", naming(passer)).status() == 200
  correction = dealership.details("{name} Doe", "555-0100").finish()
  expect desk.put("/customers/{visit.customer}", correction).status() == 200
  expect manager.post("/sales", visit.sale("{name}-deal", passer)).status() == 201
  expect manager.post("/sales", visit.sale("{name}-set", passer, 70)).status() == 201
  expect twin.merge_as(manager, visit).status() == 200
  expect team.new_visitor("{name} Poe").end_as(desk, "left").status() == 200
  _ = team.comes_back(visit)

  managers_only = [
    "POST /staff",
    "DELETE /staff/:name",
    "PUT /staff/:name/languages",
    "PUT /staff/:name/password",
    "PUT /settings",
    "POST /visits/:id/restore",
    "POST /customers/:id/merge",
    "POST /sales",
  ]

  var refused: List<(TestClient, Text)> = [(seller, "POST /visits"), (seller, "PUT /customers/:id")]
  for route in managers_only { refused.append([(desk, route), (seller, route)]) }
  Customer { people: [manager, desk, seller, colleague], refused }
}

test "each route refuses strangers, and those whose job doesn't allow it" with scenarios {
  set_time_limit(5m)
  access_test.run(with_server, set_up_staff, [:shared("/*")])
}

// This sends thousands of generated requests, and fails if one breaks a rule in rules/, causes
// a panic or gets a 500.
test "no sequence of requests breaks a rule" (seed: request_search.Seed) with scenarios {
  set_time_limit(5m)
  request_search.run(with_server, seed, set_up_staff)
}
