import server/scenarios { Reply, day, kill, start, wait }
import ./dealership { Logged, Team, column, details, naming, shares, signed_in, with_team }

// Ann has helped P, who has no phone, and then Bo has helped Q. They're the same person.
fn with_two_records(scene: fn(Team, Logged, Logged)) {
  with_team(team => {
    p = team.new_visitor("P")
    p.served_by(team.ann)
    q = team.new_visitor("Q", "555-0100")
    q.served_by(team.bo)
    expect team.line() == "cy ann bo"
    scene(team, p, q)
  })
}

test "a merge keeps the claims and visits of both, and restores a turn, whichever is kept"
    with scenarios {
  with_two_records((team, p, q) => {
    (kept, duplicate, name) = if each(true, false) { (p, q, "P") } else { (q, p, "Q") }
    reply = duplicate.merge_as(team.owner, kept)
    expect reply.status() == 200 and reply.text_at("id") == kept.customer
    expect reply.text_at("name") == name and reply.text_at("phone") == "555-0100"
    expect column(reply, "claims", "salesperson") == "ann bo"
    expect team.found("") == name and team.found("phone=0100") == name
    expect team.turns() == "bo cy ann: 1 0 0"
    expect team.latest(q)
      == "bo got their turn back, since a merge showed that the visitor had come before."

    for (visit, is_returning) in [(p, "false"), (q, "true")] {
      shown = team.rita.get("/visits/{visit.id}")
      expect shown.text_at("customer") == kept.customer and shown.text_at("name") == name
      expect shown.json_at("is_returning") == is_returning
    }

    sale = team.owner.post("/sales", duplicate.sale("D-1"))
    expect sale.text_at("customer") == kept.customer
    expect shares(sale) == "ann bo: 50 50"
  })
}

test "a kept phone stays, and the history gives the details of both" with scenarios {
  with_two_records((team, _, q) => {
    r = team.new_visitor("R", "555-0177")
    expect q.merge_as(team.owner, r).text_at("phone") == "555-0177"
    expect team.cy.get("/history?customer={r.customer}").text_at("events.0.explanation")
      == "Q with phone 555-0100 was merged into R with phone 555-0177: Logged twice."
    expect team.found("phone=0100") == "R" and team.found("name=q") == "R"
    expect team.try_logging("Q", "555-0100", is_returning: true).text_at("error") == "on_file"
  })
}

test "a duplicate's name and phone find the kept customer, whatever happens later" with scenarios {
  with_team(team => {
    visits = [
      ("Maria Lopez", "555 0100"),
      ("Maria Garcia", "555 0177"),
      ("Mia Long", "555 0142"),
    ].map(((name, phone)) => team.new_visitor(name, phone))
    for visit in visits { expect visit.end_as(team.rita, "left").status() == 200 }
    (lopez, garcia, long) = (visits[0], visits[1], visits[2])

    expect garcia.merge_as(team.owner, lopez).status() == 200
    for query in ["phone=0177", "name=garcia", "name=maria", "name=lopez&phone=0177"] {
      expect team.found(query) == "Maria Lopez"
      expect column(team.ann.get("/customers?{query}"), "customers", "phone") == "555 0100"
    }

    for refused in [
      team.try_logging("Maria Lopez", "555 0177"),
      team.try_logging("Maria Garcia", "555 0177"),
      team.try_logging("Maria Garcia", none, is_returning: true),
    ] {
      expect refused.status() == 409 and refused.text_at("error") == "on_file"
    }

    expect lopez.merge_as(team.owner, long).status() == 200
    expect team.rita.put("/customers/{long.customer}", details("Mia Lang").finish()).status() == 200
    kill()
    start([])
    for query in ["name=garcia", "phone=0177", "phone=0100"] {
      expect team.found(query) == "Mia Lang"
    }

    expect team.found("phone=0142") == "" and team.found("name=long") == ""
  })
}

test "the claims of the record that came first are older, unless they've lapsed" with scenarios {
  with_team(team => {
    p = team.new_visitor("P")
    p.served_by_both(team.ann, team.cy)
    wait(day * 20)
    q = team.new_visitor("Q")
    q.served_by_both(team.bo, team.ann)
    day_30 = team.rita.get("/customers/{p.customer}").text_at("claims.0.lapses_at")
    day_50 = team.rita.get("/customers/{q.customer}").text_at("claims.0.lapses_at")
    (days_later, names, times, percents) = each(
      (5, "cy ann bo", "{day_30} {day_50} {day_50}", "34 33 33"),
      (11, "ann bo", "{day_50} {day_50}", "50 50"),
    )

    wait(day * days_later)
    owner = signed_in("owner")
    merged = p.merge_as(owner, q)
    expect column(merged, "claims", "salesperson") == names
    expect column(merged, "claims", "lapses_at") == times
    expect shares(owner.post("/sales", q.sale("D-1"))) == "{names}: {percents}"
  })
}

test "only a manager merges, with a reason, two customers who aren't both here" with scenarios {
  with_two_records((team, p, q) => {
    for customer in [p, q] { _ = team.comes_back(customer) }
    paths = ["/customers", "/visits", "/rotation", "/history"]
    before = paths.map(path => team.rita.get(path).body)

    for client in [team.rita, team.ann] { expect q.merge_as(client, p).status() == 403 }
    for reason in [" ", "x".repeat(501)] {
      expect q.merge_as(team.owner, p, reason).status() == 400
    }

    unknown = Logged { id: "", customer: "none" }
    for (duplicate, kept) in [(unknown, p), (q, unknown), (unknown, unknown)] {
      expect duplicate.merge_as(team.owner, kept).status() == 404
    }

    for (duplicate, code) in [(p, "same_customer"), (q, "already_here")] {
      refused = duplicate.merge_as(team.owner, p)
      expect refused.status() == 409 and refused.text_at("error") == code
    }

    expect paths.map(path => team.rita.get(path).body) == before
  })
}

test "a merged customer who is waiting is offered afresh, and the passes come back" with scenarios {
  with_team(team => {
    p = team.new_visitor("P")
    p.served_by(team.ann)
    q = team.new_visitor("Q")
    for client in [team.bo, team.cy, team.ann] { expect q.pass_as(client).status() == 200 }
    expect q.merge_as(team.owner, p).status() == 200

    shown = team.rita.get("/visits/{q.id}")
    expect shown.text_at("customer") == p.customer and shown.text_at("name") == "P"
    expect shown.json_at("is_returning") == "true" and team.offer(q) == "ann by relationship"
    expect team.turns() == "bo cy ann: 1 1 1"
    expect q.claim_as(team.ann).status() == 200
    expect team.turns() == "bo cy ann: 1 1 1"
  })
}

test "passes on a first visit are forgotten too, but their turns stay spent" with scenarios {
  with_team(team => {
    (p, q) = (team.new_visitor("P"), team.new_visitor("Q"))
    expect p.pass_as(team.ann).status() == 200
    expect q.end_as(team.rita, "left").status() == 200
    for client in [team.bo, team.cy] {
      expect client.delete("/staff/{client.name}/shift").status() == 204
      expect client.put("/staff/{client.name}/shift", "").status() == 204
    }

    expect team.greeter(p) == "bo"
    expect q.merge_as(team.owner, p).status() == 200
    expect p.claim_as(team.ann).json_at("is_returning") == "false"
    expect team.turns() == "ann bo cy: 0 0 0"
  })
}

test "a first visit that's still waiting costs its claimant a turn, and only one" with scenarios {
  with_team(team => {
    (pat, patrick) = (team.new_visitor("Pat"), team.new_visitor("Patrick"))
    patrick.served_by(team.bo)
    expect patrick.merge_as(team.owner, pat).status() == 200
    expect team.turns() == "ann bo cy: 0 1 0" and team.offer(pat) == "bo by relationship"

    expect pat.pass_as(team.bo).status() == 200
    expect team.turns() == "ann cy bo: 0 0 0" and team.greeter(pat) == "ann"
    expect pat.claim_as(team.bo).status() == 200
    expect team.line() == "ann cy bo"
    expect team.latest(pat)
      == "bo held the relationship, claimed the visitor and kept their place, having already spent a turn on this visitor."
  })
}

test "a merged customer is still served, and directions don't restore the turn again"
    with scenarios {
  with_team(team => {
    p = team.new_visitor("P")
    p.served_by(team.ann)
    q = team.new_visitor("Q")
    expect q.claim_as(team.bo).status() == 200
    if each(false, true) {
      _ = team.comes_back(p)
      expect q.merge_as(team.owner, p).text_at("error") == "already_here"
      expect team.turns() == "cy ann bo: 0 0 0" and team.found("") == "P Q"
      return
    }

    expect q.merge_as(team.owner, p).status() == 200
    expect team.rita.get("/visits/{q.id}").text_at("salesperson") == "bo"
    expect team.turns() == "bo cy ann: 1 0 0"
    expect q.end_as(team.bo, "directions").status() == 200
    expect team.turns() == "bo cy ann: 1 0 0"
    expect team.claimants(p) == "ann"
  })
}

test "someone who was dismissed keeps their claim through a merge, and gets no turn"
    with scenarios {
  with_two_records((team, p, q) => {
    expect team.owner.delete("/staff/bo").status() == 204
    expect column(q.merge_as(team.owner, p), "claims", "salesperson") == "ann bo"
    expect column(team.rita.get("/history?salesperson=bo&limit=2"), "events", "kind")
      == "customers_merged dismissed"
  })
}

test "a duplicate's id means the kept customer in each request, after a further merge too"
    with scenarios {
  with_two_records((team, p, q) => {
    r = team.new_visitor("R")
    r.served_by(team.cy)
    expect team.owner.post(r.path("restore"), `{"salesperson":"cy","reason":"unfair"}`).status()
      == 200
    expect q.merge_as(team.owner, r).status() == 200
    expect team.turns() == "cy ann bo: 1 0 0"
    expect (if each(true, false) { r } else { q }).merge_as(team.owner, p).status() == 200
    expect team.turns() == "bo cy ann: 1 1 0"

    path = "/customers/{q.customer}"
    expect column(team.rita.get(path), "claims", "salesperson") == "ann bo cy"
    expect team.found("") == "P"
    for (duplicate, kept) in [(q, p), (p, q), (q, r)] {
      expect duplicate.merge_as(team.owner, kept).text_at("error") == "same_customer"
    }

    expect team.rita.get(path).text_at("id") == p.customer
    expect team.bo.post("{path}/contacts", naming("bo")).text_at("id") == p.customer
    expect team.rita.put(path, details("Pat").finish()).text_at("id") == p.customer
    again = team.comes_back(q)
    expect again.customer == p.customer and team.offer(again) == "ann by relationship"
    again.served_by(team.ann)
    expect team.new_visitor("S").merge_as(team.owner, q).text_at("id") == p.customer
    expect team.found("") == "Pat"
  })
}

fn events_in(reply: Reply, list: Str = "events") -> List<Text> {
  List.filled_by(reply.int_at("{list}.size"), i => reply.json_at("{list}.{i}"))
}

// Reads the customer's history to its end. Every page but the last is full, and none is empty.
fn history_of(team: Team, visit: Logged, limit: Int = 200, cursor: Str = "") -> List<Text> {
  page = team.rita.get("/history?customer={visit.customer}&limit={limit}&from={cursor}")
  expect 1 <= page.int_at("events.size") <= limit
  if not page.body.contains(`"next"`) { return events_in(page) }
  expect page.int_at("events.size") == limit
  events_in(page) + history_of(team, visit, limit, page.text_at("next"))
}

test "a merged history has both records' events, and earlier sales read as before" with scenarios {
  with_two_records((team, p, q) => {
    sales = [team.owner.post("/sales", p.sale("D-1")), team.owner.post("/sales", q.sale("D-2"))]
    expect sales.map(shares) == ["ann: 100", "bo: 100"]
    earlier = events_in(team.rita.get("/history")).filter(event => event.contains(`"customer":`))
    expect q.merge_as(team.owner, p).status() == 200
    kill()
    start([])

    added = team.rita.get("/history?limit=2")
    expect column(added, "events", "kind") == "turn_restored customers_merged"
    for (visit, limit) in [(p, 200), (q, 200), (p, 1), (q, 4), (q, 5)] {
      expect history_of(team, visit, limit) == events_in(added) + earlier
    }

    expect history_of(team, p, cursor: "nonsense") == history_of(team, p)
    for name in ["ann", "bo", "cy"] {
      expect team.rita.get("/history?salesperson={name}").contains("customers_merged")
        == (name != "cy")
    }

    later = team.owner.post("/sales", q.sale("D-3"))
    expect events_in(later, "history.events") == history_of(team, p)
    for sale in sales {
      expect team.rita.get("/sales/{sale.text_at("id")}").body == sale.body
    }
  })
}

test "a sale's long history outlasts each later merge, and its cursor still goes on"
    with scenarios {
  with_two_records((team, p, q) => {
    r = team.new_visitor("R")
    for _ in 0..100 {
      expect team.bo.post("/customers/{q.customer}/contacts", naming("bo")).status() == 200
    }

    var sales = List<Reply>()
    for (duplicate, kept) in each([(p, q), (r, q)], [(q, p), (p, r)]) {
      sales.push(team.owner.post("/sales", q.sale("D-{sales.size}")))
      expect duplicate.merge_as(team.owner, kept).status() == 200
    }

    whole = history_of(team, q)
    for sale in sales {
      expect team.rita.get("/sales/{sale.text_at("id")}").body == sale.body
      shown = events_in(sale, "history.events")
      sold_at = whole.find(shown[0]) else panic("the sale isn't in the history")
      expect shown + history_of(team, q, 3, sale.text_at("history.next")) == whole[sold_at..]
    }
  })
}
