import server/scenarios { Reply, day, wait }
import ./dealership { column, naming, with_team }

fn shares(sale: Reply) -> Text {
  "{column(sale, "shares", "salesperson")}: {column(sale, "shares", "percent")}"
}

test "everyone who helped shares a sale, which comes with the buyer's history" with scenarios {
  with_team(team => {
    first = team.new_visitor()
    expect first.claim_as(team.ann).status() == 200
    expect first.hand_over_as(team.ann, "cy").status() == 200
    expect first.end_as(team.cy, "helped").status() == 200
    second = team.comes_back(first)
    for client in [team.cy, team.ann] { expect second.pass_as(client).status() == 200 }
    second.served_by(team.bo)

    sale = team.owner.post("/sales", first.sale("D-1"))
    expect shares(sale) == "cy ann bo: 34 33 33"
    expect column(sale, "history.events", "kind")
      == "sold contact ended claimed passed passed arrived contact contact ended handed_over claimed arrived"
    expect sale.text_at("history.events.0.explanation")
      == "Deal D-1 was credited to cy 34%, ann 33%, bo 33%. Each had a claim on the buyer."

    _ = team.comes_back(first)
    expect team.ann.get("/sales/{sale.text_at("id")}").body == sale.body
  })
}

test "passing earns no share, and a dismissed salesperson keeps theirs" with scenarios {
  with_team(team => {
    visit = team.new_visitor()
    expect visit.pass_as(team.ann).status() == 200
    visit.served_by(team.bo)
    expect team.owner.delete("/staff/bo").status() == 204
    expect shares(team.owner.post("/sales", visit.sale("D-1"))) == "bo: 100"
    expect column(team.ann.get("/sales?salesperson=bo"), "sales", "deal") == "D-1"
    expect column(team.ann.get("/sales?salesperson=ann"), "sales", "deal") == ""
  })
}

test "only a manager records a sale, once, after the visit has ended" with scenarios {
  with_team(team => {
    visit = team.new_visitor()
    expect visit.claim_as(team.ann).status() == 200
    expect team.owner.post("/sales", visit.sale("D-1")).text_at("error") == "serving"
    expect visit.end_as(team.ann, "helped").status() == 200
    for client in [team.ann, team.rita] {
      expect client.post("/sales", visit.sale("D-1")).status() == 403
    }

    expect team.owner.post("/sales", visit.sale("D-1")).status() == 201
    expect team.owner.post("/sales", visit.sale("d-1")).text_at("error") == "duplicate_deal"
    expect shares(team.owner.post("/sales", visit.sale("D-2"))) == "ann: 100"
    expect column(team.rita.get("/sales"), "sales", "deal") == "D-2 D-1"
  })
}

test "a lapsed claim earns no share, and a manager can name who closed the sale" with scenarios {
  with_team(team => {
    expect team.owner.put("/settings", `{"claim_days":1}`).status() == 200
    visit = team.new_visitor()
    visit.served_by(team.ann)
    expect shares(team.owner.post("/sales", closed_by(visit, "D-1", "ann"))) == "ann: 100"
    expect shares(team.owner.post("/sales", closed_by(visit, "D-2", "bo"))) == "ann bo: 50 50"

    wait(day)
    expect team.owner.post("/sales", visit.sale("D-3")).text_at("error") == "no_claim"
    expect team.owner.post("/sales", closed_by(visit, "D-3", "rita")).status() == 404
    sale = team.owner.post("/sales", closed_by(visit, "D-3", "bo"))
    expect shares(sale) == "bo: 100"
    expect sale.contains("bo had no claim on the buyer, and was added by the manager.")
  })
}

fn closed_by(visit: dealership.Logged, deal: Str, name: Str) -> Text {
  json.object().put("deal", deal).put("customer", visit.customer).put("closed_by", name).finish()
}

test "a long history goes on from the sale's cursor" with scenarios {
  with_team(team => {
    visit = team.new_visitor()
    visit.served_by(team.ann)
    for _ in 0..97 {
      expect team.ann.post("/customers/{visit.customer}/contacts", naming("ann")).status() == 200
    }

    cursor = team.owner.post("/sales", visit.sale("D-1")).text_at("history.next")
    rest = team.ann.get("/history?customer={visit.customer}&from={cursor}")
    expect column(rest, "events", "kind") == "claimed arrived"
  })
}
