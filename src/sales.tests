import json
import server/scenarios { Reply, day, kill, start, wait }
import ./dealership { Logged, Team, column, naming, on_duty, shares, signed_in, with_team }

test "everyone who helped shares a sale, which comes with the buyer's history" with scenarios {
  with_team(team => {
    first = team.new_visitor()
    first.served_by_both(team.ann, team.cy)
    second = team.comes_back(first)
    for client in [team.cy, team.ann] { expect second.pass_as(client).status() == 200 }
    second.served_by(team.bo)

    sale = team.owner.post("/sales", first.sale("D-1"))
    expect shares(sale) == "cy ann bo: 34 33 33"
    expect column(sale, "history.events", "kind")
      == "sold contact ended claimed passed passed arrived contact contact ended handed_over claimed arrived"
    expect sale.text_at("history.events.0.explanation")
      == "Deal D-1 was credited to cy 34%, ann 33%, bo 33%. Each had a claim on the buyer."

    _ = team.comes_back(first)
    expect team.ann.get("/sales/{sale.text_at("id")}").body == sale.body
  })
}

test "passing earns no share, and a dismissed salesperson keeps theirs" with scenarios {
  with_team(team => {
    visit = team.new_visitor()
    expect visit.pass_as(team.ann).status() == 200
    visit.served_by(team.bo)
    expect team.owner.delete("/staff/bo").status() == 204
    expect shares(team.owner.post("/sales", visit.sale("D-1"))) == "bo: 100"
    expect column(team.ann.get("/sales?salesperson=bo"), "sales", "deal") == "D-1"
    expect column(team.ann.get("/sales?salesperson=ann"), "sales", "deal") == ""
  })
}

test "only a manager records a sale, once, after the visit has ended" with scenarios {
  with_team(team => {
    visit = team.new_visitor()
    expect visit.claim_as(team.ann).status() == 200
    expect team.owner.post("/sales", visit.sale("D-1")).text_at("error") == "serving"
    expect visit.end_as(team.ann, "helped").status() == 200
    for client in [team.ann, team.rita] {
      expect client.post("/sales", visit.sale("D-1")).status() == 403
    }

    expect team.owner.post("/sales", visit.sale("D-1")).status() == 201
    expect team.owner.post("/sales", visit.sale("d-1")).text_at("error") == "duplicate_deal"
    expect shares(team.owner.post("/sales", visit.sale("D-2"))) == "ann: 100"
    expect column(team.rita.get("/sales"), "sales", "deal") == "D-2 D-1"
  })
}

test "a lapsed claim earns no share, and a manager can name who closed the sale" with scenarios {
  with_team(team => {
    expect team.owner.put("/settings", `{"claim_days":1}`).status() == 200
    visit = team.new_visitor()
    visit.served_by(team.ann)
    expect shares(team.owner.post("/sales", visit.sale("D-1", "ann"))) == "ann: 100"
    expect shares(team.owner.post("/sales", visit.sale("D-2", "bo"))) == "ann bo: 50 50"

    wait(day)
    expect team.owner.post("/sales", visit.sale("D-3")).text_at("error") == "no_claim"
    expect team.owner.post("/sales", visit.sale("D-3", "rita")).status() == 404
    sale = team.owner.post("/sales", visit.sale("D-3", "bo"))
    expect shares(sale) == "bo: 100"
    expect sale.contains("bo had no claim on the buyer, and was added by the manager.")
  })
}

test "a sale can be recorded while its buyer waits, and closed by someone who was dismissed"
    with scenarios {
  with_team(team => {
    first = team.new_visitor()
    first.served_by(team.ann)
    pat = team.comes_back(first)
    expect shares(team.owner.post("/sales", pat.sale("D-1"))) == "ann: 100"
    expect team.offer(pat) == "ann by relationship"

    expect team.owner.delete("/staff/cy").status() == 204
    expect shares(team.owner.post("/sales", pat.sale("D-2", "cy", 60))) == "ann cy: 40 60"
  })
}

test "sales come in pages, by a salesperson's exact name, and an unknown filter is ignored"
    with scenarios {
  with_team(team => {
    pat = team.new_visitor()
    pat.served_by(team.ann)
    expect team.owner.post("/sales", pat.sale("D-1")).status() == 201
    expect team.owner.post("/sales", pat.sale("D-2", "cy", 60)).status() == 201
    for (query, deals) in [
      ("deal=D-1", "D-2 D-1"),
      ("salesperson=ann", "D-2 D-1"),
      ("salesperson=Ann", ""),
    ] {
      expect column(team.rita.get("/sales?{query}"), "sales", "deal") == deals
    }

    page = team.rita.get("/sales?limit=1")
    expect column(page, "sales", "deal") == "D-2"
    expect column(team.rita.get("/sales?from={page.text_at("next")}"), "sales", "deal") == "D-1"
    for limit in [0, 201] { expect team.rita.get("/sales?limit={limit}").status() == 400 }
  })
}

test "a long history goes on from the sale's cursor" with scenarios {
  with_team(team => {
    visit = team.new_visitor()
    visit.served_by(team.ann)
    for _ in 0..97 {
      expect team.ann.post("/customers/{visit.customer}/contacts", naming("ann")).status() == 200
    }

    cursor = team.owner.post("/sales", visit.sale("D-1")).text_at("history.next")
    rest = team.ann.get("/history?customer={visit.customer}&from={cursor}")
    expect column(rest, "events", "kind") == "claimed arrived"
  })
}

// Ann, Bo and Cy have claims on the buyer, from oldest to youngest. Dee has none.
fn with_three_claimants(scene: fn(Team, Logged)) {
  with_team(team => {
    buyer = team.new_visitor()
    buyer.served_by(team.ann)
    again = team.comes_back(buyer)
    expect again.claim_as(team.ann).status() == 200
    for name in ["cy", "bo"] { expect again.hand_over_as(team.rita, name).status() == 200 }
    expect again.end_as(team.bo, "helped").status() == 200
    _ = on_duty(team.owner, "dee", ["en"])
    scene(team, buyer)
  })
}

test "a closer's share is in everyone's history, and changes no claim or place" with scenarios {
  with_three_claimants((team, buyer) => {
    paths = ["/rotation", "/customers"]
    before = paths.map(path => team.rita.get(path).body)
    wait(1h)
    sale = team.owner.post("/sales", buyer.sale("D-1", "cy", 50))
    expect shares(sale) == "ann bo cy: 25 25 50"
    expect sale.text_at("history.events.0.kind") == "sold"
    expect sale.text_at("history.events.0.explanation")
      == "Deal D-1 was credited to ann 25%, bo 25%, cy 50%. Each had a claim on the buyer. "
        + "cy closed the sale, and the manager set their share."
    for name in ["ann", "bo", "cy"] {
      expect team.rita.get("/history?salesperson={name}").json_at("events.0")
        == sale.json_at("history.events.0")
    }

    expect paths.map(path => team.rita.get(path).body) == before
  })
}

test "the others divide the rest, and are told even if it's one point or comes out equal"
    with scenarios {
  with_three_claimants((team, buyer) => {
    for (closer, percent, percents) in [
      ("ann", 55, "55 23 22"),
      ("bo", 9, "46 9 45"),
      ("cy", 33, "34 33 33"),
      ("ann", 97, "97 2 1"),
      ("cy", 98, "1 1 98"),
    ] {
      deal = "D-{percent}"
      sale = team.owner.post("/sales", buyer.sale(deal, closer, percent))
      expect shares(sale) == "ann bo cy: {percents}"
      for name in ["ann", "bo", "cy"] {
        expect team.rita.get("/sales?salesperson={name}").text_at("sales.0.deal") == deal
        told = team.rita.get("/history?salesperson={name}").text_at("events.0.explanation")
        expect told.starts_with("Deal {deal} ")
        expect told.ends_with("{closer} closed the sale, and the manager set their share.")
      }
    }
  })
}

test "a closer who has no claim is listed last, and gets none" with scenarios {
  with_three_claimants((team, buyer) => {
    sale = team.owner.post("/sales", buyer.sale("D-1", "dee", 50))
    expect shares(sale) == "ann bo cy dee: 17 17 16 50"
    expect sale.text_at("history.events.0.explanation")
      == "Deal D-1 was credited to ann 17%, bo 17%, cy 16%, dee 50%. "
        + "dee had no claim on the buyer, and was added by the manager. "
        + "dee closed the sale, and the manager set their share."
    expect column(team.rita.get("/sales?salesperson=dee"), "sales", "deal") == "D-1"
    expect team.claimants(buyer) == "ann bo cy"
  })
}

test "without closer_percent, the shares are equal and the event names no closer" with scenarios {
  with_three_claimants((team, buyer) => {
    body = json.object().put("deal", "D-1").put("customer", buyer.customer)
    sale = team.owner.post("/sales", body.raw("closed_by", each(`"cy"`, "null")).finish())
    expect shares(sale) == "ann bo cy: 34 33 33"
    expect sale.text_at("history.events.0.explanation")
      == "Deal D-1 was credited to ann 34%, bo 33%, cy 33%. Each had a claim on the buyer."
  })
}

test "a closer's share that's refused records nothing, and leaves the deal free" with scenarios {
  with_three_claimants((team, buyer) => {
    paths = ["/history", "/sales"]
    before = paths.map(path => team.rita.get(path).body)
    body = json.object().put("deal", "D-1").put("customer", buyer.customer)
    bad_percents = ["0", "101", "-1", "50.5", `"50"`, "true", "null"].map(
      percent => body.put("closed_by", "cy").raw("closer_percent", percent).finish()
    )
    no_closer: List<Text> = [
      body.put("closer_percent", 50).finish(),
      body.raw("closed_by", "null").put("closer_percent", 50).finish(),
    ]
    for invalid in bad_percents + no_closer {
      expect team.owner.post("/sales", invalid).status() == 400
    }

    for name in ["nobody", "rita"] {
      expect team.owner.post("/sales", buyer.sale("D-1", name, 50)).status() == 404
    }

    valid = buyer.sale("D-1", "cy", 50)
    for client in [team.cy, team.rita] { expect client.post("/sales", valid).status() == 403 }
    expect paths.map(path => team.rita.get(path).body) == before
    expect shares(team.owner.post("/sales", valid)) == "ann bo cy: 25 25 50"
    expect team.owner.post("/sales", valid).text_at("error") == "duplicate_deal"
  })
}

test "a closer who shares with nobody can only be given 100" with scenarios {
  with_team(team => {
    buyer = team.new_visitor()
    expect buyer.claim_as(team.ann).status() == 200
    expect team.owner.post("/sales", buyer.sale("D-1", "ann", 99)).text_at("error") == "serving"

    // After directions, not even Ann has a claim.
    expect buyer.end_as(team.ann, each("helped", "directions")).status() == 200
    before = team.rita.get("/history").body

    refused = team.owner.post("/sales", buyer.sale("D-1", "ann", 99))
    expect refused.status() == 409 and refused.text_at("error") == "no_other_claim"
    expect team.rita.get("/history").body == before
    sale = team.owner.post("/sales", buyer.sale("D-1", "ann", 100))
    expect shares(sale) == "ann: 100" and sale.contains("the manager set their share")
  })
}

test "a closer's share has to leave a point for each other claimant" with scenarios {
  with_three_claimants((team, buyer) => {
    expect team.rita.delete("/staff/dee/shift").status() == 204
    before = team.rita.get("/history").body
    for (closer, percent) in [("cy", 100), ("cy", 99), ("dee", 98)] {
      refused = team.owner.post("/sales", buyer.sale("D-1", closer, percent))
      expect refused.status() == 409 and refused.text_at("error") == "share_too_large"
    }

    expect team.rita.get("/history").body == before
    expect shares(team.owner.post("/sales", buyer.sale("D-1", "cy", 98))) == "ann bo cy: 1 1 98"
    expect shares(team.owner.post("/sales", buyer.sale("D-2", "dee", 97)))
      == "ann bo cy dee: 1 1 1 97"
    expect team.owner.post("/sales", buyer.sale("D-1", "cy", 99)).text_at("error")
      == "duplicate_deal"
  })
}

test "a sole claimant keeps a point, unless they're the closer and get it all" with scenarios {
  with_team(team => {
    buyer = team.new_visitor()
    buyer.served_by(team.ann)
    for (closer, percent, code) in [("ann", 99, "no_other_claim"), ("bo", 100, "share_too_large")] {
      refused = team.owner.post("/sales", buyer.sale("D-1", closer, percent))
      expect refused.status() == 409 and refused.text_at("error") == code
    }

    expect shares(team.owner.post("/sales", buyer.sale("D-1", "ann", 100))) == "ann: 100"
    expect shares(team.owner.post("/sales", buyer.sale("D-2", "bo", 99))) == "ann bo: 1 99"
  })
}

test "a lapsed claim gets none of what the closer leaves" with scenarios {
  with_three_claimants((team, buyer) => {
    wait(day)
    for name in ["bo", "cy"] {
      expect team.rita.post("/customers/{buyer.customer}/contacts", naming(name)).status() == 200
    }

    wait(day * 29)
    owner = signed_in("owner")
    expect shares(owner.post("/sales", buyer.sale("D-1", "cy", 70))) == "bo cy: 30 70"
    expect shares(owner.post("/sales", buyer.sale("D-2", "ann", 9))) == "bo cy ann: 46 45 9"
  })
}

test "a sale with a closer's share reads the same after a merge and a restart" with scenarios {
  with_three_claimants((team, buyer) => {
    sale = team.owner.post("/sales", buyer.sale("D-1", "cy", 50))
    expect buyer.merge_as(team.owner, team.new_visitor("Q")).status() == 200
    kill()
    start([])
    expect team.rita.get("/sales/{sale.text_at("id")}").body == sale.body
  })
}

test "an accent or a space still makes another deal's number" with scenarios {
  with_three_claimants((team, buyer) => {
    for deal in ["E 1", "É 1", "E  1"] {
      expect team.owner.post("/sales", buyer.sale(deal)).status() == 201
    }
  })
}
