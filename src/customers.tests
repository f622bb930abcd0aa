import json
import server/scenarios { day, hour, kill, start, wait }
import ./dealership { Logged, Team, column, details, naming, signed_in, with_pair, with_team }

test "a customer who is on file is returning, and has one visit at a time" with scenarios {
  with_team(team => {
    first = team.new_visitor()
    again = json.object().put("customer", first.customer).put("language", "en")
    expect team.rita.post("/visits", again.finish()).text_at("error") == "already_here"
    expect first.end_as(team.rita, "left").status() == 200
    expect team.rita.post("/visits", again.put("is_returning", false).finish()).status() == 400
    expect team.rita.post("/visits", again.put("name", "Sam").finish()).status() == 400
    expect team.rita.post("/visits", again.finish()).json_at("is_returning") == "true"
    expect column(team.ann.get("/history?customer={first.customer}"), "events", "kind")
      == "arrived ended arrived"
  })
}

test "the desk corrects a customer, which is recorded once and isn't a contact" with scenarios {
  with_team(team => {
    maria = team.log_as_new("Maria Lopez", "(555) 010-0100")
    maria.served_by(team.ann)
    _ = team.log_as_new("Jo Lopez", "(555) 010-0100")
    path = "/customers/{maria.customer}"
    (at_first, sale) = (team.rita.get(path), team.owner.post("/sales", maria.sale("D-1")))

    wait(day)
    correction = details("Maria Diaz", "(555) 010-0100").finish()
    expect team.ann.put(path, correction).status() == 403
    for _ in 0..2 {
      reply = team.rita.put(path, correction)
      expect reply.status() == 200 and reply.text_at("name") == "Maria Diaz"
      expect reply.json_at("claims") == at_first.json_at("claims")
    }

    expect team.found("name=diaz") == "Maria Diaz" and team.found("name=lopez") == "Jo Lopez"
    expect column(team.ann.get("/history?customer={maria.customer}"), "events", "kind")
      == "customer_changed sold contact ended claimed arrived"
    expect team.ann.get("/sales/{sale.text_at("id")}").body == sale.body
  })
}

test "a correction replaces both details, even with someone else's" with scenarios {
  with_team(team => {
    _ = team.log_as_new("Maria Lopez", "555-0100")
    path = "/customers/{team.log_as_new("Mary").customer}"
    expect team.rita.put(path, details("Maria Lopez", "555-0100").finish()).status() == 200
    expect team.found("phone=0100") == "Maria Lopez Maria Lopez"
    expect team.owner.put(path, details("Maria Lopez").finish()).status() == 200
    expect team.found("phone=0100") == "Maria Lopez"
    expect team.ann.get("/history").text_at("events.0.explanation")
      == "The customer was changed from Maria Lopez with phone 555-0100 to Maria Lopez with no phone."

    for body in [`{"phone":"555-0100"}`, `{"name":" "}`, `{"name":"Mary","phone":""}`] {
      expect team.rita.put(path, body).status() == 400
    }

    expect team.rita.put("/customers/none", details("Mary").finish()).status() == 404
  })
}

fn claimants(team: Team, visit: Logged) -> Text {
  column(team.rita.get("/customers/{visit.customer}"), "claims", "salesperson")
}

// Claims last three days. Ann has helped a customer, and is last in line.
fn with_anns_customer(scene: fn(Team, Logged)) {
  with_team(team => {
    expect team.owner.put("/settings", `{"claim_days":3}`).status() == 200
    first = team.new_visitor()
    first.served_by(team.ann)
    scene(team, first)
  })
}

test "a customer comes back to their salesperson, who keeps their place" with scenarios {
  with_anns_customer((team, first) => {
    visit = team.comes_back(first)
    expect visit.claim_as(team.bo).text_at("error") == "not_their_turn"
    expect visit.claim_as(team.ann).status() == 200
    expect team.line() == "bo cy ann"
    expect team.latest(visit) == held_the_relationship("ann")
  })
}

test "a customer waits for their busy salesperson, unless the desk passes for them" with scenarios {
  with_anns_customer((team, first) => {
    for client in [team.bo, team.cy] { team.new_visitor().served_by(client) }
    expect team.new_visitor().claim_as(team.ann).status() == 200
    visit = team.comes_back(first)
    expect team.greeter(visit) == "ann"
    expect visit.claim_as(team.ann).text_at("error") == "serving"
    expect team.rita.post(visit.path("pass"), naming("ann")).text_at("offer.salesperson") == "bo"
  })
}

data Rush { pat: Logged, quinn: Logged, rae: Logged, sam: Logged }

// Bo is serving Quinn, and Ann is serving Rae. Her customer Pat has come back, and the desk has
// passed for her. Sam is new, and came after Pat.
fn with_a_rush(scene: fn(Team, Rush)) {
  with_pair(team => {
    first = team.new_visitor()
    first.served_by(team.ann)
    (quinn, rae) = (team.new_visitor(), team.new_visitor())
    expect quinn.claim_as(team.bo).status() == 200
    expect rae.claim_as(team.ann).status() == 200
    pat = team.comes_back(first)
    expect team.rita.post(pat.path("pass"), naming("ann")).status() == 200
    sam = team.new_visitor()
    expect team.greeter(pat) == "nobody" and team.greeter(sam) == "nobody"
    scene(team, Rush { pat, quinn, rae, sam })
  })
}

test "someone who finishes is offered their waiting customer, and not a stranger" with scenarios {
  with_a_rush((team, Rush { pat, rae, sam, .. }) => {
    expect rae.end_as(team.ann, "helped").status() == 200
    expect team.offer(pat) == "ann by relationship" and team.greeter(sam) == "nobody"
    expect column(team.rita.get("/history?visit={pat.id}"), "events", "kind") == "passed arrived"

    pat.served_by(team.ann)
    expect team.line() == "bo ann"
    expect team.owner.post("/sales", pat.sale("D-1")).json_at("shares")
      == `[{"salesperson":"ann","percent":100}]`
  })
}

test "a customer's offer moves back to their salesperson, who can pass again" with scenarios {
  with_a_rush((team, Rush { pat, quinn, rae, sam }) => {
    expect quinn.end_as(team.bo, "helped").status() == 200
    expect team.offer(pat) == "bo by rotation"
    kill()
    start([])

    expect rae.end_as(team.ann, "helped").status() == 200
    expect team.offer(pat) == "ann by relationship" and team.greeter(sam) == "bo"
    expect pat.pass_as(team.ann).status() == 200
    expect team.greeter(pat) == "bo" and team.greeter(sam) == "ann"
  })
}

test "directions and a handover also free someone for their waiting customer" with scenarios {
  with_a_rush((team, Rush { pat, quinn, rae, .. }) => {
    if each(true, false) {
      expect rae.end_as(team.ann, "directions").status() == 200
    } else {
      expect quinn.end_as(team.bo, "helped").status() == 200
      expect rae.hand_over_as(team.rita, "bo").status() == 200
    }

    expect team.offer(pat) == "ann by relationship"
  })
}

test "finishing leaves a colleague's pass, and a pass on someone else's customer" with scenarios {
  with_a_rush((team, Rush { pat, quinn, rae, sam }) => {
    expect team.cy.put("/staff/cy/shift", "").status() == 204
    expect quinn.end_as(team.bo, "helped").status() == 200
    expect pat.pass_as(team.bo).status() == 200
    expect sam.claim_as(team.bo).status() == 200
    expect sam.end_as(team.bo, "directions").status() == 200
    expect rae.end_as(team.ann, "helped").status() == 200
    expect pat.pass_as(team.ann).json_at("offer.skipped")
      == `[{"salesperson":"bo","reason":"passed"},{"salesperson":"ann","reason":"passed"}]`
  })
}

test "someone who is free takes back the pass on their waiting customer" with scenarios {
  with_pair(team => {
    first = team.new_visitor()
    first.served_by(team.ann)
    expect team.new_visitor().claim_as(team.bo).status() == 200
    pat = team.comes_back(first)
    expect team.rita.post(pat.path("pass"), naming("ann")).status() == 200
    quinn = team.new_visitor()
    expect team.greeter(pat) == "nobody" and team.greeter(quinn) == "ann"
    expect pat.pass_as(team.ann).text_at("error") == "not_their_turn"

    client = if each(true, false) { team.ann } else { team.rita }
    expect client.post(pat.path("claim"), naming("ann")).status() == 200
    expect team.line() == "ann bo" and team.greeter(quinn) == "nobody"
    expect team.latest(pat) == held_the_relationship("ann")
    expect pat.end_as(team.ann, "helped").status() == 200
    expect team.owner.post("/sales", pat.sale("D-1")).json_at("shares")
      == `[{"salesperson":"ann","percent":100}]`
  })
}

fn held_the_relationship(name: Str) -> Text {
  "{name} held the relationship, claimed the visitor and kept their place, since the visitor had come before."
}

test "a pass can't be taken back while an older claimant is offered the customer" with scenarios {
  with_anns_customer((team, first) => {
    expect team.ann.delete("/staff/ann/shift").status() == 204
    team.comes_back(first).served_by(team.bo)
    expect claimants(team, first) == "ann bo"
    pat = team.comes_back(first)
    expect pat.pass_as(team.bo).text_at("offer.salesperson") == "cy"
    expect team.ann.put("/staff/ann/shift", "").status() == 204
    expect team.greeter(pat) == "ann"
    expect pat.claim_as(team.bo).text_at("error") == "not_their_turn"

    expect pat.pass_as(team.ann).text_at("offer.salesperson") == "cy"
    line = team.line()
    expect pat.claim_as(team.bo).status() == 200
    expect team.line() == line
  })
}

test "a pass is taken back from a younger claimant, or in a new round, but not off duty"
    with scenarios {
  with_anns_customer((team, first) => {
    covered = team.comes_back(first)
    expect covered.pass_as(team.ann).status() == 200
    covered.served_by(team.bo)
    pat = team.comes_back(first)
    expect pat.pass_as(team.ann).status() == 200
    expect team.offer(pat) == "bo by relationship"
    expect team.ann.delete("/staff/ann/shift").status() == 204
    expect pat.claim_as(team.ann).text_at("error") == "not_their_turn"
    expect team.ann.put("/staff/ann/shift", "").status() == 204
    if each(false, true) {
      for name in ["bo", "cy"] {
        expect team.rita.delete("/staff/{name}/shift").status() == 204
      }

      expect team.offer(pat) == "ann by rotation"
    }

    expect pat.claim_as(team.ann).status() == 200
    expect team.latest(pat) == held_the_relationship("ann")
  })
}

test "a pass can't be taken back from an older claimant whom a new round has asked again"
    with scenarios {
  with_anns_customer((team, first) => {
    covered = team.comes_back(first)
    expect covered.pass_as(team.ann).status() == 200
    covered.served_by(team.bo)
    for name in ["bo", "cy"] {
      expect team.rita.delete("/staff/{name}/shift").status() == 204
    }

    expect team.bo.put("/staff/bo/shift", "").status() == 204
    pat = team.comes_back(first)
    for client in [team.ann, team.bo] { expect pat.pass_as(client).status() == 200 }
    expect team.offer(pat) == "ann by rotation"
    expect pat.claim_as(team.bo).text_at("error") == "not_their_turn"

    expect pat.pass_as(team.ann).status() == 200
    expect pat.claim_as(team.bo).status() == 200
  })
}

test "someone who is serving can't take back a pass" with scenarios {
  with_a_rush((team, Rush { pat, .. }) => {
    expect pat.claim_as(team.ann).text_at("error") == "not_their_turn"
  })
}

test "covering for someone costs no turn, and doesn't take their customer" with scenarios {
  with_anns_customer((team, first) => {
    expect team.ann.delete("/staff/ann/shift").status() == 204
    team.comes_back(first).served_by(team.bo)
    expect team.line() == "bo cy"
    expect claimants(team, first) == "ann bo"
  })
}

test "a claim lapses without contact, and a call can't bring it back" with scenarios {
  with_anns_customer((team, first) => {
    path = "/customers/{first.customer}/contacts"
    expect team.bo.post(path, naming("bo")).text_at("error") == "no_claim"
    expect team.bo.post(path, naming("ann")).status() == 403
    wait(day * 2)
    expect team.ann.post(path, naming("ann")).status() == 200
    wait(day * 3 - hour)
    expect claimants(team, first) == "ann"
    wait(hour)
    expect team.ann.post(path, naming("ann")).text_at("error") == "no_claim"

    expect team.ann.put("/settings", `{"claim_days":90}`).status() == 403
    expect team.owner.put("/settings", `{"claim_days":0}`).status() == 400
    expect team.owner.put("/settings", `{"claim_days":90}`).status() == 200
    expect team.ann.get("/settings").int_at("claim_days") == 90
    team.comes_back(first).served_by(team.bo)
    expect claimants(team, first) == "bo"
    expect team.line() == "bo cy ann"
  })
}

test "a follow-up doesn't shorten a claim after the set days are lowered" with scenarios {
  with_pair(team => {
    pat = team.new_visitor()
    expect pat.claim_as(team.ann).status() == 200
    expect pat.hand_over_as(team.ann, "bo").status() == 200
    expect pat.end_as(team.bo, "helped").status() == 200
    path = "/customers/{pat.customer}"
    at_first = team.rita.get(path)
    day_30 = at_first.text_at("claims.1.lapses_at")
    expect day_30.starts_with("2027-03-31T")

    wait(day)
    expect team.owner.put("/settings", `{"claim_days":3}`).status() == 200
    expect team.ann.post("{path}/contacts", naming("ann")).body == at_first.body
    expect team.rita.get("/history").text_at("events.0.explanation")
      == "ann was in contact with the customer, and has a claim until {day_30}."

    wait(day * 28)
    renewed = team.ann.post("{path}/contacts", naming("ann"))
    expect renewed.text_at("claims.0.lapses_at") == day_30
    expect renewed.text_at("claims.1.lapses_at").starts_with("2027-04-02T")

    wait(day * 2)
    expect signed_in("owner").post("/sales", pat.sale("D-1")).json_at("shares")
      == `[{"salesperson":"ann","percent":100}]`
  })
}

test "a claim doesn't lapse during a visit that began in time" with scenarios {
  with_anns_customer((team, first) => {
    wait(day * 3 - hour)
    visit = team.comes_back(first)
    expect visit.claim_as(team.ann).status() == 200
    wait(hour * 2)
    expect visit.hand_over_as(team.ann, "cy").status() == 200
    expect visit.end_as(team.cy, "helped").status() == 200
    expect claimants(team, first) == "ann cy"
  })
}

test "whoever sees a first visit through holds the relationship, and directions earn no claim"
    with scenarios {
  with_team(team => {
    (buyer, lost) = (team.new_visitor(), team.new_visitor())
    expect buyer.claim_as(team.ann).status() == 200
    expect buyer.hand_over_as(team.ann, "cy").status() == 200
    expect buyer.end_as(team.cy, "helped").status() == 200
    expect claimants(team, buyer) == "cy ann"

    expect lost.claim_as(team.bo).status() == 200
    expect lost.end_as(team.bo, "directions").status() == 200
    expect claimants(team, lost) == ""
  })
}

test "a dismissed salesperson's claim can't be kept alive by follow-ups" with scenarios {
  with_anns_customer((team, first) => {
    expect team.owner.delete("/staff/ann").status() == 204
    wait(day * 2)
    expect team.rita.post("/customers/{first.customer}/contacts", naming("ann")).status() == 404
    expect claimants(team, first) == "ann"

    wait(day)
    team.comes_back(first).served_by(team.bo)
    expect column(team.owner.post("/sales", first.sale("D-1")), "shares", "salesperson") == "bo"
  })
}

test "someone who is dismissed after a handover still gets their claim from that visit"
    with scenarios {
  with_team(team => {
    visit = team.new_visitor()
    expect visit.claim_as(team.ann).status() == 200
    expect visit.hand_over_as(team.ann, "cy").status() == 200
    expect team.owner.delete("/staff/ann").status() == 204
    expect visit.end_as(team.cy, "helped").status() == 200
    expect claimants(team, visit) == "cy ann"
  })
}

test "a claim can lapse while its customer waits, and the next in line then gets the credit"
    with scenarios {
  with_team(team => {
    expect team.owner.put("/settings", `{"claim_days":1}`).status() == 200
    first = team.new_visitor()
    first.served_by(team.ann)
    wait(hour * 23)
    pat = team.comes_back(first)
    expect team.offer(pat) == "ann by relationship"

    wait(hour * 2)
    expect team.offer(pat) == "bo by rotation"
    refused = pat.claim_as(team.ann)
    expect refused.status() == 409 and refused.text_at("error") == "not_their_turn"
    pat.served_by(team.bo)
    expect team.line() == "bo cy ann"
    expect team.owner.post("/sales", pat.sale("D-1")).json_at("shares")
      == `[{"salesperson":"bo","percent":100}]`
  })
}
