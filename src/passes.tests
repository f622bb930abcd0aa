// A pass on one's own customer is forgotten when one stops serving, and can be taken back.
import server/scenarios { kill, start }
import ./dealership {
  Logged, Team, column, held_the_relationship, naming, shares, with_anns_customer, with_pair,
}

data Rush { pat: Logged, quinn: Logged, rae: Logged, sam: Logged }

// Bo is serving Quinn, and Ann is serving Rae. Her customer Pat has come back, and the desk has
// passed for her. Sam is new, and came after Pat.
fn with_a_rush(scene: fn(Team, Rush)) {
  with_pair(team => {
    first = team.new_visitor()
    first.served_by(team.ann)
    (quinn, rae) = (team.new_visitor(), team.new_visitor())
    expect quinn.claim_as(team.bo).status() == 200
    expect rae.claim_as(team.ann).status() == 200
    pat = team.comes_back(first)
    expect team.rita.post(pat.path("pass"), naming("ann")).status() == 200
    sam = team.new_visitor()
    expect team.greeter(pat) == "nobody" and team.greeter(sam) == "nobody"
    scene(team, Rush { pat, quinn, rae, sam })
  })
}

test "someone who finishes is offered their waiting customer, and not a stranger" with scenarios {
  with_a_rush((team, Rush { pat, rae, sam, .. }) => {
    expect rae.end_as(team.ann, "helped").status() == 200
    expect team.offer(pat) == "ann by relationship" and team.greeter(sam) == "nobody"
    expect column(team.rita.get("/history?visit={pat.id}"), "events", "kind") == "passed arrived"

    pat.served_by(team.ann)
    expect team.line() == "bo ann"
    expect shares(team.owner.post("/sales", pat.sale("D-1"))) == "ann: 100"
  })
}

test "a customer's offer moves back to their salesperson, who can pass again" with scenarios {
  with_a_rush((team, Rush { pat, quinn, rae, sam }) => {
    expect quinn.end_as(team.bo, "helped").status() == 200
    expect team.offer(pat) == "bo by rotation"
    kill()
    start([])

    expect rae.end_as(team.ann, "helped").status() == 200
    expect team.offer(pat) == "ann by relationship" and team.greeter(sam) == "bo"
    expect pat.pass_as(team.ann).status() == 200
    expect team.greeter(pat) == "bo" and team.greeter(sam) == "ann"
  })
}

test "directions and a handover also free someone for their waiting customer" with scenarios {
  with_a_rush((team, Rush { pat, quinn, rae, .. }) => {
    if each(true, false) {
      expect rae.end_as(team.ann, "directions").status() == 200
    } else {
      expect quinn.end_as(team.bo, "helped").status() == 200
      expect rae.hand_over_as(team.rita, "bo").status() == 200
    }

    expect team.offer(pat) == "ann by relationship"
  })
}

test "finishing leaves a colleague's pass, and a pass on someone else's customer" with scenarios {
  with_a_rush((team, Rush { pat, quinn, rae, sam }) => {
    expect team.cy.put("/staff/cy/shift", "").status() == 204
    expect quinn.end_as(team.bo, "helped").status() == 200
    expect pat.pass_as(team.bo).status() == 200
    expect sam.claim_as(team.bo).status() == 200
    expect sam.end_as(team.bo, "directions").status() == 200
    expect rae.end_as(team.ann, "helped").status() == 200
    expect pat.pass_as(team.ann).json_at("offer.skipped")
      == `[{"salesperson":"bo","reason":"passed"},{"salesperson":"ann","reason":"passed"}]`
  })
}

test "someone who is free takes back the pass on their waiting customer" with scenarios {
  with_pair(team => {
    first = team.new_visitor()
    first.served_by(team.ann)
    expect team.new_visitor().claim_as(team.bo).status() == 200
    pat = team.comes_back(first)
    expect team.rita.post(pat.path("pass"), naming("ann")).status() == 200
    quinn = team.new_visitor()
    expect team.greeter(pat) == "nobody" and team.greeter(quinn) == "ann"
    expect pat.pass_as(team.ann).text_at("error") == "not_their_turn"

    client = if each(true, false) { team.ann } else { team.rita }
    expect client.post(pat.path("claim"), naming("ann")).status() == 200
    expect team.line() == "ann bo" and team.greeter(quinn) == "nobody"
    expect team.latest(pat) == held_the_relationship("ann")
    expect pat.end_as(team.ann, "helped").status() == 200
    expect shares(team.owner.post("/sales", pat.sale("D-1"))) == "ann: 100"
  })
}

test "a pass can't be taken back while an older claimant is offered the customer" with scenarios {
  with_anns_customer((team, first) => {
    expect team.ann.delete("/staff/ann/shift").status() == 204
    team.comes_back(first).served_by(team.bo)
    expect team.claimants(first) == "ann bo"
    pat = team.comes_back(first)
    expect pat.pass_as(team.bo).text_at("offer.salesperson") == "cy"
    expect team.ann.put("/staff/ann/shift", "").status() == 204
    expect team.greeter(pat) == "ann"
    expect pat.claim_as(team.bo).text_at("error") == "not_their_turn"

    expect pat.pass_as(team.ann).text_at("offer.salesperson") == "cy"
    line = team.line()
    expect pat.claim_as(team.bo).status() == 200
    expect team.line() == line
  })
}

test "a pass is taken back from a younger claimant, or in a new round, but not off duty"
    with scenarios {
  with_anns_customer((team, first) => {
    covered = team.comes_back(first)
    expect covered.pass_as(team.ann).status() == 200
    covered.served_by(team.bo)
    pat = team.comes_back(first)
    expect pat.pass_as(team.ann).status() == 200
    expect team.offer(pat) == "bo by relationship"
    expect team.ann.delete("/staff/ann/shift").status() == 204
    expect pat.claim_as(team.ann).text_at("error") == "not_their_turn"
    expect team.ann.put("/staff/ann/shift", "").status() == 204
    if each(false, true) {
      for name in ["bo", "cy"] {
        expect team.rita.delete("/staff/{name}/shift").status() == 204
      }

      expect team.offer(pat) == "ann by rotation"
    }

    expect pat.claim_as(team.ann).status() == 200
    expect team.latest(pat) == held_the_relationship("ann")
  })
}

test "a pass can't be taken back from an older claimant whom a new round has asked again"
    with scenarios {
  with_anns_customer((team, first) => {
    covered = team.comes_back(first)
    expect covered.pass_as(team.ann).status() == 200
    covered.served_by(team.bo)
    for name in ["bo", "cy"] {
      expect team.rita.delete("/staff/{name}/shift").status() == 204
    }

    expect team.bo.put("/staff/bo/shift", "").status() == 204
    pat = team.comes_back(first)
    for client in [team.ann, team.bo] { expect pat.pass_as(client).status() == 200 }
    expect team.offer(pat) == "ann by rotation"
    expect pat.claim_as(team.bo).text_at("error") == "not_their_turn"

    expect pat.pass_as(team.ann).status() == 200
    expect pat.claim_as(team.bo).status() == 200
  })
}

test "someone who is serving can't take back a pass" with scenarios {
  with_a_rush((team, Rush { pat, .. }) => {
    expect pat.claim_as(team.ann).text_at("error") == "not_their_turn"
  })
}
