import server/scenarios { day, hour, wait }
import ./dealership { column, naming, shares, signed_in, with_anns_customer, with_pair, with_team }

test "a claim lapses without contact, and a call can't bring it back" with scenarios {
  with_anns_customer((team, first) => {
    path = "/customers/{first.customer}/contacts"
    expect team.bo.post(path, naming("bo")).text_at("error") == "no_claim"
    expect team.bo.post(path, naming("ann")).status() == 403
    wait(day * 2)
    expect team.ann.post(path, naming("ann")).status() == 200
    wait(day * 3 - hour)
    expect team.claimants(first) == "ann"
    wait(hour)
    expect team.ann.post(path, naming("ann")).text_at("error") == "no_claim"

    expect team.ann.put("/settings", `{"claim_days":90}`).status() == 403
    expect team.owner.put("/settings", `{"claim_days":0}`).status() == 400
    expect team.owner.put("/settings", `{"claim_days":90}`).status() == 200
    expect team.ann.get("/settings").int_at("claim_days") == 90
    team.comes_back(first).served_by(team.bo)
    expect team.claimants(first) == "bo"
    expect team.line() == "bo cy ann"
  })
}

test "a follow-up doesn't shorten a claim after the set days are lowered" with scenarios {
  with_pair(team => {
    pat = team.new_visitor()
    pat.served_by_both(team.ann, team.bo)
    path = "/customers/{pat.customer}"
    at_first = team.rita.get(path)
    day_30 = at_first.text_at("claims.1.lapses_at")
    expect day_30.starts_with("2027-03-31T")

    wait(day)
    expect team.owner.put("/settings", `{"claim_days":3}`).status() == 200
    expect team.ann.post("{path}/contacts", naming("ann")).body == at_first.body
    expect team.rita.get("/history").text_at("events.0.explanation")
      == "ann was in contact with the customer, and has a claim until {day_30}."

    wait(day * 28)
    renewed = team.ann.post("{path}/contacts", naming("ann"))
    expect renewed.text_at("claims.0.lapses_at") == day_30
    expect renewed.text_at("claims.1.lapses_at").starts_with("2027-04-02T")

    wait(day * 2)
    expect shares(signed_in("owner").post("/sales", pat.sale("D-1"))) == "ann: 100"
  })
}

test "a claim doesn't lapse during a visit that began in time" with scenarios {
  with_anns_customer((team, first) => {
    wait(day * 3 - hour)
    visit = team.comes_back(first)
    expect visit.claim_as(team.ann).status() == 200
    wait(hour * 2)
    expect visit.hand_over_as(team.ann, "cy").status() == 200
    expect visit.end_as(team.cy, "helped").status() == 200
    expect team.claimants(first) == "ann cy"
  })
}

test "whoever sees a first visit through holds the relationship, and directions earn no claim"
    with scenarios {
  with_team(team => {
    (buyer, lost) = (team.new_visitor(), team.new_visitor())
    buyer.served_by_both(team.ann, team.cy)
    expect team.claimants(buyer) == "cy ann"

    expect lost.claim_as(team.bo).status() == 200
    expect lost.end_as(team.bo, "directions").status() == 200
    expect team.claimants(lost) == ""
  })
}

test "a dismissed salesperson's claim can't be kept alive by follow-ups" with scenarios {
  with_anns_customer((team, first) => {
    expect team.owner.delete("/staff/ann").status() == 204
    wait(day * 2)
    expect team.rita.post("/customers/{first.customer}/contacts", naming("ann")).status() == 404
    expect team.claimants(first) == "ann"

    wait(day)
    team.comes_back(first).served_by(team.bo)
    expect shares(team.owner.post("/sales", first.sale("D-1"))) == "bo: 100"
  })
}

test "someone who is dismissed after a handover still gets their claim from that visit"
    with scenarios {
  with_team(team => {
    visit = team.new_visitor()
    expect visit.claim_as(team.ann).status() == 200
    expect visit.hand_over_as(team.ann, "cy").status() == 200
    expect team.owner.delete("/staff/ann").status() == 204
    expect visit.end_as(team.cy, "helped").status() == 200
    expect team.claimants(visit) == "cy ann"
  })
}
