// Who is offered a customer who comes back. passes.tests has what follows a pass on one.
import server/scenarios { hour, wait }
import ./dealership { held_the_relationship, naming, shares, with_anns_customer, with_team }

test "a customer comes back to their salesperson, who keeps their place" with scenarios {
  with_anns_customer((team, first) => {
    visit = team.comes_back(first)
    expect visit.claim_as(team.bo).text_at("error") == "not_their_turn"
    expect visit.claim_as(team.ann).status() == 200
    expect team.line() == "bo cy ann"
    expect team.latest(visit) == held_the_relationship("ann")
  })
}

test "a customer waits for their busy salesperson, unless the desk passes for them" with scenarios {
  with_anns_customer((team, first) => {
    for client in [team.bo, team.cy] { team.new_visitor().served_by(client) }
    expect team.new_visitor().claim_as(team.ann).status() == 200
    visit = team.comes_back(first)
    expect team.greeter(visit) == "ann"
    expect visit.claim_as(team.ann).text_at("error") == "serving"
    expect team.rita.post(visit.path("pass"), naming("ann")).text_at("offer.salesperson") == "bo"
  })
}

test "covering for someone costs no turn, and doesn't take their customer" with scenarios {
  with_anns_customer((team, first) => {
    expect team.ann.delete("/staff/ann/shift").status() == 204
    team.comes_back(first).served_by(team.bo)
    expect team.line() == "bo cy"
    expect team.claimants(first) == "ann bo"
  })
}

test "a claim can lapse while its customer waits, and the next in line then gets the credit"
    with scenarios {
  with_team(team => {
    expect team.owner.put("/settings", `{"claim_days":1}`).status() == 200
    first = team.new_visitor()
    first.served_by(team.ann)
    wait(hour * 23)
    pat = team.comes_back(first)
    expect team.offer(pat) == "ann by relationship"

    wait(hour * 2)
    expect team.offer(pat) == "bo by rotation"
    refused = pat.claim_as(team.ann)
    expect refused.status() == 409 and refused.text_at("error") == "not_their_turn"
    pat.served_by(team.bo)
    expect team.line() == "bo cy ann"
    expect shares(team.owner.post("/sales", pat.sale("D-1"))) == "bo: 100"
  })
}
