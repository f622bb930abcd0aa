import server/scenarios
import ./dealership { Logged, column, naming, shares, with_pair, with_team }

test "each visitor is offered to the next in line, which moves nobody" with scenarios {
  with_team(team => {
    visits = [
      team.new_visitor(language: "es"),
      team.new_visitor(),
      team.new_visitor(),
      team.new_visitor(),
    ]
    expect visits.map(visit => team.greeter(visit)) == ["bo", "ann", "cy", "nobody"]
    expect team.line() == "ann bo cy"

    listed = team.cy.get("/visits")
    expect column(listed, "visits", "id") == visits.map(visit => visit.id).join(" ")
    expect listed.json_at("visits.0.offer.skipped") == `[{"salesperson":"ann","reason":"language"}]`
    expect column(team.cy.get("/history?visit={visits[0].id}"), "events", "explanation")
      == "A new visitor arrived, speaking es."
  })
}

test "an offer moves on when its salesperson's shift ends" with scenarios {
  with_team(team => {
    visit = team.new_visitor()
    expect team.rita.delete("/staff/ann/shift").status() == 204
    expect team.greeter(visit) == "bo"
  })
}

test "only the desk logs a visitor, with a name and a language" with scenarios {
  with_team(team => {
    expect team.ann.post("/visits", `{"name":"Pat","language":"en"}`).status() == 403
    expect team.rita.post("/visits", `{"name":" ","language":"en"}`).status() == 400
    expect team.rita.post("/visits", `{"name":"Pat","language":"English"}`).status() == 400
    expect team.rita.get("/visits").int_at("visits.size") == 0
    expect team.rita.get("/visits/none").status() == 404
  })
}

test "claiming a new visitor spends the turn of the one who is offered them" with scenarios {
  with_team(team => {
    visit = team.new_visitor()
    expect visit.claim_as(team.bo).text_at("error") == "not_their_turn"
    expect team.bo.post(visit.path("claim"), naming("ann")).status() == 403
    expect visit.claim_as(team.ann).text_at("salesperson") == "ann"
    expect visit.claim_as(team.ann).text_at("error") == "not_waiting"
    expect team.line() == "bo cy ann"
  })
}

test "someone who is skipped for language stays first" with scenarios {
  with_team(team => {
    visit = team.new_visitor(language: "es")
    expect visit.claim_as(team.bo).status() == 200
    expect team.line() == "ann cy bo"
    expect team.latest(visit)
      == "bo was next in line, claimed the visitor and went to the back. ann was skipped for language, and kept their place."
    expect team.ann.get("/history?salesperson=ann").text_at("events.0.visit") == visit.id
  })
}

test "a mistyped language is accepted, and is one that nobody speaks" with scenarios {
  with_team(team => {
    visit = team.new_visitor(language: "sp")
    expect team.offer(visit) == "ann by rotation"
    expect visit.claim_as(team.ann).status() == 200
    expect team.line() == "bo cy ann"
  })
}

test "a returning visitor costs no turn, even one who isn't on file" with scenarios {
  with_team(team => {
    visit = Logged.of(team.try_logging("Lee", is_returning: true))
    expect visit.claim_as(team.ann).status() == 200
    expect team.greeter(team.new_visitor()) == "bo"
    expect team.line() == "ann bo cy"
  })
}

test "a visit is ended once, by its salesperson or the desk" with scenarios {
  with_team(team => {
    (served, ignored) = (team.new_visitor(), team.new_visitor())
    expect ignored.end_as(team.bo, "left").status() == 403
    expect ignored.end_as(team.rita, "helped").text_at("error") == "not_served"
    expect ignored.end_as(team.rita, "left").text_at("status") == "ended"

    expect served.claim_as(team.ann).status() == 200
    expect team.ann.delete("/staff/ann/shift").text_at("error") == "serving"
    expect team.owner.delete("/staff/ann").text_at("error") == "serving"
    expect served.end_as(team.bo, "helped").status() == 403
    expect served.end_as(team.ann, "left").text_at("error") == "served"
    expect served.end_as(team.ann, "helped").text_at("outcome") == "helped"
    expect served.end_as(team.rita, "helped").text_at("error") == "ended"
    expect team.rita.get("/visits").int_at("visits.size") == 0
  })
}

test "passing costs a turn, and the desk can pass for someone who doesn't come" with scenarios {
  with_team(team => {
    visit = team.new_visitor()
    expect team.bo.post(visit.path("pass"), naming("ann")).status() == 403
    expect visit.pass_as(team.ann).text_at("offer.salesperson") == "bo"
    expect team.rita.post(visit.path("pass"), naming("ann")).text_at("error") == "not_their_turn"
    expect team.rita.post(visit.path("pass"), naming("bo")).text_at("offer.salesperson") == "cy"
    expect team.line() == "cy ann bo"
  })
}

test "passing a visitor whose language you don't speak is free" with scenarios {
  with_team(team => {
    visit = team.new_visitor(language: "ko")
    expect visit.pass_as(team.ann).text_at("offer.salesperson") == "bo"
    expect team.line() == "ann bo cy"
    expect visit.claim_as(team.bo).status() == 200
    expect team.line() == "ann cy bo"
  })
}

test "a visitor whom everyone passes goes round again, and costs each just one turn"
    with scenarios {
  with_team(team => {
    visit = team.new_visitor()
    for client in [team.ann, team.bo, team.cy, team.ann] {
      expect visit.pass_as(client).status() == 200
    }

    expect visit.claim_as(team.bo).status() == 200
    expect team.line() == "ann bo cy"
    expect team.latest(visit).contains("having already spent a turn")
  })
}

test "a visitor is handed to a free colleague, which moves nobody" with scenarios {
  with_team(team => {
    (visit, other) = (team.new_visitor(), team.new_visitor())
    expect visit.hand_over_as(team.rita, "cy").text_at("error") == "not_served"
    expect visit.claim_as(team.ann).status() == 200
    expect other.claim_as(team.bo).status() == 200
    expect visit.hand_over_as(team.cy, "cy").status() == 403
    expect visit.hand_over_as(team.ann, "ann").text_at("error") == "unavailable"
    expect visit.hand_over_as(team.ann, "bo").text_at("error") == "unavailable"
    expect visit.hand_over_as(team.ann, "cy").text_at("salesperson") == "cy"
    expect team.line() == "cy ann bo"
    expect team.greeter(team.new_visitor()) == "ann"

    expect team.ann.delete("/staff/ann/shift").status() == 204
    expect visit.hand_over_as(team.cy, "ann").text_at("error") == "unavailable"
  })
}

test "only the desk hands a visitor to someone who is up for another" with scenarios {
  with_pair(team => {
    pat = team.new_visitor()
    expect pat.claim_as(team.ann).status() == 200
    quinn = team.new_visitor()
    refused = pat.hand_over_as(team.ann, "bo")
    expect refused.status() == 409 and refused.text_at("error") == "has_offer"
    expect team.greeter(quinn) == "bo"
    expect pat.hand_over_as(team.rita, "bo").status() == 200
    expect team.greeter(quinn) == "ann"
  })
}

test "an offer by relationship stops a handover too, and a busy receiver is still unavailable"
    with scenarios {
  with_pair(team => {
    pat = team.new_visitor()
    pat.served_by(team.ann)
    (quinn, rae) = (team.new_visitor(), team.new_visitor())
    expect quinn.claim_as(team.bo).status() == 200
    expect rae.claim_as(team.ann).status() == 200
    expect team.offer(team.comes_back(pat)) == "ann by relationship"
    expect quinn.hand_over_as(team.bo, "ann").text_at("error") == "unavailable"
    expect rae.end_as(team.ann, "helped").status() == 200
    expect quinn.hand_over_as(team.bo, "ann").text_at("error") == "has_offer"
  })
}

test "after a handover, only the desk can say that a visitor wanted directions" with scenarios {
  with_pair(team => {
    pat = team.new_visitor()
    expect pat.claim_as(team.ann).status() == 200
    expect pat.hand_over_as(team.ann, "bo").status() == 200
    refused = pat.end_as(team.bo, "directions")
    expect refused.status() == 403 and refused.text_at("error") == "not_allowed"
    expect team.rita.get("/visits/{pat.id}").text_at("salesperson") == "bo"

    if each(true, false) {
      expect pat.end_as(team.bo, "helped").status() == 200
      expect shares(team.owner.post("/sales", pat.sale("D-1"))) == "bo ann: 50 50"
    } else {
      expect pat.end_as(team.rita, "directions").status() == 200
      expect team.line() == "ann bo"
    }
  })
}

test "a visit that's handed back has still been handed over" with scenarios {
  with_pair(team => {
    pat = team.new_visitor()
    expect pat.claim_as(team.ann).status() == 200
    expect pat.hand_over_as(team.ann, "bo").status() == 200
    expect pat.hand_over_as(team.bo, "ann").status() == 200
    expect pat.end_as(team.ann, "directions").status() == 403
  })
}
