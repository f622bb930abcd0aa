import server/scenarios
import ./dealership { column, with_team }

test "each visitor is offered to the next in line, which moves nobody" with scenarios {
  with_team(team => {
    visits = [team.new_visitor("es"), team.new_visitor(), team.new_visitor(), team.new_visitor()]
    expect visits.map(visit => team.greeter(visit)) == ["bo", "ann", "cy", "nobody"]
    expect team.line() == "ann bo cy"

    listed = team.cy.get("/visits")
    expect column(listed, "visits", "id") == visits.map(visit => visit.id).join(" ")
    expect listed.json_at("visits.0.offer.skipped") == `[{"salesperson":"ann","reason":"language"}]`
    expect column(team.cy.get("/history?visit={visits[0].id}"), "events", "explanation")
      == "A new visitor arrived, speaking es."
  })
}

test "an offer moves on when its salesperson's shift ends" with scenarios {
  with_team(team => {
    visit = team.new_visitor()
    expect team.rita.delete("/staff/ann/shift").status() == 204
    expect team.greeter(visit) == "bo"
  })
}

test "only the desk logs a visitor, with a name and a language" with scenarios {
  with_team(team => {
    expect team.ann.post("/visits", `{"name":"Pat","language":"en"}`).status() == 403
    expect team.rita.post("/visits", `{"name":" ","language":"en"}`).status() == 400
    expect team.rita.post("/visits", `{"name":"Pat","language":"English"}`).status() == 400
    expect team.rita.get("/visits").int_at("visits.size") == 0
    expect team.rita.get("/visits/none").status() == 404
  })
}
