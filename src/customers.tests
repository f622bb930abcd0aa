import json
import server/scenarios
import ./dealership { column, with_team }

test "customers are found by how their name begins" with scenarios {
  with_team(team => {
    zoe = team.log(`{"name":"Zoë Park","phone":"555-0100","language":"en"}`)
    _ = team.new_visitor()
    found = team.ann.get("/customers?name=ZO")
    expect column(found, "customers", "id") == zoe.customer
    expect column(team.ann.get("/customers"), "customers", "name") == "Pat Doe Zoë Park"
    expect team.ann.get("/customers/{zoe.customer}").text_at("phone") == "555-0100"
  })
}

test "a customer who is on file is returning, and has one visit at a time" with scenarios {
  with_team(team => {
    first = team.new_visitor()
    again = json.object().put("customer", first.customer).put("language", "en")
    expect team.rita.post("/visits", again.finish()).text_at("error") == "already_here"
    expect first.end_as(team.rita, "left").status() == 200
    expect team.rita.post("/visits", again.put("is_returning", false).finish()).status() == 400
    expect team.rita.post("/visits", again.put("name", "Sam").finish()).status() == 400
    expect team.rita.post("/visits", again.finish()).json_at("is_returning") == "true"
    expect column(team.ann.get("/history?customer={first.customer}"), "events", "kind")
      == "arrived ended arrived"
  })
}

test "a returning visitor whose name is on file has to be looked up" with scenarios {
  with_team(team => {
    _ = team.new_visitor()
    namesake = `{"name":"pat doe ","language":"en","is_returning":true}`
    expect team.rita.post("/visits", namesake).text_at("error") == "on_file"
    expect team.rita.post("/visits", `{"customer":"none","language":"en"}`).status() == 404
    expect team.rita.post("/visits", `{"language":"en"}`).status() == 400
  })
}
