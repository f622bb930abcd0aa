import json
import server/scenarios { day, wait }
import ./dealership { column, details, with_team }

test "a customer who is on file is returning, and has one visit at a time" with scenarios {
  with_team(team => {
    first = team.new_visitor()
    again = json.object().put("customer", first.customer).put("language", "en")
    expect team.rita.post("/visits", again.finish()).text_at("error") == "already_here"
    expect first.end_as(team.rita, "left").status() == 200
    expect team.rita.post("/visits", again.put("is_returning", false).finish()).status() == 400
    expect team.rita.post("/visits", again.put("name", "Sam").finish()).status() == 400
    expect team.rita.post("/visits", again.finish()).json_at("is_returning") == "true"
    expect column(team.ann.get("/history?customer={first.customer}"), "events", "kind")
      == "arrived ended arrived"
  })
}

test "the desk corrects a customer, which is recorded once and isn't a contact" with scenarios {
  with_team(team => {
    maria = team.new_visitor("Maria Lopez", "(555) 010-0100")
    maria.served_by(team.ann)
    _ = team.new_visitor("Jo Lopez", "(555) 010-0100")
    path = "/customers/{maria.customer}"
    (at_first, sale) = (team.rita.get(path), team.owner.post("/sales", maria.sale("D-1")))

    wait(day)
    correction = details("Maria Diaz", "(555) 010-0100").finish()
    expect team.ann.put(path, correction).status() == 403
    for _ in 0..2 {
      reply = team.rita.put(path, correction)
      expect reply.status() == 200 and reply.text_at("name") == "Maria Diaz"
      expect reply.json_at("claims") == at_first.json_at("claims")
    }

    expect team.found("name=diaz") == "Maria Diaz" and team.found("name=lopez") == "Jo Lopez"
    expect column(team.ann.get("/history?customer={maria.customer}"), "events", "kind")
      == "customer_changed sold contact ended claimed arrived"
    expect team.ann.get("/sales/{sale.text_at("id")}").body == sale.body
  })
}

test "a correction replaces both details, even with someone else's" with scenarios {
  with_team(team => {
    _ = team.new_visitor("Maria Lopez", "555-0100")
    path = "/customers/{team.new_visitor("Mary").customer}"
    expect team.rita.put(path, details("Maria Lopez", "555-0100").finish()).status() == 200
    expect team.found("phone=0100") == "Maria Lopez Maria Lopez"
    expect team.owner.put(path, details("Maria Lopez").finish()).status() == 200
    expect team.found("phone=0100") == "Maria Lopez"
    expect team.ann.get("/history").text_at("events.0.explanation")
      == "The customer was changed from Maria Lopez with phone 555-0100 to Maria Lopez with no phone."

    for body in [`{"phone":"555-0100"}`, `{"name":" "}`, `{"name":"Mary","phone":""}`] {
      expect team.rita.put(path, body).status() == 400
    }

    expect team.rita.put("/customers/none", details("Mary").finish()).status() == 404
  })
}
