import server/scenarios { count_writes_containing, kill, start }
import ./dealership { column, try_hiring, with_team }

test "the history says what happened to a salesperson, and who did it" with scenarios {
  with_team(team => {
    for _ in 0..2 { expect team.rita.delete("/staff/ann/shift").status() == 204 }
    history = team.cy.get("/history?salesperson=ann")
    expect column(history, "events", "kind") == "shift_ended shift_started"
    expect column(history, "events", "by") == "rita ann"
    expect history.text_at("events.0.explanation") == "ann ended a shift, and left the line."
  })
}

test "the history comes in pages, newest first" with scenarios {
  with_team(team => {
    first = team.ann.get("/history?limit=2")
    expect column(first, "events", "by") == "cy bo"
    expect column(team.ann.get("/history?from={first.text_at("next")}"), "events", "by") == "ann"
  })
}

test "the history takes one filter at most" with scenarios {
  with_team(team => {
    pat = team.new_visitor()
    expect team.rita.get("/history?salesperson=ann&customer={pat.customer}").status() == 400
  })
}

test "a shift that starts with a restored turn isn't said to start at the back" with scenarios {
  with_team(team => {
    visit = team.new_visitor()
    expect visit.claim_as(team.ann).status() == 200
    expect visit.end_as(team.ann, "directions").status() == 200
    expect team.ann.delete("/staff/ann/shift").status() == 204
    expect team.ann.put("/staff/ann/shift", "").status() == 204
    expect team.line() == "ann bo cy"
    expect team.bo.get("/history").text_at("events.0.explanation")
      == "ann started a shift, and joined the line in the place of a restored turn."
  })
}

test "the history records a salesperson's dismissal, on duty or off" with scenarios {
  with_team(team => {
    visit = team.new_visitor()
    expect visit.claim_as(team.ann).status() == 200
    expect visit.end_as(team.ann, "directions").status() == 200
    if each(true, false) { expect team.ann.delete("/staff/ann/shift").status() == 204 }
    for _ in 0..2 { expect team.owner.delete("/staff/ann").status() == 204 }

    history = team.bo.get("/history?salesperson=ann&limit=3")
    expect column(history, "events", "kind") == "dismissed shift_ended turn_restored"
    expect history.text_at("events.0.by") == "owner"
    expect history.text_at("events.0.explanation")
      == "ann was dismissed, and lost their place and any restored turns."
  })
}

test "the history leaves out hiring, and dismissing anyone but a salesperson" with scenarios {
  with_team(team => {
    before = team.rita.get("/history")
    for (name, job) in [("rex", "receptionist"), ("max", "manager")] {
      expect try_hiring(team.owner, name, job).status() == 201
    }

    dee = `{"name":"dee","password":"dee password","job":"salesperson","languages":["en"]}`
    expect team.owner.post("/staff", dee).status() == 201
    for name in ["rex", "max"] { expect team.owner.delete("/staff/{name}").status() == 204 }
    expect team.rita.get("/history").body == before.body

    expect team.owner.delete("/staff/dee").status() == 204
    expect column(team.rita.get("/history"), "events", "kind")
      == "dismissed " + column(before, "events", "kind")
  })
}

test "the history records a change of the set days or of languages, and nothing less"
    with scenarios {
  with_team(team => {
    for _ in 0..2 {
      expect team.owner.put("/settings", `{"claim_days":14}`).status() == 200
    }

    for languages in [`["en","es"]`, `["en","es","en"]`, `["es","en"]`] {
      expect team.owner.put("/staff/ann/languages", "\{\"languages\":{languages}\}").status() == 204
    }

    kill()
    start([])
    expect team.bo.get("/rotation").json_at("line.0.languages") == `["es","en"]`
    history = team.bo.get("/history")
    expect column(history, "events", "kind")
      == "languages_changed settings_changed shift_started shift_started shift_started"
    expect column(history, "events", "by") == "owner owner cy bo ann"
    expect history.text_at("events.0.explanation")
      == "ann's languages were changed from en to en, es."
    expect history.text_at("events.1.explanation") == "claim_days was changed from 30 to 14."
    expect column(team.bo.get("/history?salesperson=ann"), "events", "kind")
      == "languages_changed shift_started"
  })
}

test "the history records a manager's reset of a password, and never the password" with scenarios {
  with_team(team => {
    expect team.owner.put("/staff/bo/password", `{"password":"a secret of ours"}`).status() == 204
    kill()
    start([])
    history = team.ann.get("/history")
    expect history.text_at("events.0.kind") == "password_reset"
    expect history.text_at("events.0.by") == "owner"
    expect history.text_at("events.0.explanation") == "bo's password was reset by a manager."
    expect count_writes_containing("a secret of ours") == 0
    expect column(team.ann.get("/history?salesperson=bo"), "events", "kind")
      == "password_reset shift_started"
    expect column(team.ann.get("/history?salesperson=ann"), "events", "kind") == "shift_started"

    expect team.owner.put("/staff/bo/password", `{"password":"short"}`).status() == 400
    change = `{"old_password":"ann password","new_password":"only ann knows"}`
    expect team.ann.put("/password", change).status() == 200
    expect team.cy.get("/history").body == history.body
  })
}
