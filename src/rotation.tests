import server/scenarios
import ./dealership { Logged, column, try_hiring, with_pair, with_team }

test "a shift starts at the back of the line, and starting it again changes nothing"
    with scenarios {
  with_team(team => {
    expect team.line() == "ann bo cy"
    expect team.ann.put("/staff/ann/shift", "").status() == 204
    expect team.line() == "ann bo cy"
    expect team.ann.delete("/staff/ann/shift").status() == 204
    expect team.line() == "bo cy"
    expect team.rita.put("/staff/ann/shift", "").status() == 204
    expect team.line() == "bo cy ann"
  })
}

test "a salesperson can't end a colleague's shift, and only salespeople have one" with scenarios {
  with_team(team => {
    expect team.bo.delete("/staff/ann/shift").status() == 403
    expect team.rita.put("/staff/rita/shift", "").status() == 404
    expect team.line() == "ann bo cy"
  })
}

test "a dismissed salesperson leaves the line for good" with scenarios {
  with_team(team => {
    expect team.owner.delete("/staff/ann").status() == 204
    expect team.rita.put("/staff/ann/shift", "").status() == 404
    expect team.line() == "bo cy"
  })
}

test "a salesperson has languages, which are codes that a manager sets" with scenarios {
  with_team(team => {
    expect try_hiring(team.owner, "di", "salesperson").status() == 400
    path = "/staff/ann/languages"
    expect team.ann.put(path, `{"languages":["fr"]}`).status() == 403
    expect team.owner.put(path, `{"languages":["French"]}`).status() == 400
    expect team.owner.put(path, `{"languages":[]}`).status() == 400
    expect team.owner.put(path, `{"languages":["fr"]}`).status() == 204
    expect team.rita.get("/rotation").json_at("line.0.languages") == `["fr"]`
    expect team.line() == "ann bo cy"
  })
}

test "the team has a largest size" {
  var state = State {}
  for number in 0..100 { add_salesperson(edit state, "s{number}", ["en"]) }
  expect add_salesperson(edit state, "one more", ["en"]) fails error.Error { status: 409, .. }
}

test "a turn spent on directions comes back, behind someone who was skipped for language"
    with scenarios {
  with_team(team => {
    visit = team.new_visitor(language: "es")
    expect visit.claim_as(team.bo).status() == 200
    expect visit.end_as(team.bo, "directions").status() == 200
    expect team.line() == "ann bo cy"
    expect team.latest(visit) == "bo got their turn back, since the visitor only wanted directions."
  })
}

test "directions give turns back to those who passed, and not to one who was handed the visitor"
    with scenarios {
  with_team(team => {
    visit = team.new_visitor()
    expect visit.pass_as(team.ann).status() == 200
    expect visit.claim_as(team.bo).status() == 200
    expect visit.hand_over_as(team.bo, "cy").status() == 200
    expect visit.end_as(team.rita, "directions").status() == 200
    expect team.turns() == "ann bo cy: 1 1 0"
  })
}

test "directions can end a visit after someone who passed it has been dismissed" with scenarios {
  with_team(team => {
    visit = team.new_visitor()
    expect visit.pass_as(team.ann).status() == 200
    expect team.owner.delete("/staff/ann").status() == 204
    expect visit.end_as(team.rita, "directions").status() == 200
    expect team.line() == "bo cy"
  })
}

const ruling = `{"salesperson":"ann","reason":"It was the courier."}`

test "a manager restores a spent turn once, with a reason" with scenarios {
  with_team(team => {
    visit = team.new_visitor()
    expect team.owner.post(visit.path("restore"), ruling).text_at("error") == "nothing_to_restore"
    expect visit.claim_as(team.ann).status() == 200
    expect team.rita.post(visit.path("restore"), ruling).status() == 403
    expect team.owner.post(visit.path("restore"), ruling).status() == 200
    expect team.latest(visit) == "ann got their turn back from a manager: It was the courier."

    expect team.owner.post(visit.path("restore"), ruling).text_at("error") == "nothing_to_restore"
    expect visit.end_as(team.ann, "directions").status() == 200
    expect team.turns() == "ann bo cy: 1 0 0"
  })
}

test "a pass on a visitor who leaves stays spent, until a manager restores it" with scenarios {
  with_team(team => {
    pat = team.new_visitor()
    expect pat.pass_as(team.ann).status() == 200
    expect pat.end_as(team.rita, "left").status() == 200
    expect team.turns() == "bo cy ann: 0 0 0"

    expect team.owner.post(pat.path("restore"), ruling).status() == 200
    expect team.turns() == "ann bo cy: 1 0 0"
  })
}

test "restored turns add up, and outlast a shift" with scenarios {
  with_team(team => {
    var visits = List<Logged>()
    for client in [team.ann, team.bo, team.cy, team.ann] {
      visit = team.new_visitor()
      visit.served_by(client)
      visits.push(visit)
    }

    for visit in [visits[3], visits[0]] {
      expect team.owner.post(visit.path("restore"), ruling).status() == 200
    }

    expect team.ann.delete("/staff/ann/shift").status() == 204
    expect team.ann.put("/staff/ann/shift", "").status() == 204
    for client in [team.ann, team.ann, team.bo, team.cy, team.ann] {
      team.new_visitor().served_by(client)
    }
  })
}

test "someone with a restored turn can't step out while they're up, but the desk can send them"
    with scenarios {
  with_pair(team => {
    pat = team.new_visitor()
    expect pat.claim_as(team.ann).status() == 200
    expect pat.end_as(team.ann, "directions").status() == 200
    quinn = team.new_visitor()
    history = team.rita.get("/history").body
    refused = team.ann.delete("/staff/ann/shift")
    expect refused.status() == 409 and refused.text_at("error") == "has_offer"
    expect team.offer(quinn) == "ann by rotation" and team.rita.get("/history").body == history
    expect team.bo.delete("/staff/ann/shift").status() == 403

    is_by_desk = each(true, false)
    if not is_by_desk { expect quinn.pass_as(team.ann).status() == 200 }
    client = if is_by_desk { team.rita } else { team.ann }
    expect client.delete("/staff/ann/shift").status() == 204
    expect team.ann.put("/staff/ann/shift", "").status() == 204
    expect team.line() == if is_by_desk { "ann bo" } else { "bo ann" }
  })
}

test "an offer keeps someone on duty only if it's by rotation and they hold a restored turn"
    with scenarios {
  with_pair(team => {
    pat = team.new_visitor()
    pat.served_by(team.ann)
    expect team.owner.post(pat.path("restore"), ruling).status() == 200
    (again, quinn) = (team.comes_back(pat), team.new_visitor())
    expect team.offer(again) == "ann by relationship" and team.offer(quinn) == "bo by rotation"
    for client in [team.bo, team.ann] {
      expect client.delete("/staff/{client.name}/shift").status() == 204
    }
  })
}
