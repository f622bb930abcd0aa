import server/scenarios
import ./dealership { try_hiring, with_team }

test "a shift starts at the back of the line, and starting it again changes nothing"
    with scenarios {
  with_team(team => {
    expect team.line() == "ann bo cy"
    expect team.ann.put("/staff/ann/shift", "").status() == 204
    expect team.line() == "ann bo cy"
    expect team.ann.delete("/staff/ann/shift").status() == 204
    expect team.line() == "bo cy"
    expect team.rita.put("/staff/ann/shift", "").status() == 204
    expect team.line() == "bo cy ann"
  })
}

test "a salesperson can't end a colleague's shift, and only salespeople have one" with scenarios {
  with_team(team => {
    expect team.bo.delete("/staff/ann/shift").status() == 403
    expect team.rita.put("/staff/rita/shift", "").status() == 404
    expect team.line() == "ann bo cy"
  })
}

test "a dismissed salesperson leaves the line for good" with scenarios {
  with_team(team => {
    expect team.owner.delete("/staff/ann").status() == 204
    expect team.rita.put("/staff/ann/shift", "").status() == 404
    expect team.line() == "bo cy"
  })
}

test "a salesperson has languages, which are codes that a manager sets" with scenarios {
  with_team(team => {
    expect try_hiring(team.owner, "di", "salesperson").status() == 400
    path = "/staff/ann/languages"
    expect team.ann.put(path, `{"languages":["fr"]}`).status() == 403
    expect team.owner.put(path, `{"languages":["French"]}`).status() == 400
    expect team.owner.put(path, `{"languages":[]}`).status() == 400
    expect team.owner.put(path, `{"languages":["fr"]}`).status() == 204
    expect team.rita.get("/rotation").json_at("line.0.languages") == `["fr"]`
    expect team.line() == "ann bo cy"
  })
}

test "the team has a largest size" {
  var state = State {}
  for number in 0..100 { add_salesperson(edit state, "s{number}", ["en"]) }
  expect add_salesperson(edit state, "one more", ["en"]) fails error.Error { status: 409, .. }
}
