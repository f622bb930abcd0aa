import json
import server/scenarios { TestClient, anonymous, kill, start }
import ./dealership { column, hired, signed_in, try_hiring, with_server }

test "the owner is added once, as a manager" with scenarios {
  with_server(() => {
    kill()
    start([])
    expect signed_in("owner").get("/staff").json_at("staff")
      == `[{"name":"owner","job":"manager","is_dismissed":false}]`
  })
}

test "only someone who is logged in sees the staff" with scenarios {
  with_server(() => {
    owner = signed_in("owner")
    expect anonymous().get("/staff").status() == 401
    expect anonymous().post("/login", "name=owner&password=a+wrong+guess", :form).status() == 401
    expect owner.post("/logout", "").status() == 204
    expect owner.get("/staff").status() == 401
  })
}

test "only a manager hires, and a name is used once" with scenarios {
  with_server(() => {
    meg = hired(signed_in("owner"), "meg", "manager")
    rita = hired(meg, "rita", "receptionist")
    expect try_hiring(rita, "ann", "manager").status() == 403
    expect try_hiring(meg, "Rita", "manager").status() == 409
    expect meg.delete("/staff/rita").status() == 204
    expect try_hiring(meg, "rita", "manager").status() == 409
  })
}

test "a manager is dismissed only by the owner, and is then shut out" with scenarios {
  with_server(() => {
    owner = signed_in("owner")
    (meg, max) = (hired(owner, "meg", "manager"), hired(owner, "max", "manager"))
    expect max.delete("/staff/meg").status() == 403
    expect max.delete("/staff/owner").status() == 403
    expect owner.delete("/staff/owner").status() == 403
    expect owner.delete("/staff/meg").status() == 204
    expect meg.get("/staff").status() == 401
    expect anonymous().post("/login", "name=meg&password=meg+password", :form).status() == 403
  })
}

test "people change their own password, and a manager resets a forgotten one" with scenarios {
  with_server(() => {
    meg = hired(signed_in("owner"), "meg", "manager")
    rita = hired(meg, "rita", "receptionist")
    change = `{"old_password":"rita password","new_password":"only rita knows"}`
    expect rita.put("/password", change).status() == 200
    expect anonymous().post("/login", "name=rita&password=rita+password", :form).status() == 401

    reset = `{"password":"rita password"}`
    expect meg.put("/staff/rita/password", reset).status() == 204
    expect signed_in("rita").get("/staff").status() == 200
    expect meg.put("/staff/owner/password", reset).status() == 403
  })
}

fn restart_with_owner(name: Str) {
  kill()
  start(["OWNER_NAME={name}", "OWNER_PASSWORD={name} password"])
}

fn expect_outranked(client: TestClient, name: Str) {
  expect client.delete("/staff/{name}").status() == 403
  expect client.put("/staff/{name}/password", `{"password":"taken over"}`).status() == 403
}

test "a new owner can shut out an earlier one, who can't come back" with scenarios {
  with_server(() => {
    owner = signed_in("owner")
    restart_with_owner("nia")
    expect_outranked(owner, "nia")
    nia = signed_in("nia")
    expect nia.delete("/staff/owner").status() == 204

    for _ in 0..2 {
      expect owner.get("/staff").status() == 401
      expect anonymous().post("/login", "name=owner&password=owner+password", :form).status() == 403
      restart_with_owner("owner")
    }

    expect column(nia.get("/staff"), "staff", "name") == "nia owner"
    expect nia.get("/staff").json_at("staff.1.is_dismissed") == "true"
    _ = hired(nia, "max", "manager")
    expect nia.delete("/staff/max").status() == 204
  })
}

test "each owner outranks all before them, and starting with a used name changes no rank"
    with scenarios {
  with_server(() => {
    max = hired(signed_in("owner"), "max", "manager")
    for name in ["nia", "zoe", "owner", "max", "nia"] { restart_with_owner(name) }
    (owner, nia, zoe) = (signed_in("owner"), signed_in("nia"), signed_in("zoe"))
    expect_outranked(max, "owner")
    expect_outranked(owner, "nia")
    for client in [owner, nia, zoe] { expect_outranked(client, "zoe") }

    reset = `{"password":"a new password"}`
    expect owner.put("/staff/max/password", reset).status() == 204
    expect nia.put("/staff/owner/password", reset).status() == 204
    expect zoe.put("/staff/nia/password", reset).status() == 204
    for client in [max, owner, nia] { expect client.get("/staff").status() == 401 }
  })
}

test "whoever resets whose password, the history tells of it just if it worked" with scenarios {
  dealership.with_team(team => {
    (meg, _) = (hired(team.owner, "meg", "manager"), hired(team.owner, "max", "manager"))
    expect team.owner.delete("/staff/cy").status() == 204
    client = [team.owner, meg, team.rita, team.ann][each(0..4)]
    for name in ["owner", "meg", "max", "rita", "ann", "cy", "nobody"] {
      for password in ["short", "a new password"] {
        paths = ["/history", "/history?salesperson={name}"]
        before = paths.map(path => team.bo.get(path).int_at("events.size"))
        body = json.object().put("password", password).finish()
        is_reset = client.put("/staff/{name}/password", body).status() == 204
        is_told = [is_reset, is_reset and name is "ann" | "cy"]
        for i, path in paths {
          history = team.bo.get(path)
          expect history.int_at("events.size") == before[i] + if is_told[i] { 1 } else { 0 }
          if not is_told[i] { continue }
          expect history.text_at("events.0.kind") == "password_reset"
          expect history.text_at("events.0.by") == client.name
          expect history.text_at("events.0.explanation").starts_with("{name}'s password ")
        }
      }
    }
  })
}
