import server/scenarios { anonymous, kill, start }
import ./dealership { hired, signed_in, try_hiring, with_server }

test "the owner is added once, as a manager" with scenarios {
  with_server(() => {
    kill()
    start([])
    expect signed_in("owner").get("/staff").json_at("staff")
      == `[{"name":"owner","job":"manager","is_dismissed":false}]`
  })
}

test "only someone who is logged in sees the staff" with scenarios {
  with_server(() => {
    owner = signed_in("owner")
    expect anonymous().get("/staff").status() == 401
    expect anonymous().post("/login", "name=owner&password=a+wrong+guess", :form).status() == 401
    expect owner.post("/logout", "").status() == 204
    expect owner.get("/staff").status() == 401
  })
}

test "only a manager hires, and a name is used once" with scenarios {
  with_server(() => {
    meg = hired(signed_in("owner"), "meg", "manager")
    rita = hired(meg, "rita", "receptionist")
    expect try_hiring(rita, "ann", "manager").status() == 403
    expect try_hiring(meg, "Rita", "manager").status() == 409
    expect meg.delete("/staff/rita").status() == 204
    expect try_hiring(meg, "rita", "manager").status() == 409
  })
}

test "a manager is dismissed only by the owner, and is then shut out" with scenarios {
  with_server(() => {
    owner = signed_in("owner")
    (meg, max) = (hired(owner, "meg", "manager"), hired(owner, "max", "manager"))
    expect max.delete("/staff/meg").status() == 403
    expect max.delete("/staff/owner").status() == 403
    expect owner.delete("/staff/owner").status() == 403
    expect owner.delete("/staff/meg").status() == 204
    expect meg.get("/staff").status() == 401
    expect anonymous().post("/login", "name=meg&password=meg+password", :form).status() == 403
  })
}

test "people change their own password, and a manager resets a forgotten one" with scenarios {
  with_server(() => {
    meg = hired(signed_in("owner"), "meg", "manager")
    rita = hired(meg, "rita", "receptionist")
    change = `{"old_password":"rita password","new_password":"only rita knows"}`
    expect rita.put("/password", change).status() == 200
    expect anonymous().post("/login", "name=rita&password=rita+password", :form).status() == 401

    reset = `{"password":"rita password"}`
    expect meg.put("/staff/rita/password", reset).status() == 204
    expect signed_in("rita").get("/staff").status() == 200
    expect meg.put("/staff/owner/password", reset).status() == 403
  })
}
