import server/scenarios { anonymous, kill, start }
import ./dealership { signed_in, with_server }

test "the owner is added once, as a manager" with scenarios {
  with_server(() => {
    kill()
    start([])
    expect signed_in("owner").get("/staff").json_at("staff") == `[{"name":"owner","job":"manager"}]`
  })
}

test "only someone who is logged in sees the staff" with scenarios {
  with_server(() => {
    owner = signed_in("owner")
    expect anonymous().get("/staff").status() == 401
    expect anonymous().post("/login", "name=owner&password=a+wrong+guess", :form).status() == 401
    expect owner.post("/logout", "").status() == 204
    expect owner.get("/staff").status() == 401
  })
}
