// What the scenario tests share. They run the real server on a simulated network, disk and clock.
import json
import server/scenarios { Reply, TestClient, anonymous, as_user }
import ./main

pub fn with_server(scene: fn()) {
  scenarios.run(main.main, settings: ["OWNER_NAME=owner", "OWNER_PASSWORD=owner password"], scene)
}

pub fn signed_in(name: Str) -> TestClient {
  as_user(name)
    .with_login(anonymous().post("/login", "name={name}&password={name}+password", :form))
}

pub fn try_hiring(manager: TestClient, name: Str, job: Str) -> Reply {
  body = json.object().put("name", name).put("password", "{name} password").put("job", job)
  manager.post("/staff", body.finish())
}

pub fn hired(manager: TestClient, name: Str, job: Str) -> TestClient {
  expect try_hiring(manager, name, job).status() == 201
  signed_in(name)
}
