// What the scenes share. They run the real server on a simulated network, disk and clock.
import json
import server/scenarios { Reply, TestClient, anonymous, as_user }
import ./main

pub fn with_server(scene: fn()) {
  manager = ["MANAGER_NAME=manager", "MANAGER_PASSWORD=manager password"]
  scenarios.run(main.main, settings: manager, scene)
}

pub fn sign_up(name: Str) -> TestClient {
  as_user(name).with_login(anonymous().post("/join", "name={name}&password={name}+password", :form))
}

pub fn log_in(name: Str) -> TestClient {
  as_user(name)
    .with_login(anonymous().post("/login", "name={name}&password={name}+password", :form))
}

pub fn new_locksmith(name: Str) -> TestClient {
  locksmith = sign_up(name)
  expect log_in("manager").put("/locksmiths/{name}", "").status() == 204
  locksmith
}

// The status and the error's code, as in "409 limit_reached".
pub fn refusal(reply: Reply) -> Text { "{reply.status()} {reply.text_at("error")}" }

pub fn register_building(by: TestClient, name: Str, owner: Str) -> Reply {
  by.post("/buildings", json.object().put("name", name).put("owner", owner).finish())
}
