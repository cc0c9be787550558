// These tests run the real server on a simulated network, disk and clock.
import json
import server/scenarios { Reply, TestClient, anonymous, as_user, kill, start }

const manager_settings: List<Text> = ["MANAGER_NAME=meg", "MANAGER_PASSWORD=meg password"]

fn with_server(scene: fn()) { scenarios.run(main, settings: manager_settings, scene) }

fn credentials(name: Str) -> Text {
  json.object().put("name", name).put("password", "{name} password").finish()
}

fn log_in(name: Str) -> TestClient {
  as_user(name).with_login(anonymous().post("/login", credentials(name)))
}

fn hire(manager: TestClient, name: Str) -> TestClient {
  expect manager.post("/contractors", credentials(name)).status() == 201
  log_in(name)
}

test "only a manager adds contractors, and each has their own name" with scenarios {
  with_server(() => {
    meg = log_in("meg")
    ann = hire(meg, "ann")
    expect meg.post("/contractors", credentials("ann")).status() == 409
    expect ann.post("/contractors", credentials("bob")).status() == 403
    expect anonymous().post("/contractors", credentials("bob")).status() == 401
  })
}

test "a contractor replaces the password that the manager chose" with scenarios {
  with_server(() => {
    ann = hire(log_in("meg"), "ann")
    change = `{"password":"ann password","new_password":"only mine now"}`
    expect ann.post("/password", change).status() == 200
    expect anonymous().post("/login", credentials("ann")).status() == 401
    expect anonymous().post("/login", `{"name":"ann","password":"only mine now"}`).status() == 200
  })
}
