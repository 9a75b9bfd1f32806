// These tests run the real server on a simulated network, disk and clock.
import server/scenarios { Reply, TestClient, anonymous, as_user, kill, start }

fn with_server(scene: fn()) {
  settings = ["HEAD_CLERK_NAME=head", "HEAD_CLERK_PASSWORD=head password"]
  scenarios.run(main, settings: settings, scene)
}

fn log_in(name: Str) -> TestClient {
  as_user(name)
    .with_login(anonymous().post("/login", "name={name}&password={name}+password", :form))
}

fn add_member(clerk: TestClient, id: Str) -> Reply {
  terms = `[{"starts":"2020-01-01T00:00:00Z"}]`
  clerk.post("/members", "\{\"id\":\"{id}\",\"name\":\"Councillor {id}\",\"terms\":{terms}}")
}

test "a clerk adds a member, who is still there after a crash" with scenarios {
  with_server(() => {
    clerk = log_in("head")
    expect add_member(anonymous(), "ann").status() == 401
    expect add_member(clerk, "ann").status() == 201

    kill()
    start([])
    expect add_member(clerk, "ann").text_at("error") == "id_taken"
  })
}

test "a member needs a usable id, and terms that run forward" with scenarios {
  with_server(() => {
    clerk = log_in("head")
    expect add_member(clerk, each("", "Ann", "a/b")).text_at("field") == "id"

    empty_term = `{"starts":"2020-01-01T00:00:00Z","ends":"2020-01-01T00:00:00Z"}`
    body = `{"id":"ann","name":"Ann","terms":[` + empty_term + "]}"
    expect clerk.post("/members", body).status() == 400
  })
}
