// These tests run the real server on a simulated network, disk and clock.
import json
import server/access_test { Customer }
import server/request_search
import server/scenarios { Reply, TestClient, anonymous, as_user, kill, start }

with scenarios

// A scene begins at 09:00 that day.
const deadline = "2027-03-01T10:00:00Z"

fn with_server(scene: fn()) {
  scenarios.run(
    main,
    settings: ["CURATOR_NAME=curator", "CURATOR_PASSWORD=curator password"],
    scene,
  )
}

fn sign_up(name: Str) -> TestClient {
  as_user(name).with_login(anonymous().post("/join", "name={name}&password={name}+password", :form))
}

fn log_in(name: Str) -> TestClient {
  as_user(name)
    .with_login(anonymous().post("/login", "name={name}&password={name}+password", :form))
}

fn post_round(client: TestClient, closes: Str = deadline) -> Reply {
  client.post("/rounds", json.object().put("name", "Spring").put("deadline", closes).finish())
}

test "a curator announces a round, which anyone can list and which survives a crash" {
  with_server(() => {
    curator = log_in("curator")
    expect post_round(anonymous()).status() == 401
    expect post_round(sign_up("ann")).status() == 403
    expect post_round(curator, "2027-03-01T08:00:00Z").status() == 400
    id = post_round(curator).text_at("id")

    kill()
    start([])
    listed = anonymous().get("/rounds")
    expect listed.int_at("rounds.size") == 1 and listed.text_at("rounds.0.id") == id
  })
}

// The next tests find each route by themselves, and copy the requests that are sent here.
fn set_up_team(name: Str) -> Customer {
  (team, curator) = (sign_up(name), log_in("curator"))
  _ = post_round(curator)
  Customer { people: [team], staff: [curator], staff_only: ["POST /rounds"] }
}

test "each route keeps teams apart" {
  set_time_limit(5m)
  access_test.run(with_server, set_up_team, [:shared("GET /rounds")])
}

test "no sequence of requests breaks a rule" (seed: request_search.Seed) {
  request_search.run(with_server, seed, set_up_team)
}
