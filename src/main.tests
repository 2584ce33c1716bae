// These tests run the real server on a simulated network, disk and clock.
import server/access_test { Customer }
import server/request_search
import server/scenarios { anonymous, hour, kill, start, wait }
import server/two_worlds
import ./clients { log_in, new_round, new_target, post_round, sign_up, target_json }

with scenarios

fn with_server(scene: fn()) {
  scenarios.run(
    main,
    settings: ["CURATOR_NAME=curator", "CURATOR_PASSWORD=curator password"],
    scene,
  )
}

test "a curator announces a round, which anyone can list and which survives a crash" {
  with_server(() => {
    curator = log_in("curator")
    expect post_round(anonymous()).status() == 401
    expect post_round(sign_up("ann")).status() == 403
    expect post_round(curator, "2027-03-01T08:00:00Z").status() == 400
    id = post_round(curator).text_at("id")

    kill()
    start([])
    listed = anonymous().get("/rounds")
    expect listed.int_at("rounds.size") == 1 and listed.text_at("rounds.0.id") == id
  })
}

test "a target's atoms and bonds are public" {
  with_server(() => {
    curator = log_in("curator")
    round = new_round(curator)
    shown = anonymous().get(new_target(curator, round))
    expect shown.json_at("atoms.1") == `{"label":"C1","element":"C","hydrogens":0}`
    expect shown.json_at("bonds.0") == `{"from":"O1","to":"C1","order":"single"}`
    expect anonymous().get("{round}/targets").text_at("targets.0.id") == shown.text_at("id")
    expect anonymous().get("{new_round(curator)}/targets/{shown.text_at("id")}").status() == 404
  })
}

test "nothing that a team can ask for depends on a withheld measurement" {
  two_worlds.run(with_server, worlds => {
    (curator, ann) = (log_in("curator"), sign_up("ann"))
    path = "{new_round(curator)}/targets"
    _ = worlds.secretly_either(
      owner: curator,
      outsiders: [ann, anonymous()],
      () => curator.post(path, target_json()),
      () => curator.post(path, target_json([-1.1, 0.0, 1.3])),
    )
  })
}

test "a target needs a curator, a sound molecule and an open round with room" {
  with_server(() => {
    curator = log_in("curator")
    (path, good) = ("{new_round(curator)}/targets", target_json())
    expect sign_up("ann").post(path, good).status() == 403
    expect curator.post("/rounds/none/targets", good).status() == 404
    expect curator.post(path, good.replace(`"C"`, `"Xx"`)).status() == 400
    expect curator.post(path, good.replace(`"to":"O2"`, `"to":"O3"`)).text_at("field") == "bonds[1]"
    mismeasured = good.replace(`"C","position"`, `"N","position"`)
    expect curator.post(path, mismeasured).text_at("field") == "measurement[1]"

    for _ in 0..100 { expect curator.post(path, good).status() == 201 }
    expect curator.post(path, good).text_at("error") == "round_full"
    wait(hour)
    expect curator.post(path, good).text_at("error") == "closed"
  })
}

// The next tests find each route by themselves, and copy the requests that are sent here.
fn set_up_team(name: Str) -> Customer {
  (team, curator) = (sign_up(name), log_in("curator"))
  _ = new_target(curator, new_round(curator))
  Customer {
    people: [team],
    staff: [curator],
    staff_only: ["POST /rounds/*", "GET /rounds/:round_id/targets/:target_id/measurement"],
  }
}

test "each route keeps teams apart" {
  set_time_limit(5m)
  access_test.run(with_server, set_up_team, [
    :shared("GET /rounds"),
    :shared("GET /rounds/:round_id/targets"),
    :shared("GET /rounds/:round_id/targets/:target_id"),
  ])
}

test "no sequence of requests breaks a rule" (seed: request_search.Seed) {
  request_search.run(with_server, seed, set_up_team)
}
