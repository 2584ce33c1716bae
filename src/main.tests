// These tests find each route by themselves. The scenes on each subject are in src/scenes/.
import server/access_test { Customer }
import server/request_search
import server/scenarios { wait }
import ./sample_files { ethanol_file }
import ./scenes/clients {
  add_file, disclose, enter, enter_file, log_in, new_round, new_target, post_round, sign_up,
  with_server,
}
import ./scenes/offers { measured, off_center, stretched }

with scenarios

// The tests copy the requests that are sent here.
fn set_up_team(name: Str) -> Customer {
  (team, spare, curator) = (sign_up(name), log_in(name), log_in("curator"))
  step = 2 * curator.get("/rounds").int_at("rounds.size")  // Each call needs new measurements.
  soon = post_round(curator, "{Clock.now() + 1s}").text_at("id")
  _ = enter(team, new_target(curator, "/rounds/{soon}", off_center(step)), [stretched])
  dropped = new_target(curator, "/rounds/{soon}", off_center(step + 1))
  _ = disclose(curator, dropped, "2027-02-01T00:00:00Z")
  wait(3s)
  open_round = new_round(curator)
  still_open = new_target(curator, open_round, off_center(step + 2))
  _ = enter(team, still_open, [measured, stretched])
  file = ethanol_file.replace("1.5120", (1.5 + 0.01 * F64(step)).to_fixed(4))
  _ = enter_file(team, add_file(curator, open_round, file), file)
  Customer {
    people: [team],
    staff: [curator],
    staff_only: ["POST /rounds/*", "GET /rounds/:round_id/targets/:target_id/measurement"],
    leavers: [(spare, spare.new_request("POST", "/logout", ""))],
  }
}

const public_routes: List<Text> = [
  "GET /rounds",
  "GET /rounds/:round_id/ranking",
  "GET /rounds/:round_id/targets",
  "GET /rounds/:round_id/targets/:target_id",
  "GET /rounds/:round_id/targets/:target_id/measurement.sdf",
  "GET /rounds/:round_id/targets/:target_id/molecule.sdf",
]

test "each route keeps teams apart" {
  set_time_limit(5m)

  // Every team enters for the same targets.
  var allowed: List<access_test.Exception> = [
    :shared_input("/rounds/*", "round_id"),
    :shared_input("/rounds/*", "target_id"),
  ]
  for route in public_routes { allowed += [:shared(route), :outlives_removal(route)] }
  access_test.run(with_server, set_up_team, allowed)
}

test "no sequence of requests breaks a rule" (seed: request_search.Seed) {
  request_search.run(with_server, seed, set_up_team)
}
