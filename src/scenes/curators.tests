// Adding and retiring curators, as the server starts.
import json
import random
import server/scenarios {
  anonymous, as_user, fill_in_path, hour, minute, run_command, send_sigterm, served_routes, start,
  stored_rows, TestClient, wait,
}
import ./clients {
  disclose, enter, log_in, new_round, new_target, open_target, placed, post_login, post_round,
  ranking_of, sign_up, with_server,
}
import ./offers { measured, off_center, stretched }

with scenarios

// A scene keeps its settings from one start to the next, so this gives all three. "" unsets one.
fn curator_settings(adding: Str, retiring: Str) -> List<Text> {
  ["CURATOR_NAME={adding}", "CURATOR_PASSWORD={adding} password", "RETIRE_CURATOR={retiring}"]
}

fn start_with(adding: Str = "", retiring: Str = "") { start(curator_settings(adding, retiring)) }

// The library notes each CURATOR_NAME that it sees, even a team's, which it doesn't add.
fn rows_but_tried_names() -> List<scenarios.StoredRow> {
  stored_rows().filter(row => row.table != "kit_admin_names")
}

// Expects that start to fail and change nothing, and then makes an ordinary one. Returns what the
// first one said.
fn refused_start(adding: Str, retiring: Str) -> Text {
  send_sigterm()
  before = rows_but_tried_names()
  ended =
    run_command(curator_settings(adding, retiring).map(it => it.replace(" ", "\\ ")).join(" "))
  expect ended.exit_code == 2 and rows_but_tried_names() == before
  start_with()
  ended.stderr
}

test "a new password for an existing curator is ignored" {
  with_server(() => {
    start(["CURATOR_PASSWORD=another password"])
    expect post_login("curator").status() == 200
    expect anonymous().post("/login", "name=curator&password=another+password", :form).status()
      == 401
  })
}

test "a retired curator is shut out for good, and their work stays" {
  with_server(() => {
    (first, ann) = (log_in("curator"), sign_up("ann"))
    round = new_round(first)
    (target, dropped) = (new_target(first, round), new_target(first, round, off_center(1)))
    _ = enter(ann, target, [stretched])
    _ = disclose(first, dropped, "2027-02-01T00:00:00Z")
    paths: List<Text> = ["/rounds", "{round}/targets", target, dropped, "{target}/entry"]
    shown = paths.map(path => ann.get(path).body)

    for (adding, retiring) in [("second", "curator"), ("second", "curator"), ("curator", "")] {
      start_with(adding, retiring)
      expect post_login("curator").status() == 401
      expect first.get("{target}/measurement").status() == 401
      expect log_in("second").get("{target}/measurement").body == json.encode(placed(measured))
      expect paths.map(path => ann.get(path).body) == shown
    }

    wait(hour + minute)
    expect ranking_of(round) == ["1 ann 90.00"]
  })
}

test "a start says why it can't retire a name, and retires nobody" {
  with_server(() => {
    (target, curator, ann) = (open_target(), log_in("curator"), sign_up("ann"))
    expect refused_start(adding: "curator", retiring: "curator")
      .contains("no curator would be left")
    for name in ["ann", "nobody"] {
      expect refused_start(adding: "curator", retiring: name).contains("no curator has that name")
    }

    expect curator.get("{target}/measurement").status() == 200
    expect enter(ann, target, [measured]).status() == 200
  })
}

test "after any starts, just the curators who were added and not retired get in" (seed: u32) {
  with_server(() => {
    var rng = random.new(seed)
    (target, ann) = (open_target(), sign_up("ann"))
    var curators = Map<Text, TestClient>(), retired = Set<Text>()
    curators["curator"] = log_in("curator")
    names = ["", "curator", "second", "third@example.org", "ann"]
    for _ in 0..8 {
      (adding, retiring) = (names[rng.below(5)], names[rng.below(5)])
      is_new = adding != "" and adding != "ann" and not curators.has(adding)
      is_one_left = is_new or curators.any((name, _) => name != retiring and not retired.has(name))
      if retiring == "" or (curators.has(retiring) and is_one_left) {
        start_with(adding, if rng.chance(0.2) { retiring.upper_ascii() } else { retiring })
        if is_new { curators[adding] = log_in(adding) }
        retired.add(retiring)
      } else {
        _ = refused_start(adding, retiring)
      }

      for name, curator in curators {
        status = if retired.has(name) { 401 } else { 200 }
        expect post_login(name).status() == status
        expect curator.get("{target}/measurement").status() == status
      }

      expect enter(ann, target, [measured]).status() == 200
    }
  })
}

test "no route treats a retired curator differently from a stranger with a made-up token" {
  with_server(() => {
    (target, curator) = (open_target(), log_in("curator"))
    keyed = curator.with_header("idempotency-key", "spring")
    expect post_round(keyed).status() == 201
    start_with(adding: "second", retiring: "curator")

    before = stored_rows()
    parts = target.split('/').list()
    ids: List<Text> = [parts[2], parts[4]]
    stranger = as_user("stranger").with_header("authorization", "Bearer s_{"0".repeat(32)}")
    for (method, pattern) in served_routes() {
      for path in fill_in_path(pattern, ids) {
        replies = [curator, stranger].map(client => client.call(method, path, ""))
        expect replies[0].status() == replies[1].status() and replies[0].body == replies[1].body
      }
    }

    expect post_round(keyed).status() == 401
    expect anonymous().post("/join", "name=curator&password=curator+password", :form).status()
      == 409
    expect stored_rows() == before
  })
}
