// Entering guesses in JSON, and which of a team's entries stands.
import json
import tasks
import server/scenarios { anonymous, Call, hour, kill, minute, move_clock, start, TestClient, wait }
import ../sample_files { ethanol_file }
import ./clients {
  add_file, enter, enter_json, entry_body, ethanol_guess, expect_refusal, file_entry, json_entry,
  log_in, new_round, new_target, open_ethanol, open_target, placed, send_at_once, sign_up,
  with_server,
}
import ./offers { ethanol, measured, stretched }

with scenarios

test "an entry needs a team, and one to five guesses that each have exactly the target's atoms" {
  with_server(() => {
    (target, ann) = (open_target(), sign_up("ann"))
    expect enter(anonymous(), target, [measured]).status() == 401
    expect enter(log_in("curator"), target, [measured]).status() == 403
    expect enter(ann, target, []).status() == 400
      and enter(ann, target, [measured; 6]).status() == 400

    atoms = placed(measured)
    for wrong in [copy atoms[1..], atoms + [atoms[0]]] {
      refusal = enter_json(ann, target, [atoms, wrong])
      expect refusal.text_at("error") == "wrong_atoms" and refusal.text_at("field") == "guesses[1]"
    }

    for (right, wrong) in [("O2", "O3"), (`"C"`, `"N"`), ("-1.2", "-10000.1"), ("-1.2", "1e999")] {
      expect ann.put("{target}/entry", entry_body([atoms]).replace(right, wrong)).status() == 400
    }

    expect ann.get("{target}/entry").status() == 404
    expect enter(ann, target, [measured; 5]).status() == 200
  })
}

test "a missing or repeated atom is named by its label" {
  with_server(() => {
    (target, ann, atoms) = (open_target(), sign_up("ann"), placed(measured))
    for (wrong, reason) in [
      (copy atoms[..2], "O2 is missing"),
      (atoms + [atoms[1]], "C1 is there more than once"),
    ] {
      refusal = enter_json(ann, target, [wrong])
      expect refusal.text_at("message") == "guesses[0]: the target's atom {reason}"
    }
  })
}

test "a team can replace its entry until the deadline" {
  with_server(() => {
    (target, ann) = (open_target(), sign_up("ann"))
    expect ann.get("{target}/entry").status() == 404
    expect enter(ann, target, [measured]).status() == 200
    expect enter(ann, target, [stretched, measured]).status() == 200

    wait(hour)
    expect enter(ann, target, [measured]).text_at("error") == "closed"
    expect ann.get("{target}/entry").json_at("guesses")
      == json.encode([placed(stretched), placed(measured)])
  })
}

test "an entry replaces one from before a restart, even if the clock was set back" {
  with_server(() => {
    (target, ann) = (open_target(), sign_up("ann"))
    for _ in 0..3 { expect enter(ann, target, [measured]).status() == 200 }
    kill()
    start([])
    for guess in [stretched, measured] {
      move_clock(-10 * minute)
      expect enter(ann, target, [guess]).status() == 200
      expect ann.get("{target}/entry").json_at("guesses") == json.encode([placed(guess)])
    }
  })
}

test "a request that's repeated with its idempotency key gets its reply again, and isn't an entry" {
  with_server(() => {
    (target, ann, guess) = (open_ethanol(), sign_up("ann"), ethanol_guess(ethanol().positions))
    keyed = ann.with_header("idempotency-key", "k1")
    first = enter_json(keyed, target, [guess])
    wait(minute)
    expect enter_json(ann, target, [guess, guess]).status() == 200

    repeated = enter_json(keyed, target, [guess])
    expect repeated.status() == 200 and repeated.body == first.body
    expect ann.get("{target}/entry").int_at("guesses.size") == 2
  })
}

test "whatever fails while teams enter at once, each acknowledged entry is kept" {
  with_server(() => {
    (target, teams, guesses) =
      (open_target(), [sign_up("ann"), sign_up("bo")], [measured, stretched])
    replies = simulate(() => tasks.map_index(2, at => enter(teams[at], target, [guesses[at]])))
    for at, reply in replies {
      if reply.end is :status(200) {
        expect teams[at].get("{target}/entry").json_at("guesses.0")
          == json.encode(placed(guesses[at]))
      }
    }
  })
}

// Two entries for ethanol, with one guess and with two.
fn rival_entries(team: TestClient, target: Str) -> List<Call> {
  [
    json_entry(team, target, [ethanol_guess(ethanol().positions)]),
    file_entry(team, target, ethanol_file.repeat(2)),
  ]
}

// A scene can't tell which of two requests was received first. test/last_entry.stet can.
test "of two entries at once, one is sealed, and the other changes nothing if it's overtaken" {
  with_server(() => {
    (target, ann) = (open_ethanol(), sign_up("ann"))
    replies = simulate(only: [], () => send_at_once(rival_entries(ann, target)))
    guess_count = ann.get("{target}/entry").int_at("guesses.size")
    expect replies[guess_count - 1].status() == 200
    for reply in replies {
      if reply.status() != 200 { expect_refusal(reply, 409, "superseded") }
    }
  })
}

test "whatever fails, an entry is superseded only by one that's kept" {
  with_server(() => {
    (target, ann) = (open_ethanol(), sign_up("ann"))
    replies = simulate(() => send_at_once(rival_entries(ann, target)))
    for at, reply in replies {
      if reply.end is :status(409) {
        expect ann.get("{target}/entry").int_at("guesses.size") == [2, 1][at]
      }
    }
  })
}

test "an entry isn't overtaken by a refused one, another team's or one for another target" {
  with_server(() => {
    (curator, ann, bo) = (log_in("curator"), sign_up("ann"), sign_up("bo"))
    round = new_round(curator)
    (target, other) = (add_file(curator, round, ethanol_file), new_target(curator, round))
    calls = [
      file_entry(ann, target, ethanol_file.repeat(2)),
      json_entry(ann, target, [copy ethanol().lines()[..2]]),
      json_entry(bo, target, [ethanol_guess(ethanol().positions)]),
      json_entry(ann, other, [placed(measured)]),
    ]

    replies = simulate(only: [], () => send_at_once(calls))
    expect replies.map(reply => reply.status()) == [200, 400, 200, 200]
    expect ann.get("{target}/entry").int_at("guesses.size") == 2
  })
}
