// These tests run the real server on a simulated network, disk and clock.
import json
import random
import tasks
import time
import server/access_test { Customer }
import server/request_search
import server/scenarios {
  anonymous, Call, hour, kill, minute, move_clock, Reply, start, TestClient, wait,
}
import ./feedback { Overlap }
import ./model { Positions }
import ./sample_files { alkane, ethanol_file, ethanol_sketch, path_of, Sketch }
import ./samples { molecule_of, random_molecule }
import ./scenes/clients {
  add_file, deadline, disclose, enter, enter_at, enter_file, entry_json, expect_refusal, file_entry,
  json_entry, log_in, measured, new_round, new_target, off_center, open_target, placed, post_round,
  ranking_of, send_at_once, sign_up, stretched, with_server,
}
import ./scenes/contest { Contest }
import ./scenes/offers { ethanol, Offer }

with scenarios

test "a team can replace its entry until the deadline" {
  with_server(() => {
    (target, ann) = (open_target(), sign_up("ann"))
    expect ann.get("{target}/entry").status() == 404
    expect enter(ann, target, [measured]).status() == 200
    expect enter(ann, target, [stretched, measured]).status() == 200

    wait(hour)
    expect enter(ann, target, [measured]).text_at("error") == "closed"
    expect ann.get("{target}/entry").json_at("guesses")
      == json.encode([placed(stretched), placed(measured)])
  })
}

test "an entry needs a team, and one to five guesses that each have exactly the target's atoms" {
  with_server(() => {
    (target, ann) = (open_target(), sign_up("ann"))
    expect enter(anonymous(), target, [measured]).status() == 401
    expect enter(log_in("curator"), target, [measured]).status() == 403
    expect enter(ann, target, []).status() == 400
      and enter(ann, target, [measured; 6]).status() == 400

    atoms = placed(measured)
    for wrong in [copy atoms[1..], atoms + [atoms[0]]] {
      refusal = ann.put("{target}/entry", json.object().put("guesses", [atoms, wrong]).finish())
      expect refusal.text_at("error") == "wrong_atoms" and refusal.text_at("field") == "guesses[1]"
    }

    for (right, wrong) in [("O2", "O3"), (`"C"`, `"N"`), ("-1.2", "-10000.1"), ("-1.2", "1e999")] {
      expect ann.put("{target}/entry", entry_json([measured]).replace(right, wrong)).status() == 400
    }

    expect ann.get("{target}/entry").status() == 404
    expect enter(ann, target, [measured; 5]).status() == 200
  })
}

test "a missing or repeated atom is named by its label" {
  with_server(() => {
    (target, ann, atoms) = (open_target(), sign_up("ann"), placed(measured))
    for (wrong, reason) in [
      (copy atoms[..2], "O2 is missing"),
      (atoms + [atoms[1]], "C1 is there more than once"),
    ] {
      refusal = ann.put("{target}/entry", json.object().put("guesses", [wrong]).finish())
      expect refusal.text_at("message") == "guesses[0]: the target's atom {reason}"
    }
  })
}

test "whatever fails while teams enter at once, each acknowledged entry is kept" {
  with_server(() => {
    (target, teams, guesses) =
      (open_target(), [sign_up("ann"), sign_up("bo")], [measured, stretched])
    replies = simulate(() => tasks.map_index(2, at => enter(teams[at], target, [guesses[at]])))
    for at, reply in replies {
      if reply.end is :status(200) {
        expect teams[at].get("{target}/entry").json_at("guesses.0")
          == json.encode(placed(guesses[at]))
      }
    }
  })
}

test "after closing, a team gets its scores, its worst regions and its overlaps" {
  with_server(() => {
    (target, ann, bo) = (open_target(), sign_up("ann"), sign_up("bo"))
    _ = enter(ann, target, [[1.2, 0.0, 1.2], stretched])
    expect ann.get("{target}/score").text_at("error") == "not_scored"

    wait(hour + minute)
    scored = ann.get("{target}/score")
    expect scored.json_at("score") == "85.50"
    expect scored.json_at("interchangeable") == `[["O1","O2"]]`
    expect scored.json_at("guesses.0.marks.score") == "47.47"
    expect scored.json_at("guesses.0.worst_overlaps") == `[{"atoms":["O1","O2"],"depth":1.920}]`
    expect scored.json_at("guesses.1.worst_regions.0.mean_error") == "0.200"
    expect bo.get("{target}/score").status() == 404 and bo.get("{target}/entry").status() == 404
  })
}

test "every entry is scored, however they divide into batches" {
  team_count = each(25, 26, 51)
  with_server(() => {
    target = open_target()
    teams = List.filled_by(team_count, at => sign_up("team{at}"))
    for team in teams { _ = enter(team, target, [stretched]) }

    wait(hour + minute)
    for team in teams {
      expect team.get("{target}/score").json_at("score") == "90.00"
    }
  })
}

test "a round is scored even if the server was down at its deadline" {
  with_server(() => {
    (target, ann) = (open_target(), sign_up("ann"))
    _ = enter(ann, target, [stretched])
    kill()
    wait(2 * hour)
    start([])
    expect enter(ann, target, [measured]).status() == 409

    wait(minute)
    expect ann.get("{target}/score").json_at("score") == "90.00"
  })
}

test "whatever fails as teams race the deadline, just the entries that were kept are scored" {
  set_time_limit(5m)
  with_server(() => {
    (target, teams) = (open_target(), [sign_up("ann"), sign_up("bo"), sign_up("cy")])
    expect enter(teams[2], target, [stretched]).status() == 200
    closes = time.parse(deadline) else panic("this is a time")
    wait(closes - Clock.now() - 1ms)
    replies = simulate(() => {
      sent = tasks.map_index(2, at => {
        _ = tasks.sleep(1ms * at)
        enter(teams[at], target, [stretched])
      })

      wait(2s)
      sent
    })

    wait(15 * minute)
    for at, team in teams {
      is_kept = team.get("{target}/entry").status() == 200
      if at == 2 or replies[at].end is :status(200) { expect is_kept }
      scored = team.get("{target}/score")
      if is_kept {
        expect scored.json_at("score") == "90.00"
      } else {
        expect scored.status() == 404
      }
    }
  })
}

// Returns a round and its two targets. Ann does best on the first, but Bo and Cy enter both.
fn contested_round(curator: TestClient) -> (Text, Text, Text) {
  round = new_round(curator)
  (first, second) = (new_target(curator, round), new_target(curator, round, off_center(1)))
  _ = enter(sign_up("ann"), first, [measured])
  for team in [sign_up("bo"), sign_up("cy")] {
    for target in [first, second] { _ = enter(team, target, [stretched]) }
  }

  (round, first, second)
}

test "a closed round's ranking adds up each team's scores in that round" {
  with_server(() => {
    curator = log_in("curator")
    (round, _, _) = contested_round(curator)
    (other, empty) = (new_round(curator), new_round(curator))
    _ = enter(log_in("ann"), new_target(curator, other, off_center(2)), [stretched])
    _ = new_target(curator, other, off_center(3))  // Nobody enters this one.
    expect anonymous().get("{round}/ranking").text_at("error") == "not_scored"

    wait(hour + minute)
    expect ranking_of(round) == ["1 bo 180.00", "1 cy 180.00", "3 ann 100.00"]
    expect ranking_of(round, "?skip=1&limit=1") == ["1 cy 180.00"]
    expect ranking_of(round, "?skip=9").is_empty()
    expect ranking_of(other) == ["1 ann 90.00"] and ranking_of(empty).is_empty()
  })
}

test "a target whose shape became public is dropped for every team" {
  with_server(() => {
    (curator, earlier) = (log_in("curator"), "2027-02-01T00:00:00.000Z")
    (round, first, _) = contested_round(curator)
    ann = log_in("ann")
    expect disclose(ann, first, earlier).status() == 403
    expect disclose(curator, first, "2027-03-01T09:30:00Z").text_at("error") == "not_yet_public"
    expect disclose(curator, first, earlier).status() == 200
    expect disclose(curator, first, "2027-02-02T00:00:00Z").status() == 200
    expect anonymous().get(first).text_at("dropped.public_at") == earlier
    expect enter(ann, first, [measured]).text_at("error") == "dropped"

    wait(hour + minute)
    expect ann.get("{first}/score").text_at("error") == "dropped"
    expect ranking_of(round) == ["1 bo 90.00", "1 cy 90.00"]
  })
}

test "a disclosure that's found after closing counts only if it came before the deadline" {
  with_server(() => {
    curator = log_in("curator")
    (round, first, second) = contested_round(curator)
    wait(2 * hour)
    expect disclose(curator, second, deadline).text_at("error") == "after_deadline"
    expect ranking_of(round) == ["1 bo 180.00", "1 cy 180.00", "3 ann 100.00"]

    expect disclose(curator, second, "2027-03-01T09:59:59.999Z").status() == 200
    expect ranking_of(round) == ["1 ann 100.00", "2 bo 90.00", "2 cy 90.00"]
    expect log_in("bo").get("{second}/score").text_at("error") == "dropped"

    expect disclose(curator, first, "2027-03-01T10:30:00+01:00").status() == 200
    expect ranking_of(round).is_empty()
  })
}

test "scores and rankings agree with the plain version, in three dimensions" (seed: u32) {
  set_time_limit(5m)
  with_server(() => {
    var rng = random.new(seed)
    (curator, teams) = (log_in("curator"), [sign_up("ann"), sign_up("bo"), sign_up("cy")])

    // Most targets share a molecule, so that one's measurement or entries would fit another.
    (common, rare) = (random_molecule(edit rng, 6), random_molecule(edit rng, 4))
    var contests = [Contest(curator), Contest(curator)]
    for edit contest in contests {
      for molecule in [common, rare, common] { contest.add_target(edit rng, molecule) }
    }

    for (step_count, is_late) in [(24, false), (6, true)] {
      for _ in 0..step_count {
        (round, target, team) = (rng.below(2), rng.below(3), rng.below(3))
        match rng.below(16) {
          0 => contests[round].disclose(target)
          1 => {
            kill()
            start([])
          }
          else => contests[round].enter(edit rng, teams[team], target, is_late)
        }
      }

      wait(hour + minute)
      for contest in contests { contest.expect_results(teams) }
    }
  })
}

test "each team gets its own scores when two targets each take several batches" {
  with_server(() => {
    var rng = random.new(1), contest = Contest(log_in("curator"))
    teams = List.filled_by(30, at => sign_up("team{at}"))
    for target in 0..2 {
      contest.add_target(edit rng, molecule_of("N1-C1-C2-C3-C1"))
      for team in teams { contest.enter(edit rng, team, target) }
    }

    wait(hour + minute)
    contest.expect_results(teams)
  })
}

// Two entries for ethanol, with one guess and with two.
fn rival_entries(team: TestClient, target: Str) -> List<Call> {
  [
    json_entry(team, target, "C1-C2-O3", [ethanol().positions]),
    file_entry(team, target, ethanol_file.repeat(2)),
  ]
}

// A scene can't tell which of two requests was received first. test/last_entry.stet can.
test "of two entries at once, one is sealed, and the other changes nothing if it's overtaken" {
  with_server(() => {
    (curator, ann) = (log_in("curator"), sign_up("ann"))
    target = add_file(curator, new_round(curator), ethanol_file)
    replies = simulate(only: [], () => send_at_once(rival_entries(ann, target)))
    guess_count = ann.get("{target}/entry").int_at("guesses.size")
    expect replies[guess_count - 1].status() == 200
    for reply in replies {
      if reply.status() != 200 { expect_refusal(reply, 409, "superseded") }
    }
  })
}

test "whatever fails, an entry is superseded only by one that's kept" {
  with_server(() => {
    (curator, ann) = (log_in("curator"), sign_up("ann"))
    target = add_file(curator, new_round(curator), ethanol_file)
    replies = simulate(() => send_at_once(rival_entries(ann, target)))
    for at, reply in replies {
      if reply.end is :status(409) {
        expect ann.get("{target}/entry").int_at("guesses.size") == [2, 1][at]
      }
    }
  })
}

test "an entry isn't overtaken by a refused one, another team's or one for another target" {
  with_server(() => {
    (curator, ann, bo) = (log_in("curator"), sign_up("ann"), sign_up("bo"))
    round = new_round(curator)
    (target, other) = (add_file(curator, round, ethanol_file), new_target(curator, round))
    calls = [
      file_entry(ann, target, ethanol_file.repeat(2)),
      json_entry(ann, target, "C1-C2", [ethanol().positions]),
      json_entry(bo, target, "C1-C2-O3", [ethanol().positions]),
      ann.new_request("PUT", "{other}/entry", entry_json([measured])),
    ]

    replies = simulate(only: [], () => send_at_once(calls))
    expect replies.map(reply => reply.status()) == [200, 400, 200, 200]
    expect ann.get("{target}/entry").int_at("guesses.size") == 2
  })
}

test "an entry replaces one from before a restart, even if the clock was set back" {
  with_server(() => {
    (target, ann) = (open_target(), sign_up("ann"))
    for _ in 0..3 { expect enter(ann, target, [measured]).status() == 200 }
    kill()
    start([])
    for guess in [stretched, measured] {
      move_clock(-10 * minute)
      expect enter(ann, target, [guess]).status() == 200
      expect ann.get("{target}/entry").json_at("guesses") == json.encode([placed(guess)])
    }
  })
}

// Each line has two atoms and their depth.
fn warnings_in(reply: Reply) -> List<List<Text>> {
  expect reply.status() == 200
  json.decode<List<List<Overlap>>>(reply.json_at("overlaps"))
    .map(list => list.map(overlap => "{overlap.atoms.0} {overlap.atoms.1} {overlap.depth}"))
}

test "a team is warned of overlaps as it enters, and the entry is scored all the same" {
  with_server(() => {
    (curator, ann) = (log_in("curator"), sign_up("ann"))
    round = new_round(curator)
    counted = add_file(curator, round, ethanol_file)
    sound: Positions = [[0.0, 0.0, 0.0], [0.0, 0.0, 1.54], [1.3, 0.0, 2.1]]
    receipt = enter_at(ann, counted, "C1-C2-O3", [sound])
    expect receipt.status() == 200 and receipt.json_at("overlaps") == "[[]]"
    expect receipt.text_at("submitted_at") == ann.get("{counted}/entry").text_at("submitted_at")

    squeezed: List<Positions> = [
      [[0.912, 0.0, 0.0], [0.0; 3], [-1.43, 0.0, 0.0]],
      [[0.9116, 0.0, 0.0], [0.0; 3], [-1.43, 0.0, 0.0]],
      [[0.911, 0.0, 0.0], [0.0; 3], [-1.43, 0.0, 0.0]],
    ]
    expect enter_at(ann, counted, "C1-C2-O3", squeezed).json_at("overlaps")
      == `[[],[],[{"atoms":["C1","C2"],"depth":0.001}]]`

    blank = enter_file(ann, counted, ann.get("{counted}/molecule.sdf").body)
    expect blank.json_at("labels") == `[["C1","C2","O3",null,null,null,null,null,null]]`
    expect warnings_in(blank) == [["C1 O3 2.020", "C1 C2 0.912", "C2 O3 0.852"]]

    listed = add_file(curator, round, ethanol_file, "listed")
    expect warnings_in(enter_file(ann, listed, ann.get("{listed}/molecule.sdf").body)) == [
      [
        "C1 O3 2.020", "C1 H7 1.670", "C1 H8 1.670", "C1 H9 1.670", "C2 H4 1.670",
        "C2 H5 1.670", "C2 H6 1.670", "C2 H9 1.670", "O3 H4 1.570", "O3 H5 1.570",
      ],
    ]

    bent: Positions = [[1.5, 0.0, 0.0], [0.0, 0.0, 0.0], [0.6, 1.2, 0.0]]
    file = [bent, sound].map(guess => ethanol_sketch().placed_at(guess).reversed().file()).join("")
    warned = `[[{"atoms":["C1","O3"],"depth":0.520}],[]]`
    expect enter_file(ann, counted, file).json_at("overlaps") == warned
    refusal = enter_at(ann, counted, "C1-C2", [copy bent[..2]])
    expect_refusal(refusal, 400, "wrong_atoms")
    expect not refusal.contains("overlaps")

    kill()
    start([])
    stored = ann.get("{counted}/entry")
    expect stored.json_at("overlaps") == warned
    expect stored.json_at("guesses")
      == json.encode([bent, sound].map(guess => Offer("C1-C2-O3", [], guess).lines()))

    chain = List.filled_by(256, at => "C{at + 1}").join("-")
    zigzag = alkane(256).atoms[..256].map(atom => atom.position)
    long = Offer(chain, [3] + List.filled(254, 2) + [3], zigzag).expect_added(curator, round)
    collapsed: Positions = List.filled(256, [0.0; 3])
    expect warnings_in(enter_at(ann, long, chain, List.filled(5, collapsed)))
      == List.filled(5, List.filled_by(10, at => "C1 C{at + 3} 2.120"))

    wait(hour + minute)
    expect ann.get("{counted}/entry").body == stored.body
    scored = ann.get("{counted}/score")
    expect scored.json_at("guesses.0.marks")
      == `{"score":78.49,"accuracy":83.69,"overlap_penalty":5.20}`
    expect scored.json_at("guesses.0.worst_overlaps") == `[{"atoms":["C1","O3"],"depth":0.520}]`
    expect scored.json_at("guesses.1.marks.score") == "97.75" and scored.json_at("score") == "92.86"
  })
}

test "a warning doesn't give away a measured distance that's inside the usual limit" {
  // Unbonded oxygens usually overlap under 1.92 Å. For the score, these do under 1.8 Å or 1.6 Å.
  cases: List<(clients.Line, Str)> = [
    (measured, `[{"atoms":["O1","O2"],"depth":0.200}]`),
    ([-0.9, 0.0, 0.9], `[{"atoms":["O1","O2"],"depth":0.080}]`),
    ([-0.8, 0.0, 0.8], "[]"),
  ]
  with_server(() => {
    (curator, ann) = (log_in("curator"), sign_up("ann"))
    round = new_round(curator)
    targets = cases.map(((line, _)) => new_target(curator, round, line))
    file = Sketch("O C O", path_of(3), [])
      .placed_at([[0.0; 3], [0.86, 0.0, 0.0], [1.72, 0.0, 0.0]])
      .file()

    for target in targets {
      expect warnings_in(enter_file(ann, target, file)) == [["O1 O2 0.200"]]
      expect warnings_in(enter(ann, target, [[0.0, 0.86, 1.72]])) == [["O1 O2 0.200"]]
      expect warnings_in(ann.get("{target}/entry")) == [["O1 O2 0.200"]]
    }

    wait(hour + minute)
    for at, target in targets {
      expect warnings_in(ann.get("{target}/entry")) == [["O1 O2 0.200"]]
      expect ann.get("{target}/score").json_at("guesses.0.worst_overlaps") == cases[at].1
    }
  })
}

// The next tests find each route by themselves, and copy the requests that are sent here.
fn set_up_team(name: Str) -> Customer {
  (team, spare, curator) = (sign_up(name), log_in(name), log_in("curator"))
  step = 2 * curator.get("/rounds").int_at("rounds.size")  // Each call needs new measurements.
  soon = post_round(curator, "{Clock.now() + 1s}").text_at("id")
  _ = enter(team, new_target(curator, "/rounds/{soon}", off_center(step)), [stretched])
  dropped = new_target(curator, "/rounds/{soon}", off_center(step + 1))
  _ = disclose(curator, dropped, "2027-02-01T00:00:00Z")
  wait(3s)
  open_round = new_round(curator)
  still_open = new_target(curator, open_round, off_center(step + 2))
  _ = enter(team, still_open, [measured, stretched])
  file = ethanol_file.replace("1.5120", (1.5 + 0.01 * F64(step)).to_fixed(4))
  _ = enter_file(team, add_file(curator, open_round, file), file)
  Customer {
    people: [team],
    staff: [curator],
    staff_only: ["POST /rounds/*", "GET /rounds/:round_id/targets/:target_id/measurement"],
    leavers: [(spare, spare.new_request("POST", "/logout", ""))],
  }
}

const public_routes: List<Text> = [
  "GET /rounds",
  "GET /rounds/:round_id/ranking",
  "GET /rounds/:round_id/targets",
  "GET /rounds/:round_id/targets/:target_id",
  "GET /rounds/:round_id/targets/:target_id/measurement.sdf",
  "GET /rounds/:round_id/targets/:target_id/molecule.sdf",
]

test "each route keeps teams apart" {
  set_time_limit(5m)

  // Every team enters for the same targets.
  var allowed: List<access_test.Exception> = [
    :shared_input("/rounds/*", "round_id"),
    :shared_input("/rounds/*", "target_id"),
  ]
  for route in public_routes { allowed += [:shared(route), :outlives_removal(route)] }
  access_test.run(with_server, set_up_team, allowed)
}

test "no sequence of requests breaks a rule" (seed: request_search.Seed) {
  request_search.run(with_server, seed, set_up_team)
}
