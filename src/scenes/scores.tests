// Scoring a round's entries, once it has closed.
import random
import tasks
import time
import server/scenarios { hour, kill, minute, start, wait }
import ../model { Positions }
import ../shapes { scaled }
import ../samples { molecule_of, random_molecule }
import ./clients {
  deadline, enter, enter_json, log_in, new_round, open_target, sign_up, with_server,
}
import ./contest { Contest }
import ./offers { measured, Offer, stretched }

with scenarios

test "after closing, a team gets its scores, its worst regions and its overlaps" {
  with_server(() => {
    (target, ann, bo) = (open_target(), sign_up("ann"), sign_up("bo"))
    _ = enter(ann, target, [[1.2, 0.0, 1.2], stretched])
    expect ann.get("{target}/score").text_at("error") == "not_scored"

    wait(hour + minute)
    scored = ann.get("{target}/score")
    expect scored.json_at("score") == "85.50"
    expect scored.json_at("interchangeable") == `[["O1","O2"]]`
    expect scored.json_at("guesses.0.marks.score") == "47.47"
    expect scored.json_at("guesses.0.worst_overlaps") == `[{"atoms":["O1","O2"],"depth":1.920}]`
    expect scored.json_at("guesses.1.worst_regions.0.mean_error") == "0.200"
    expect bo.get("{target}/score").status() == 404 and bo.get("{target}/entry").status() == 404
  })
}

// Mg32O32, as a 4 × 4 × 4 grid of alternating atoms that are bonded to their neighbors.
fn magnesium_oxide() -> Offer {
  cells = List.filled_by(64, at => [at / 16, at / 4 % 4, at % 4])
  labels = List.filled_by(64, at => if cells[at].sum() % 2 == 0 { "Mg{at}" } else { "O{at}" })
  var chains = copy labels
  for at, cell in cells {
    for axis, step in [16, 4, 1] {
      if cell[axis] < 3 { chains.push("{labels[at]}-{labels[at + step]}") }
    }
  }

  grid: Positions = cells.map(cell => [F64(cell[0]), F64(cell[1]), F64(cell[2])])
  Offer(chains.join(" "), [0], scaled(grid, 2.1))
}

test "a slightly small guess at a cluster loses much, since a measured limit has no slack" {
  with_server(() => {
    (curator, ann, cluster) = (log_in("curator"), sign_up("ann"), magnesium_oxide())
    target = cluster.expect_added(curator, new_round(curator))
    guesses = [0.99, 1.01].map(factor => cluster.lines_at(scaled(cluster.positions, factor)))
    expect enter_json(ann, target, guesses).status() == 200

    wait(hour + minute)
    scored = ann.get("{target}/score")
    expect scored.json_at("guesses.0.marks")
      == `{"score":65.20,"accuracy":97.27,"overlap_penalty":32.07}`
    expect scored.json_at("guesses.1.marks")
      == `{"score":97.27,"accuracy":97.27,"overlap_penalty":0.00}`
    expect scored.json_at("score") == "92.41"
  })
}

test "a mirror image gets full marks" {
  with_server(() => {
    (curator, ann) = (log_in("curator"), sign_up("ann"))
    offer = Offer(
      "C1-F2 C1-Cl3 C1-Br4",
      [1],
      [[0.0, 0.0, 0.0], [1.35, 0.0, 0.0], [-0.59, 1.66, 0.0], [-0.64, -0.91, 1.57]],
    )
    target = offer.expect_added(curator, new_round(curator))
    mirrored = offer.lines_at(offer.positions.map(at => [-at[0], at[1], at[2]]))
    expect enter_json(ann, target, [mirrored]).status() == 200

    wait(hour + minute)
    expect ann.get("{target}/score").json_at("score") == "100.00"
  })
}

test "every entry is scored, however they divide into batches" {
  team_count = each(25, 26, 51)
  with_server(() => {
    target = open_target()
    teams = List.filled_by(team_count, at => sign_up("team{at}"))
    for team in teams { _ = enter(team, target, [stretched]) }

    wait(hour + minute)
    for team in teams {
      expect team.get("{target}/score").json_at("score") == "90.00"
    }
  })
}

test "each team gets its own scores when two targets each take several batches" {
  with_server(() => {
    var rng = random.new(1), contest = Contest(log_in("curator"))
    teams = List.filled_by(30, at => sign_up("team{at}"))
    for target in 0..2 {
      contest.add_target(edit rng, molecule_of("N1-C1-C2-C3-C1"))
      for team in teams { contest.enter(edit rng, team, target) }
    }

    wait(hour + minute)
    contest.expect_results(teams)
  })
}

test "a round is scored even if the server was down at its deadline" {
  with_server(() => {
    (target, ann) = (open_target(), sign_up("ann"))
    _ = enter(ann, target, [stretched])
    kill()
    wait(2 * hour)
    start([])
    expect enter(ann, target, [measured]).status() == 409

    wait(minute)
    expect ann.get("{target}/score").json_at("score") == "90.00"
  })
}

test "whatever fails as teams race the deadline, just the entries that were kept are scored" {
  set_time_limit(5m)
  with_server(() => {
    (target, teams) = (open_target(), [sign_up("ann"), sign_up("bo"), sign_up("cy")])
    expect enter(teams[2], target, [stretched]).status() == 200
    closes = time.parse(deadline) else panic("this is a time")
    wait(closes - Clock.now() - 1ms)
    replies = simulate(() => {
      sent = tasks.map_index(2, at => {
        _ = tasks.sleep(1ms * at)
        enter(teams[at], target, [stretched])
      })

      wait(2s)
      sent
    })

    wait(15 * minute)
    for at, team in teams {
      is_kept = team.get("{target}/entry").status() == 200
      if at == 2 or replies[at].end is :status(200) { expect is_kept }
      scored = team.get("{target}/score")
      if is_kept {
        expect scored.json_at("score") == "90.00"
      } else {
        expect scored.status() == 404
      }
    }
  })
}

test "scores and rankings agree with the plain version, in three dimensions" (seed: u32) {
  set_time_limit(5m)
  with_server(() => {
    var rng = random.new(seed)
    (curator, teams) = (log_in("curator"), [sign_up("ann"), sign_up("bo"), sign_up("cy")])

    // Most targets share a molecule, so that one's measurement or entries would fit another.
    (common, rare) = (random_molecule(edit rng, 6), random_molecule(edit rng, 4))
    var contests = [Contest(curator), Contest(curator)]
    for edit contest in contests {
      for molecule in [common, rare, common] { contest.add_target(edit rng, molecule) }
    }

    for (step_count, is_late) in [(24, false), (6, true)] {
      for _ in 0..step_count {
        (round, target, team) = (rng.below(2), rng.below(3), rng.below(3))
        match rng.below(16) {
          0 => contests[round].disclose(target)
          1 => {
            kill()
            start([])
          }
          else => contests[round].enter(edit rng, teams[team], target, is_late)
        }
      }

      wait(hour + minute)
      for contest in contests { contest.expect_results(teams) }
    }
  })
}
