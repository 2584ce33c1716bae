// Measurements and guesses stay secret. Most of these scenes are played twice, with different
// secrets, and outsiders have to get the same replies from every route.
import json
import server/scenarios { anonymous, hour, minute, move_clock, TestClient, wait }
import server/two_worlds
import /test/sketches { Sketch }
import ../sample_files { ethanol_file }
import ./clients {
  disclose, enter, enter_file, log_in, new_round, new_target, open_target, placed, post_file,
  post_round, ranking_of, sign_up, with_server,
}
import ./offers { dioxide, measured, off_center, stretched }

with scenarios

// two_worlds can't make up a file. This one is lopsided, so its two matches aren't equally close.
fn try_files(outsider: TestClient, target: Str) {
  lopsided =
    Sketch("C O O", [(0, 1), (0, 2)], []).placed_at([[0.0; 3], [1.3, 0.0, 0.0], [-1.1, 0.0, 0.0]])
  _ = enter_file(outsider, target, lopsided.file())
  _ = post_file(outsider, target.cut_text("/targets/").0, ethanol_file)
}

test "nothing that a team can ask for depends on a withheld measurement" {
  set_time_limit(5m)
  two_worlds.run(with_server, worlds => {
    (curator, ann) = (log_in("curator"), sign_up("ann"))
    round = new_round(curator)
    created = worlds.secretly_either(
      owner: curator,
      outsiders: [ann, anonymous()],
      () => dioxide().send(curator, round),
      () => dioxide([-1.1, 0.0, 1.3]).send(curator, round),
    )

    target = "{round}/targets/{created.text_at("id")}"
    for outsider in [ann, anonymous()] {
      _ = enter(outsider, target, [measured])
      try_files(outsider, target)
    }
  })
}

test "a measurement stays withheld when its target is dropped, or an earlier round closes" {
  set_time_limit(5m)
  is_dropped = each(true, false)
  two_worlds.run(with_server, worlds => {
    (curator, ann) = (log_in("curator"), sign_up("ann"))
    earlier = post_round(curator, "2027-03-01T09:30:00Z").text_at("id")
    _ = enter(ann, new_target(curator, "/rounds/{earlier}", off_center(1)), [stretched])

    round = new_round(curator)
    created = worlds.secretly_either(
      owner: curator,
      outsiders: [ann, anonymous()],
      () => dioxide().send(curator, round),
      () => dioxide([-0.5, 0.0, 1.3]).send(curator, round),
    )

    // The second guess overlaps, by depths that the score would take from that second measurement.
    target = "{round}/targets/{created.text_at("id")}"
    expect enter(ann, target, [measured, [0.0; 3]]).status() == 200
    if is_dropped {
      expect disclose(curator, target, "2027-02-01T00:00:00Z").status() == 200
    }

    wait(45 * minute)
    expect ranking_of("/rounds/{earlier}") == ["1 ann 90.00"]
    _ = enter(ann, target, [measured])
    try_files(ann, target)
  })
}

test "closing reveals the measurement, and setting the clock back doesn't let anyone copy it" {
  with_server(() => {
    (target, ann) = (open_target(), sign_up("ann"))
    wait(59 * minute)
    expect not ann.get(target).contains("measurement")

    wait(2 * minute)
    expect anonymous().get(target).json_at("measurement") == json.encode(placed(measured))
    move_clock(-30 * minute)
    expect enter(ann, target, [measured]).text_at("error") == "closed"
  })
}

test "nobody else can tell that a team has entered, even a curator" {
  set_time_limit(5m)
  two_worlds.run(with_server, worlds => {
    (target, ann, bo) = (open_target(), sign_up("ann"), sign_up("bo"))
    outsiders = [bo, log_in("curator"), anonymous()]
    _ = worlds.secretly(owner: ann, outsiders, () => enter(ann, target, [measured]))
    for outsider in outsiders { try_files(outsider, target) }
    _ = enter(bo, target, [stretched])
  })
}

test "after closing, others learn a team's score and nothing else about its guesses" {
  set_time_limit(5m)
  two_worlds.run(with_server, worlds => {
    (curator, ann, bo) = (log_in("curator"), sign_up("ann"), sign_up("bo"))
    round = new_round(curator)
    target = new_target(curator, round)

    // Both score 90, but they differ in size, in the best guess and its rank, and in overlaps.
    _ = worlds.secretly_either(
      owner: ann,
      outsiders: [bo, curator, anonymous()],
      () => enter(ann, target, [stretched]),
      () => enter(ann, target, [[1.2, 0.0, 1.2], [0.0, 4.0, 9.0], measured]),
    )

    for outsider in [bo, curator] { try_files(outsider, target) }
    _ = enter(bo, target, [stretched])
    wait(hour + minute)
    expect ranking_of(round) == ["1 ann 90.00", "1 bo 90.00"]
  })
}

test "an entry for a dropped target leaves no trace after closing" {
  set_time_limit(5m)
  delay = each(0, 61) * minute
  two_worlds.run(with_server, worlds => {
    (target, curator, ann, bo) = (open_target(), log_in("curator"), sign_up("ann"), sign_up("bo"))
    outsiders = [bo, curator, anonymous()]
    _ = worlds.secretly(owner: ann, outsiders, () => enter(ann, target, [measured]))
    for outsider in outsiders { try_files(outsider, target) }
    _ = enter(bo, target, [stretched])
    wait(delay)
    expect disclose(curator, target, "2027-02-01T00:00:00Z").status() == 200
    wait(hour + minute)
  })
}
