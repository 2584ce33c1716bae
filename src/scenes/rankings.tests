// A round's ranking, and the targets that are dropped from it.
import server/scenarios { anonymous, hour, minute, TestClient, wait }
import ./clients {
  deadline, disclose, enter, log_in, new_round, new_target, ranking_of, sign_up, with_server,
}
import ./offers { measured, off_center, stretched }

with scenarios

// Returns a round and its two targets. Ann does best on the first, but Bo and Cy enter both.
fn contested_round(curator: TestClient) -> (Text, Text, Text) {
  round = new_round(curator)
  (first, second) = (new_target(curator, round), new_target(curator, round, off_center(1)))
  _ = enter(sign_up("ann"), first, [measured])
  for team in [sign_up("bo"), sign_up("cy")] {
    for target in [first, second] { _ = enter(team, target, [stretched]) }
  }

  (round, first, second)
}

test "a closed round's ranking adds up each team's scores in that round" {
  with_server(() => {
    curator = log_in("curator")
    (round, _, _) = contested_round(curator)
    (other, empty) = (new_round(curator), new_round(curator))
    _ = enter(log_in("ann"), new_target(curator, other, off_center(2)), [stretched])
    _ = new_target(curator, other, off_center(3))  // Nobody enters this one.
    expect anonymous().get("{round}/ranking").text_at("error") == "not_scored"

    wait(hour + minute)
    expect ranking_of(round) == ["1 bo 180.00", "1 cy 180.00", "3 ann 100.00"]
    expect ranking_of(round, "?skip=1&limit=1") == ["1 cy 180.00"]
    expect ranking_of(round, "?skip=9").is_empty()
    expect ranking_of(other) == ["1 ann 90.00"] and ranking_of(empty).is_empty()
  })
}

test "a target whose shape became public is dropped for every team" {
  with_server(() => {
    (curator, earlier) = (log_in("curator"), "2027-02-01T00:00:00.000Z")
    (round, first, _) = contested_round(curator)
    ann = log_in("ann")
    expect disclose(ann, first, earlier).status() == 403
    expect disclose(curator, first, "2027-03-01T09:30:00Z").text_at("error") == "not_yet_public"
    expect disclose(curator, first, earlier).status() == 200
    expect disclose(curator, first, "2027-02-02T00:00:00Z").status() == 200
    expect anonymous().get(first).text_at("dropped.public_at") == earlier
    expect enter(ann, first, [measured]).text_at("error") == "dropped"

    wait(hour + minute)
    expect ann.get("{first}/score").text_at("error") == "dropped"
    expect ranking_of(round) == ["1 bo 90.00", "1 cy 90.00"]
  })
}

test "a disclosure that's found after closing counts only if it came before the deadline" {
  with_server(() => {
    curator = log_in("curator")
    (round, first, second) = contested_round(curator)
    wait(2 * hour)
    expect disclose(curator, second, deadline).text_at("error") == "after_deadline"
    expect ranking_of(round) == ["1 bo 180.00", "1 cy 180.00", "3 ann 100.00"]

    expect disclose(curator, second, "2027-03-01T09:59:59.999Z").status() == 200
    expect ranking_of(round) == ["1 ann 100.00", "2 bo 90.00", "2 cy 90.00"]
    expect log_in("bo").get("{second}/score").text_at("error") == "dropped"

    expect disclose(curator, first, "2027-03-01T10:30:00+01:00").status() == 200
    expect ranking_of(round).is_empty()
  })
}
