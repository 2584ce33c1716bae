fn tally(team: Str, scores: [Score]) -> Tally {
  Tally { team, scores: scores.map(score => TargetScore { target: "t", score }) }
}

expect standings([]).is_empty()

test "teams are ranked by their totals, and those that tie share a rank" {
  rows = standings([
    tally("ann", [99.99]),
    tally("bo", [50, 50]),
    tally("cy", [60, 60]),
    tally("di", [100]),
  ])
  expect rows.map(row => "{row.rank} {row.team} {row.total}")
    == ["1 cy 120.00", "2 bo 100.00", "2 di 100.00", "4 ann 99.99"]
}
