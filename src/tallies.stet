// Gathers the scores that count toward a round's ranking.
part of results

fn scores_by_team(state: State, round_id: Str) -> Map<Text, List<TargetScore>> {
  // There's a ranking just when the round has closed, and no target is waiting to be scored.
  claim succeeds
    == (state.rounds.row(round_id)?.is_closed == true
      and every target_id: Text { not is_waiting(state, (round_id, target_id)) })

  // No team gets anything for a dropped target.
  claim if succeeds {
    every _, own in result {
      every earned in own {
        state.targets.row((round_id, earned.target))?.dropped is none
      }
    }
  }

  // A team gets its own stored score for each other target, once, and nothing else.
  claim if succeeds {
    every team: Text {
      every score: TargetScore {
        times_listed(result, team, score) == times_earned(state, round_id, team, score)
      }
    }
  }

  // A team with no score that counts isn't listed.
  claim if succeeds {
    every _, own in result { own.size > 0 }
  }

  if not state.round(round_id).is_closed { fail not_scored() }

  var scores = Map<Text, List<TargetScore>>()
  keys = targets_of(state, round_id)
  for done, key in keys {
    invariant every earlier in keys[..done] { not is_waiting(state, earlier) }
    invariant every team: Text {
      every score: TargetScore {
        if keys[..done].has((round_id, score.target)) {
          times_listed(scores, team, score) == times_earned(state, round_id, team, score)
        } else {
          times_listed(scores, team, score) == 0
        }
      }
    }

    target = state.target(key)
    if target.dropped is not none { continue }
    if not target.is_scored { fail not_scored() }
    add_scores(edit scores, state, key)
  }

  prove every team, own in scores {
    every score in own {
      0 < times_listed(scores, team, score) <= times_earned(state, round_id, team, score)
    }
  }

  scores
}

fn targets_of(state: State, round_id: Str) -> List<TargetKey> {
  claim every key: TargetKey {
    result.has(key) == (key.0 == round_id and state.targets.row(key) is not none)
  }

  claim every j in 0..result.size {
    every i in 0..j { result[i] != result[j] }
  }

  state.targets.all().under(round_id).keys()
}

fn add_scores(edit scores: Map<Text, List<TargetScore>>, state: State, key: TargetKey) {
  claim every team: Text {
    every score: TargetScore {
      times_listed(scores, team, score) - times_listed(old scores, team, score)
        == if score.target == key.1 { times_stored(state, key.0, team, score) } else { 0 }
    }
  }

  claim if (every _, own in old scores { own.size > 0 }) {
    every _, own in scores { own.size > 0 }
  }

  for row in state.scorecards.all().under(key) {
    invariant every team: Text {
      every score: TargetScore {
        is_done = score.target == key.1 and not _rest.rows_left().has((key.0, key.1, team))
        times_listed(scores, team, score) - times_listed(old scores, team, score)
          == if is_done { times_stored(state, key.0, team, score) } else { 0 }
      }
    }

    (_, _, team) = row.key()
    scores.get_or_insert(team, []).push(TargetScore { target: key.1, score: row.value().score })
  }
}

spec fn is_waiting(state: State, key: TargetKey) -> Bool {
  state.targets.row(key) is some(target) and target.dropped is none and not target.is_scored
}

spec fn times_listed(scores: Map<Text, List<TargetScore>>, team: Str, score: TargetScore) -> Int {
  if scores.get(team) is some(own) { own.count_of(score) } else { 0 }
}

spec fn times_stored(state: State, round_id: Str, team: Str, score: TargetScore) -> Int {
  if state.scorecards.row((round_id, score.target, team))?.score == score.score { 1 } else { 0 }
}

spec fn times_earned(state: State, round_id: Str, team: Str, score: TargetScore) -> Int {
  counts = state.targets.row((round_id, score.target)) is some(target) and target.dropped is none
  if counts { times_stored(state, round_id, team, score) } else { 0 }
}
