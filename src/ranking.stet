// Ranks teams by their total score.
import json { Json }
import ./scoring { Points, Score }

pub data TargetScore is Json { target: Text, score: Score }

// A team's scores. A target that it didn't enter earns nothing.
pub data Tally { team: Text, scores: List<TargetScore> }

pub data Standing is Json { rank: Int, team: Text, total: Points, scores: List<TargetScore> }

// The best team comes first. Teams that tie share a rank, as in 1, 2, 2, 4.
pub fn standings(tallies: [Tally]) -> List<Standing> {
  claim result.size == tallies.size
  claim every tally in tallies {
    any row in result {
      row.team == tally.team
        and row.scores == tally.scores
        and row.total == tally.scores.sum(it => it.score)
    }
  }

  claim every row in result {
    row.rank == 1 + result.count(other => other.total > row.total)
  }

  claim every at in 1..result.size { result[at - 1].total >= result[at].total }

  claim every a in result {
    every b in result { (a.total > b.total) == (a.rank < b.rank) }
  }

  var rows = tallies.map(tally => {
    Standing {
      rank: 1,
      team: tally.team,
      total: tally.scores.sum(it => it.score),
      scores: tally.scores,
    }
  })

  rows.sort_by(row => -row.total)
  for at in 0..rows.size {
    invariant every i in 0..at {
      every j in 0..rows.size { (rows[j].total > rows[i].total) == (j < rows[i].rank - 1) }
    }

    is_tied = at > 0 and rows[at].total == rows[at - 1].total
    rows[at].rank = if is_tied { rows[at - 1].rank } else { at + 1 }
  }

  prove every row in rows { row.rank == 1 + rows.count(other => other.total > row.total) } by {
    count_of_leaders(rows, row.total, row.rank - 1)
  }

  rows
}

proof fn count_of_leaders(rows: [Standing], total: Points, leaders: Int) {
  require 0 <= leaders <= rows.size
  require every at, row in rows { (row.total > total) == (at < leaders) }

  claim rows.count(row => row.total > total) == leaders
}
