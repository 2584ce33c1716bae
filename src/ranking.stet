// Ranks teams by their total score.
import json { Json }
import ./scoring { Points, Score }

pub data TargetScore is Json { target: Text, score: Score }

// A team's scores. A target that it didn't enter earns nothing.
pub data Tally { team: Text, scores: List<TargetScore> }

pub data Standing is Json { rank: Int, team: Text, total: Points, scores: List<TargetScore> }

// The best team comes first. Teams that tie share a rank, as in 1, 2, 2, 4.
pub fn standings(tallies: [Tally]) -> List<Standing> {
  var rows = tallies.map(tally => {
    Standing {
      rank: 1,
      team: tally.team,
      total: tally.scores.sum(it => it.score),
      scores: tally.scores,
    }
  })

  rows.sort_by(row => -row.total)
  for at in 1..rows.size {
    rows[at].rank = if rows[at].total == rows[at - 1].total { rows[at - 1].rank } else { at + 1 }
  }

  rows
}
