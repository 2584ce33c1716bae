// The routes that show scores.
import error
import json { Json }
import server/http { Request, SignedIn }
import server/verbs { Verbs }
import ./access
import ./feedback { GuessReport }
import ./molecule { Label }
import ./scoring { Score }
import ./state { database }

pub fn add_routes(edit router: http.Router<Text>) {
  router.read("GET /rounds/:round_id/targets/:target_id/score", show_score)
}

fn not_scored() -> error.Error {
  error.conflict("scores are worked out after the deadline", code: "not_scored")
}

data ScoreView is Json {
  score: Score,
  interchangeable: List<List<Label>>,
  guesses: List<GuessReport>,
}

fn show_score(team: SignedIn<Text>, request: Request, round_id: Str, target_id: Str) -> ScoreView {
  database.read(request, state => {
    target = state.target((round_id, target_id))
    if not target.is_scored { fail not_scored() }

    scorecard = error.found(state.scorecards.get((round_id, target_id, team.id)))
    ScoreView {
      score: scorecard.score,
      interchangeable: target.interchangeable,
      guesses: access.own(team, scorecard.reports),
    }
  })
}
