// The routes that show scores and rankings.
import error
import json { Json }
import server/http { Anyone, Request, SignedIn }
import server/private_rows
import server/verbs { Verbs }
import ./access
import ./feedback { GuessReport }
import ./molecule { Label }
import ./ranking { Standing, Tally, TargetScore }
import ./route_limits
import ./scoring { Score }
import ./state { database, State, TargetKey }

part tallies

pub fn add_routes(edit router: http.Router<Text>) {
  router.read("GET /rounds/:round_id/targets/:target_id/score", show_score)
  router.read("GET /rounds/:round_id/ranking", show_ranking)
}

fn not_scored() -> error.Error {
  error.conflict("scores are worked out after the deadline", code: "not_scored")
}

pub data ScoreView is Json {
  score: Score,
  interchangeable: List<List<Label>>,
  guesses: List<GuessReport>,
}

fn show_score(team: SignedIn<Text>, request: Request, round_id: Str, target_id: Str) -> ScoreView {
  database.read(request, state => score_view(state, team, (round_id, target_id)))
}

pub fn score_view(state: State, team: SignedIn<Text>, key: TargetKey) -> ScoreView {
  target = state.target(key)
  target.check_not_dropped()
  if not target.is_scored { fail not_scored() }

  scorecard = error.found(state.scorecards.get((key.0, key.1, team.id)))
  ScoreView {
    score: scorecard.score,
    interchangeable: target.interchangeable,
    guesses: access.own(team, scorecard.reports),
  }
}

data Wanted is http.Query { skip: Size = 0, limit: route_limits.PageSize = 50 }
data RankingView is Json { team_count: Int, ranking: List<Standing> }

// The ranking isn't stored, so a target that's dropped after closing leaves it at once.
fn show_ranking(_: Anyone, request: Request, round_id: Str, wanted: Wanted) -> RankingView {
  // It opens no measurement, guess or report.
  claim never uses private_rows.read_as

  scores = database.read(request, state => scores_by_team(state, round_id))
  rows =
    request.compute(() => ranking.standings(scores.map((team, own) => Tally { team, scores: own })))
  teams = database.members()
  page = rows[min(wanted.skip, rows.size)..].first_items(wanted.limit).map(row => {
    Standing { ..row, team: teams.get(row.team)?.name else panic("teams are never removed") }
  })

  RankingView { team_count: rows.size, ranking: page }
}
