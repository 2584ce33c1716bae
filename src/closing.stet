// Closes each round at its deadline.
import server/http
import server/jobs
import server/saved_state { Tx }
import ./state { database, State }

pub fn add_jobs(edit router: http.Router<Text>) {
  router.background(
    () => jobs.when_due(database, state => state.rounds.times(it => it.closes), close)
  )
}

fn close(edit state: State, edit _tx: Tx, round_id: Str) {
  _ = state.rounds.update(round_id, round => { round.is_closed = true })
}
