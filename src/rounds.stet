// The routes that announce rounds.
import error
import json { Json }
import server/http { Anyone, Created, Reply, Request, Response, Staff }
import server/verbs { Verbs }
import ./route_limits
import ./state { database, Name, Round }

pub fn add_routes(edit router: http.Router<Text>) {
  router.write("POST /rounds", create)
  router.read("GET /rounds", list)
}

data RoundView is Json { id: Text, name: Text, deadline: Moment }

fn view(id: Str, round: Round) -> RoundView {
  RoundView { id, name: round.name, deadline: round.deadline }
}

data NewRound is Json { name: Name, deadline: Moment }

fn create(curator: Staff<Text>, request: Request, new: NewRound) -> Response {
  database.write(request, curator, (state, tx) => {
    error.check(tx.now < new.deadline, "the deadline must be in the future", code: "past_deadline")
    id = tx.new_id()
    round = Round { name: new.name, deadline: new.deadline }
    state.rounds.insert(id, round)
    Created(view(id, round)).respond()
  })
}

data Wanted is http.Query { from: Text = "", limit: route_limits.PageSize = 50 }
data RoundPage is Json { rounds: List<RoundView>, next: Text? }

fn list(_: Anyone, request: Request, wanted: Wanted) -> RoundPage {
  database.read(request, state => {
    page =
      state.rounds.all().reversed().page(wanted.from, wanted.limit, (id, round) => view(id, round))
    RoundPage { rounds: page.items, next: page.next }
  })
}
