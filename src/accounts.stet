// Signing up and logging in. A team is one account, whose name appears in rankings.
import error
import server/http { Anyone, NoLimit, Request, Response, SignedIn }
import server/members
import server/verbs { Verbs }
import ./refusals
import ./state { database }

pub fn add_routes(edit router: http.Router<Text>) {
  router.write("POST /logout", log_out)

  // These hash a password, so they get a longer time limit.
  router.with(members.slow, group => {
    group.write("POST /join", join)
    group.write("POST /login", log_in)
  })
}

// server/members limits the rate of sign-ups and logins itself.
fn join(_: Anyone<NoLimit>, request: Request) -> Response {
  members.sign_up_by_name(request, database) catch refusal { fail in_characters(refusal) }
}

// The library has one kind of refusal for every bad password, so only its words tell this one
// apart. If it rewords that, the test of a password's limits in scenes/accounts.tests fails.
const library_says_too_long = "too long"

// The library has one number for the most characters and the most bytes, and only mentions bytes.
fn in_characters(take refusal: error.Error) -> error.Error {
  some((sentence, [(_, most)])) = refusal.sentence() else return refusal
  if refusal.server_kind() is not :weak_password or not sentence.contains(library_says_too_long) {
    return refusal
  }

  refusals.with_message(
    refusal,
    "the password is too long. It can have at most {most} characters, and at most {most} bytes in UTF-8",
  )
}

fn log_in(_: Anyone<NoLimit>, request: Request) -> Response {
  members.log_in_by_name(request, database)
}

fn log_out(caller: SignedIn<Text>, request: Request) -> Response {
  members.log_out(request, caller, database)
}
