// What the scripts share. Each runs in an empty folder, with the built server's path in PROGRAM, a
// free port in PORT, and its address in URL.
import exec
import json { Json }
import settings
import tasks
import web

data Login is Json { name: Text, password: Text = "a long password" }
data Session is Json { token: Text }
pub data Made is Json { id: Text }
pub data Atom is Json { label: Text, element: Text = "C", hydrogens: Int = 0 }
pub data PlacedAtom is Json { label: Text, element: Text = "C", position: [F64; 3] }
pub data Bond is Json { from: Text, to: Text }
pub data Standing is Json { rank: Int, team: Text, total: F64 }
data Ranking is Json { ranking: List<Standing> }

// Starts the server, and waits until it says that it's ready.
pub fn start() -> exec.Child {
  program = settings.program("PROGRAM") else panic("PROGRAM isn't set")
  curator: List<exec.EnvVar> = [
    exec.EnvVar { name: "CURATOR_NAME", value: "curator" },
    exec.EnvVar { name: "CURATOR_PASSWORD", value: "a long password" },
  ]

  options = exec.Start {
    output: :pipe,
    error: :inherit,
    settings: curator,
    overrides: exec.any_environment(),
  }

  :started(server) = exec.start(program, options) else panic("the server didn't start")
  if Exec.stream(server, :output)?.next() is none { panic("the server didn't start") }
  server
}

// `route` is /login or /join.
pub fn new_token(route: Url, name: Str) -> Text {
  web.Client { site: web.site(url()) }.post_json<Session>(route, json.encode(Login { name })).token
}

pub fn sign_in(route: Url, name: Str) -> web.Client {
  web.Client { site: web.site(url()), auth: web.bearer_from_secret(new_token(route, name), url()) }
}

fn url() -> Url { settings.url("URL") else panic("URL isn't set") }

// Returns the new round's id.
pub fn announce(curator: web.Client, open_for: Duration) -> Text {
  round = json.object().put("name", "Spring").put("deadline", Clock.now() + open_for).finish()
  curator.post_json<Made>("/rounds", round).id
}

pub fn await_ranking(api: web.Client, round: Str) -> List<Standing> {
  for _ in 0..120 {
    _ = tasks.sleep(1s)
    if api.send("/rounds/{round}/ranking", web.Request {}).status() != some(409) { break }
  }

  api.get_json<Ranking>("/rounds/{round}/ranking").ranking
}

// The shape of the chain C256H514. With a scale of 0, every atom is at the origin.
pub fn zigzag(scale: F64) -> List<PlacedAtom> {
  List.filled_by(256, at => PlacedAtom {
    label: "C{at + 1}",
    position: [scale * 1.27 * F64(at), scale * 0.85 * F64(at % 2), 0.0],
  })
}

// That chain, as a new target.
pub fn chain() -> Text {
  atoms = List.filled_by(256, at => {
    Atom { label: "C{at + 1}", hydrogens: if at is 0 | 255 { 3 } else { 2 } }
  })

  json.object()
    .put("name", "C256H514")
    .put("atoms", atoms)
    .put("bonds", List.filled_by(255, at => Bond { from: "C{at + 1}", to: "C{at + 2}" }))
    .put("measurement", zigzag(1.0))
    .finish()
}
