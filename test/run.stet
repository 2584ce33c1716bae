// Takes the built server through a round of the largest molecules, with real sockets and files. It
// runs in an empty folder, with the program's path in PROGRAM, a free port in PORT, and its address
// in URL.
import exec
import json { Json }
import settings
import tasks
import unix
import web

data Login is Json { name: Text, password: Text = "a long password" }
data Session is Json { token: Text }
data Made is Json { id: Text }
data Atom is Json { label: Text, element: Text = "C", position: [F64; 3]? = none }
data Bond is Json { from: Text, to: Text }
data Standing is Json { rank: Int, team: Text, total: F64 }
data Ranking is Json { ranking: List<Standing> }

const atom_count = 256

// Starts the server, and waits until it says that it's ready.
fn start() -> exec.Child {
  program = settings.program("PROGRAM") else panic("PROGRAM isn't set")
  curator: List<exec.EnvVar> = [
    exec.EnvVar { name: "CURATOR_NAME", value: "curator" },
    exec.EnvVar { name: "CURATOR_PASSWORD", value: "a long password" },
  ]

  options = exec.Start {
    output: :pipe,
    error: :inherit,
    settings: curator,
    overrides: exec.any_environment(),
  }

  :started(server) = exec.start(program, options) else panic("the server didn't start")
  if Exec.stream(server, :output)?.next() is none { panic("the server didn't start") }
  server
}

fn shape(spacing: F64) -> List<Atom> {
  List.filled_by(atom_count, at => Atom { label: "C{at}", position: [spacing * F64(at), 0.0, 0.0] })
}

// A tree whose atoms have this many branches. The more they have, the more symmetries there are.
fn target(branches: Int) -> Text {
  atoms = List.filled_by(atom_count, at => Atom { label: "C{at}" })
  bonds = List.filled_by(atom_count - 1, at => Bond { from: "C{at / branches}", to: "C{at + 1}" })
  json.object()
    .put("name", "tree")
    .put("atoms", atoms)
    .put("bonds", bonds)
    .put("measurement", shape(1.5))
    .finish()
}

fn await_ranking(api: web.Client, round: Str) -> List<Standing> {
  for _ in 0..120 {
    _ = tasks.sleep(1s)
    if api.send("/rounds/{round}/ranking", web.Request {}).status() != some(409) { break }
  }

  api.get_json<Ranking>("/rounds/{round}/ranking").ranking
}

fn main() {
  url = settings.url("URL") else panic("URL isn't set")
  var server = start()
  var curator = web.Client { site: web.site(url) }, ann = web.Client { site: web.site(url) }
  logged_in = curator.post_json<Session>("/login", json.encode(Login { name: "curator" }))
  joined = ann.post_json<Session>("/join", json.encode(Login { name: "ann" }))
  curator.auth = web.bearer_from_secret(copy logged_in.token, url)
  ann.auth = web.bearer_from_secret(copy joined.token, url)

  announcement = json.object().put("name", "Trees").put("deadline", Clock.now() + 15s).finish()
  round = curator.post_json<Made>("/rounds", announcement).id
  entry = json.object().put("guesses", [0.0, 1.5, 1.0, 2.0, 39.0].map(shape)).finish()
  for branches in [1, 3, atom_count] {
    id = curator.post_json<Made>("/rounds/{round}/targets", target(branches)).id
    _ = ann.request("/rounds/{round}/targets/{id}/entry", web.Request {
      method: "PUT",
      body: :json(entry),
    })
  }

  // The entries are really on the disk, and each one's second guess is exactly right.
  _ = exec.stop(server, :kill, 0s)
  server = start()
  if await_ranking(ann, round) != [Standing { rank: 1, team: "ann", total: 3.0 * 95.0 }] {
    panic("the ranking is wrong")
  }

  // On Windows, :term is a kill.
  stopped = exec.stop(server, :term, 10s)
  if stopped is not :exited(0) and Process.system() is not :windows {
    panic("the server didn't stop cleanly")
  }
}
