// What the scripts share. Each runs in an empty folder, with the built server's path in PROGRAM, a
// free port in PORT, and its address in URL.
import exec
import json { Json }
import settings
import tasks
import web
import /src/geometry { Angstroms }
import ./sketches { Sketch, SketchAtom }

data Login is Json { name: Text, password: Text = "a long password" }
data Session is Json { token: Text }
pub data Made is Json { id: Text }
data Atom is Json { label: Text, element: Text, hydrogens: Int }
pub data PlacedAtom is Json { label: Text, element: Text, position: [Angstroms; 3] }
data Bond is Json { from: Text, to: Text }
pub data Standing is Json { rank: Int, team: Text, total: F64 }
data Ranking is Json { ranking: List<Standing> }

// Starts the server, and waits until it says that it's ready.
pub fn start() -> exec.Child {
  program = settings.program("PROGRAM") else panic("PROGRAM isn't set")
  curator: List<exec.EnvVar> = [
    exec.EnvVar { name: "CURATOR_NAME", value: "curator" },
    exec.EnvVar { name: "CURATOR_PASSWORD", value: "a long password" },
  ]

  options = exec.Start {
    output: :pipe,
    error: :inherit,
    settings: curator,
    overrides: exec.any_environment(),
  }

  :started(server) = exec.start(program, options) else panic("the server didn't start")
  if Exec.stream(server, :output)?.next() is none { panic("the server didn't start") }
  server
}

// `route` is /login or /join.
pub fn new_token(route: Url, name: Str) -> Text {
  web.Client { site: web.site(url()) }.post_json<Session>(route, json.encode(Login { name })).token
}

pub fn sign_in(route: Url, name: Str) -> web.Client {
  web.Client { site: web.site(url()), auth: web.bearer_from_secret(new_token(route, name), url()) }
}

fn url() -> Url { settings.url("URL") else panic("URL isn't set") }

// Returns the new round's id.
pub fn announce(curator: web.Client, open_for: Duration) -> Text {
  round = json.object().put("name", "Spring").put("deadline", Clock.now() + open_for).finish()
  curator.post_json<Made>("/rounds", round).id
}

pub fn await_ranking(api: web.Client, round: Str) -> List<Standing> {
  for _ in 0..120 {
    _ = tasks.sleep(1s)
    if api.send("/rounds/{round}/ranking", web.Request {}).status() != some(409) { break }
  }

  api.get_json<Ranking>("/rounds/{round}/ranking").ranking
}

// Unlike `request`, this returns a refusal too.
pub fn reply_to(client: web.Client, path: Url, request: web.Request) -> web.Response {
  :response(reply) = client.send(path, request) else panic("there was no reply")
  reply
}

fn label_of(sketch: Sketch, at: Int) -> Text { "{sketch.atoms[at].element}{at + 1}" }

// In JSON, the scripts count a target's hydrogens, and list just these other atoms.
fn listed_atoms(sketch: Sketch) -> List<Int> {
  List.filled_by(sketch.atoms.size, at => Int(at)).filter(at => sketch.atoms[at].element != "H")
}

pub fn lines(sketch: Sketch) -> List<PlacedAtom> {
  listed_atoms(sketch).map(at => {
    SketchAtom { element, position } = sketch.atoms[at]
    PlacedAtom { label: label_of(sketch, at), element, position }
  })
}

// The sketch's shape is the measurement.
pub fn target_body(sketch: Sketch) -> Text {
  var hydrogens = List.filled(sketch.atoms.size, 0), bonds = List<Bond>()
  for (a, b) in sketch.bonds {
    match (sketch.atoms[a].element == "H", sketch.atoms[b].element == "H") {
      (true, _) => hydrogens[b] += 1
      (false, true) => hydrogens[a] += 1
      (false, false) => bonds.push(Bond { from: label_of(sketch, a), to: label_of(sketch, b) })
    }
  }

  atoms = listed_atoms(sketch).map(at => {
    Atom {
      label: label_of(sketch, at),
      element: sketch.atoms[at].element,
      hydrogens: hydrogens[at],
    }
  })

  json.object()
    .put("name", "Sketch")
    .put("atoms", atoms)
    .put("bonds", bonds)
    .put("measurement", lines(sketch))
    .finish()
}

// Returns the new target's id.
pub fn add_target(curator: web.Client, round: Str, sketch: Sketch) -> Text {
  curator.post_json<Made>("/rounds/{round}/targets", target_body(sketch)).id
}

pub fn entry_body(guesses: [List<PlacedAtom>]) -> Text {
  json.object().put("guesses", guesses).finish()
}

pub fn put_json(body: Str) -> web.Request { web.Request { method: "PUT", body: :json(body) } }
