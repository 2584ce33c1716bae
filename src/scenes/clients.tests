// Starts the server for a scene, and sends the requests that scenes share. A scene runs the real
// server on a simulated network, disk and clock.
import json
import tasks
import server/scenarios { Call, Reply, TestClient, anonymous, as_user }
import ../main
import ../model { Positions }
import ../molecule { PlacedAtom }
import ../sample_files { ethanol_file }
import ./offers { dioxide, Line, measured, Offer }

pub fn with_server(scene: fn()) {
  scenarios.run(
    main.main,
    settings: ["CURATOR_NAME=curator", "CURATOR_PASSWORD=curator password"],
    scene,
  )
}

pub fn sign_up(name: Str) -> TestClient {
  as_user(name).with_login(anonymous().post("/join", "name={name}&password={name}+password", :form))
}

pub fn post_login(name: Str) -> Reply {
  anonymous().post("/login", "name={name}&password={name}+password", :form)
}

pub fn log_in(name: Str) -> TestClient { as_user(name).with_login(post_login(name)) }

// A scene begins at 09:00 that day.
pub const deadline = "2027-03-01T10:00:00Z"

pub fn post_round(client: TestClient, closes: Str = deadline, name: Str = "Spring") -> Reply {
  client.post("/rounds", json.object().put("name", name).put("deadline", closes).finish())
}

// Returns the new round's path.
pub fn new_round(curator: TestClient) -> Text { "/rounds/{post_round(curator).text_at("id")}" }

// Adds carbon dioxide, and returns the new target's path.
pub fn new_target(curator: TestClient, round: Str, line: Line = measured) -> Text {
  dioxide(line).expect_added(curator, round)
}

// The same, in a new round.
pub fn open_target() -> Text {
  curator = log_in("curator")
  new_target(curator, new_round(curator))
}

pub type Guess = List<PlacedAtom>

// A guess at carbon dioxide.
pub fn placed(line: Line) -> Guess { dioxide(line).lines() }

// A guess at the target that `add_file` makes from `ethanol_file`.
pub fn ethanol_guess(positions: Positions) -> Guess { Offer("C1-C2-O3", [], positions).lines() }

pub fn entry_body(guesses: [Guess]) -> Text { json.object().put("guesses", guesses).finish() }

pub fn json_entry(team: TestClient, target: Str, guesses: [Guess]) -> Call {
  team.new_request("PUT", "{target}/entry", entry_body(guesses))
}

pub fn enter_json(team: TestClient, target: Str, guesses: [Guess]) -> Reply {
  json_entry(team, target, guesses).send()
}

// Enters for carbon dioxide.
pub fn enter(team: TestClient, target: Str, guesses: [Line]) -> Reply {
  enter_json(team, target, guesses.map(placed))
}

// Each line has a rank, a team and its total.
pub fn ranking_of(round: Str, query: Str = "") -> List<Text> {
  reply = anonymous().get("{round}/ranking{query}")
  List.filled_by(reply.int_at("ranking.size"), at => {
    row = "ranking.{at}"
    "{reply.int_at("{row}.rank")} {reply.text_at("{row}.team")} {reply.json_at("{row}.total")}"
  })
}

pub fn disclose(client: TestClient, target: Str, public_at: Str) -> Reply {
  client.post(
    "{target}/disclosure",
    json.object().put("public_at", public_at).put("source", "a preprint").finish(),
  )
}

pub fn with_sdf(client: TestClient) -> TestClient {
  client.with_header("content-type", "chemical/x-mdl-sdfile")
}

pub fn post_file(client: TestClient, round: Str, file: Str, hydrogens: Str = "counted") -> Reply {
  with_sdf(client).post("{round}/targets.sdf?hydrogens={hydrogens}", file, :text)
}

// Returns the new target's path.
pub fn add_file(curator: TestClient, round: Str, file: Str, hydrogens: Str = "counted") -> Text {
  reply = post_file(curator, round, file, hydrogens)
  expect reply.status() == 201
  "{round}/targets/{reply.text_at("id")}"
}

// Adds `ethanol_file` to a new round, and returns the target's path.
pub fn open_ethanol(hydrogens: Str = "counted") -> Text {
  curator = log_in("curator")
  add_file(curator, new_round(curator), ethanol_file, hydrogens)
}

pub fn file_entry(team: TestClient, target: Str, file: Str) -> Call {
  with_sdf(team).new_request("PUT", "{target}/entry.sdf", file, :text)
}

pub fn enter_file(team: TestClient, target: Str, file: Str) -> Reply {
  file_entry(team, target, file).send()
}

// The lines of a download that follow its three lines of header.
pub fn table_in(path: Str) -> List<Text> {
  reply = anonymous().get(path)
  expect reply.status() == 200 and reply.header("content-type") == "chemical/x-mdl-sdfile"
  reply.body.lines()[3..].map(line => Text(line))
}

pub fn send_at_once(calls: [Call]) -> List<Reply> {
  tasks.map_index(calls.size, at => calls[at].send())
}

// Also expects the message to have these words.
pub fn expect_refusal(reply: Reply, status: Int, code: Str, words: Str = "") {
  expect reply.status() == status and reply.text_at("error") == code
  expect reply.text_at("message").contains(words)
}
