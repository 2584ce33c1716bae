// Plays a round against the server, keeps a plain record of what was sent, and checks what the
// server then shows against that record and model.tests.
import json
import random
import server/scenarios { TestClient, anonymous }
import ../feedback { GuessReport }
import ../model { Positions }
import ../molecule { Molecule, PlacedAtom }
import ../ranking { Standing, TargetScore }
import ../scoring { Score }
import ../shapes { possible, shaken }
import ./clients
import ./offers { Offer }

// What has happened to a target since it was added.
data History {
  id: Text,
  offer: Offer,
  is_dropped: Bool = false,
  entries: Map<Text, List<Positions>> = Map(),  // By the team's name.
}

fn shuffled(edit rng: random.Rng, take lines: List<PlacedAtom>) -> List<PlacedAtom> {
  rng.shuffle(edit lines)
  lines
}

fn History.warnings(self, guesses: [Positions]) -> Text {
  json.encode(guesses.map(guess => model.warning(@offer.molecule(), guess)))
}

pub type Contest { round: Text, curator: TestClient, targets: List<History> = [] }

pub fn Contest.new(curator: TestClient) -> Contest {
  Contest { round: clients.new_round(curator), curator }
}

fn Contest.path(self, target: History) -> Text { "{@round}/targets/{target.id}" }

// Each target gets a measurement of its own.
pub fn Contest.add_target(edit self, edit rng: random.Rng, molecule: Molecule) {
  offer = Offer.of(molecule, possible(edit rng, molecule))
  body = offer.body_with(shuffled(edit rng, offer.lines()))
  @targets.push(History { id: @curator.post("{@round}/targets", body).text_at("id"), offer })
}

pub fn Contest.enter(
  edit self,
  edit rng: random.Rng,
  team: TestClient,
  at: Int,
  is_late: Bool = false,
) {
  path = @path(@targets[at])
  edit target = @targets[at]
  count = rng.between(1, 5)
  guesses = List.filled_by(count, _ => shaken(edit rng, target.offer.positions, 0.4))
  lines = guesses.map(guess => shuffled(edit rng, target.offer.lines_at(guess)))
  reply = clients.enter_json(team, path, lines)
  expect reply.status() == if is_late or target.is_dropped { 409 } else { 200 }
  if reply.status() == 200 {
    expect reply.json_at("overlaps") == target.warnings(guesses)
    target.entries[team.name] = guesses
  }
}

pub fn Contest.disclose(edit self, at: Int) {
  expect clients.disclose(@curator, @path(@targets[at]), "2027-02-01T00:00:00Z").status() == 200
  @targets[at].is_dropped = true
}

// Call this once the round has been scored.
pub fn Contest.expect_results(self, teams: [TestClient]) {
  for target in @targets {
    expect anonymous().get(@path(target)).json_at("measurement")
      == json.encode(target.offer.lines())
  }

  var expected = List<Standing>()
  for team in teams {
    scores = @targets.filter_map(target => @checked_score(team, target))
    total = scores.sum(it => it.score)
    if not scores.is_empty() {
      expected.push(Standing { rank: 0, team: team.name, total, scores })
    }
  }

  reply = anonymous().get("{@round}/ranking?limit=200")
  shown = json.decode<List<Standing>>(reply.json_at("ranking"))
  expect reply.int_at("team_count") == expected.size and shown.size == expected.size
  expect shown.map(row => row.rank).is_sorted()
  for row in expected {
    expect shown.has(Standing { ..row, rank: 1 + expected.count(other => other.total > row.total) })
  }
}

// Checks a team's entry and report for a target, and returns its score if that counts.
fn Contest.checked_score(self, team: TestClient, target: History) -> TargetScore? {
  (entry, scored) = (team.get("{@path(target)}/entry"), team.get("{@path(target)}/score"))
  if target.is_dropped { expect scored.text_at("error") == "dropped" }
  guesses = target.entries.get(team.name) else {
    expect entry.status() == 404 and (target.is_dropped or scored.status() == 404)
    return none
  }

  expect entry.json_at("guesses") == json.encode(guesses.map(guess => target.offer.lines_at(guess)))
  expect entry.json_at("overlaps") == target.warnings(guesses)
  if target.is_dropped { return none }

  molecule = target.offer.molecule()
  verdicts = guesses.map(guess => model.judge(molecule, target.offer.positions, guess))
  reports = json.decode<List<GuessReport>>(scored.json_at("guesses"))
  expect reports.size == verdicts.size
  for rank, verdict in verdicts { verdict.expect_agrees(reports[rank]) }
  expect scored.json_at("interchangeable") == json.encode(model.interchangeable(molecule))

  // The accuracy, the penalty and the weighted score are each rounded.
  score = json.decode<Score>(scored.json_at("score"))
  expect (F64(score) - model.entry_score(verdicts)).abs() <= 3.0 * model.points_rounding
  TargetScore { target: target.id, score }
}
