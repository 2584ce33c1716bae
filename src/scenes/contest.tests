// Plays a round against the server, keeps a plain record of what was sent, and checks what the
// server then shows against that record and model.tests.
import json
import random
import server/scenarios { TestClient, anonymous }
import ./clients
import ../feedback { GuessReport }
import ../model { Positions }
import ../molecule { Molecule, PlacedAtom }
import ../ranking { Standing, TargetScore }
import ../scoring { Score }
import ../shapes { possible, shaken }

data SentTarget {
  id: Text,
  molecule: Molecule,
  measured: Positions,
  is_dropped: Bool = false,
  entries: Map<Text, List<Positions>> = Map(),  // By the team's name.
}

fn SentTarget.lines(self, positions: Positions) -> List<PlacedAtom> {
  List.filled_by(positions.size, at => {
    atom = @molecule.atoms[at]
    PlacedAtom { label: atom.label, element: atom.element, position: positions[at] }
  })
}

fn SentTarget.shuffled_lines(self, edit rng: random.Rng, positions: Positions) -> List<PlacedAtom> {
  var lines = @lines(positions)
  rng.shuffle(edit lines)
  lines
}

fn SentTarget.warnings(self, guesses: [Positions]) -> Text {
  json.encode(guesses.map(guess => model.warning(@molecule, guess)))
}

pub type Contest { round: Text, curator: TestClient, targets: List<SentTarget> = [] }

pub fn Contest.new(curator: TestClient) -> Contest {
  Contest { round: clients.new_round(curator), curator }
}

fn Contest.path(self, target: SentTarget) -> Text { "{@round}/targets/{target.id}" }

// Each target gets a measurement of its own.
pub fn Contest.add_target(edit self, edit rng: random.Rng, molecule: Molecule) {
  measured = possible(edit rng, molecule)
  target = SentTarget { id: "", molecule, measured }
  body = json.object()
    .put("name", "T1")
    .put("atoms", molecule.atoms)
    .put("bonds", molecule.bonds)
    .put("measurement", target.shuffled_lines(edit rng, target.measured))
    .finish()

  @targets.push(SentTarget { ..target, id: @curator.post("{@round}/targets", body).text_at("id") })
}

pub fn Contest.enter(
  edit self,
  edit rng: random.Rng,
  team: TestClient,
  at: Int,
  is_late: Bool = false,
) {
  path = @path(@targets[at])
  edit target = @targets[at]
  count = rng.between(1, 5)
  guesses = List.filled_by(count, _ => shaken(edit rng, target.measured, 0.4))
  lines = guesses.map(guess => target.shuffled_lines(edit rng, guess))
  reply = team.put("{path}/entry", json.object().put("guesses", lines).finish())
  expect reply.status() == if is_late or target.is_dropped { 409 } else { 200 }
  if reply.status() == 200 {
    expect reply.json_at("overlaps") == target.warnings(guesses)
    target.entries[team.name] = guesses
  }
}

pub fn Contest.disclose(edit self, at: Int) {
  expect clients.disclose(@curator, @path(@targets[at]), "2027-02-01T00:00:00Z").status() == 200
  @targets[at].is_dropped = true
}

// Call this once the round has been scored.
pub fn Contest.expect_results(self, teams: [TestClient]) {
  for target in @targets {
    expect anonymous().get(@path(target)).json_at("measurement")
      == json.encode(target.lines(target.measured))
  }

  var expected = List<Standing>()
  for team in teams {
    scores = @targets.filter_map(target => @checked_score(team, target))
    total = scores.sum(it => it.score)
    if not scores.is_empty() {
      expected.push(Standing { rank: 0, team: team.name, total, scores })
    }
  }

  reply = anonymous().get("{@round}/ranking?limit=200")
  shown = json.decode<List<Standing>>(reply.json_at("ranking"))
  expect reply.int_at("team_count") == expected.size and shown.size == expected.size
  expect shown.map(row => row.rank).is_sorted()
  for row in expected {
    expect shown.has(Standing { ..row, rank: 1 + expected.count(other => other.total > row.total) })
  }
}

// Checks a team's entry and report for a target, and returns its score if that counts.
fn Contest.checked_score(self, team: TestClient, target: SentTarget) -> TargetScore? {
  (entry, scored) = (team.get("{@path(target)}/entry"), team.get("{@path(target)}/score"))
  if target.is_dropped { expect scored.text_at("error") == "dropped" }
  guesses = target.entries.get(team.name) else {
    expect entry.status() == 404 and (target.is_dropped or scored.status() == 404)
    return none
  }

  expect entry.json_at("guesses") == json.encode(guesses.map(guess => target.lines(guess)))
  expect entry.json_at("overlaps") == target.warnings(guesses)
  if target.is_dropped { return none }

  verdicts = guesses.map(guess => model.judge(target.molecule, target.measured, guess))
  reports = json.decode<List<GuessReport>>(scored.json_at("guesses"))
  expect reports.size == verdicts.size
  for rank, verdict in verdicts { verdict.expect_agrees(reports[rank]) }
  expect scored.json_at("interchangeable") == json.encode(model.interchangeable(target.molecule))

  // The accuracy, the penalty and the weighted score are each rounded.
  score = json.decode<Score>(scored.json_at("score"))
  expect (F64(score) - model.entry_score(verdicts)).abs() <= 3.0 * model.points_rounding
  TargetScore { target: target.id, score }
}
