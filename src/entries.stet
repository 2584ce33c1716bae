// The routes by which a team seals its guesses, and reads them back.
import error
import json { Json }
import server/http { Request, Response, SignedIn }
import server/private_rows { Private }
import server/verbs { Verbs }
import ./access
import ./arrivals { Arrival, Arrivals }
import ./files
import ./geometry { Shape }
import ./inputs
import ./molecule { Label, Molecule, PlacedAtom }
import ./overlaps { Overlap }
import ./route_limits
import ./scoring { max_guesses }
import ./state { curator_role, database, Entry, EntryKey, State, TargetKey }

pub fn add_routes(edit router: http.Router<Text>) {
  router.read("GET /rounds/:round_id/targets/:target_id/entry", show)
  router.with(route_limits.with_shapes, group => {
    group.write("PUT /rounds/:round_id/targets/:target_id/entry", submit)
    group.write("PUT /rounds/:round_id/targets/:target_id/entry.sdf", submit_file)
  })
}

type Guesses = List<List<PlacedAtom>> where 1 <= it.size <= max_guesses
data NewEntry is Json { guesses: Guesses }

// Only a file's receipt has `labels`.
data Receipt is Json {
  submitted_at: Moment,
  labels: List<List<Label?>>?,
  overlaps: List<List<Overlap>>,
}

fn submit(
  team: SignedIn<Text>,
  request: Request,
  round_id: Str,
  target_id: Str,
  body: http.Later<NewEntry>,
) -> Response {
  // It opens no measurement, so a refusal can't say how close a guess was.
  claim never uses private_rows.read_as except [State.rules]

  arrival = Arrivals.next()  // This comes first, since even parsing takes time.
  new = body.read()
  key: TargetKey = (round_id, target_id)
  molecule = molecule_to_guess(team, key)
  seal(team, request, arrival, key, molecule, read_guesses(molecule, new.guesses), labels: none)
}

fn submit_file(
  team: SignedIn<Text>,
  request: Request,
  round_id: Str,
  target_id: Str,
  file: http.Body,
) -> Response {
  // It opens no measurement, so neither a refusal nor the choice of a match can depend on one.
  claim never uses private_rows.read_as except [State.rules]

  arrival = Arrivals.next()
  key: TargetKey = (round_id, target_id)
  molecule = molecule_to_guess(team, key)
  guesses = files.read_guesses(request, molecule, file.bytes)
  labels = guesses.map(guess => guess.labels)
  seal(team, request, arrival, key, molecule, guesses.map(guess => guess.shape), labels)
}

// A molecule never changes, so guesses can be checked against it without holding up other writers.
fn molecule_to_guess(team: SignedIn<Text>, key: TargetKey) -> Molecule {
  if team.role >= curator_role {
    fail error.forbidden("curators know the answers, so they can't enter", code: "curator")
  }

  database.state().structure(key).molecule
}

// This replaces the team's entry, unless that was received later and got here first.
fn seal(
  team: SignedIn<Text>,
  request: Request,
  arrival: Arrival,
  key: TargetKey,
  molecule: Molecule,
  guesses: List<Shape>,
  labels: List<List<Label?>>?,
) -> Response {
  // This takes milliseconds. In `request.compute`, it could wait behind other work until the entry
  // was late, or be refused.
  warnings = overlaps.warnings(molecule, guesses)
  database.write(request, team, (state, tx) => {
    state.round(key.0).check_open(tx.now)
    state.target(key).check_not_dropped()
    entry_key: EntryKey = (key.0, key.1, tx.user_id)
    if state.arrivals.get(entry_key) is some(sealed) and sealed >= arrival {
      fail error.conflict("an entry that was received later has been sealed", code: "superseded")
    }

    state.entries.put(entry_key, Private(tx.user_id, Entry { guesses, submitted_at: tx.now }))
    state.arrivals.put(entry_key, arrival)
    http.json_of(200, Receipt { submitted_at: tx.now, labels, overlaps: warnings })
  })
}

fn read_guesses(molecule: Molecule, sent: Guesses) -> List<Shape> {
  // Guesses are accepted just when each has exactly the target's atoms. They keep their ranks, and
  // each atom gets the position that was sent for it.
  claim succeeds == every placed in sent { molecule.has_same_atoms(placed) }
  claim if succeeds {
    result.size == sent.size
      and every rank, placed in sent { molecule.is_shape_of(placed, result[rank]) }
  }

  var guesses = List<Shape>()
  for at, placed in sent {
    guesses.push(inputs.read_shape(molecule, placed, field: "guesses[{at}]"))
  }

  guesses
}

pub data EntryView is Json {
  submitted_at: Moment,
  guesses: List<List<PlacedAtom>>,
  overlaps: List<List<Overlap>>,
}

fn show(team: SignedIn<Text>, request: Request, round_id: Str, target_id: Str) -> EntryView {
  database.read(request, state => entry_view(state, team, (round_id, target_id)))
}

pub fn entry_view(state: State, team: SignedIn<Text>, key: TargetKey) -> EntryView {
  molecule = state.structure(key).molecule
  entry = access.own(team, error.found(state.entries.get((key.0, key.1, team.id))))
  EntryView {
    submitted_at: entry.submitted_at,
    guesses: entry.guesses.map(guess => molecule.placed_at(guess)),
    overlaps: overlaps.warnings(molecule, entry.guesses),
  }
}
