// The routes that publish targets.
import error
import format
import json { Json }
import server/http { Anyone, Created, Reply, Request, Response, Staff }
import server/private_rows { Private }
import server/verbs { Verbs }
import ./access
import ./closing
import ./files
import ./fingerprint { Fingerprint }
import ./fingerprint_search
import ./geometry { Shape }
import ./inputs { SentAtom }
import ./measurements
import ./molecule { Atom, Bond, Charge, Molecule, PlacedAtom }
import ./records { Hydrogens }
import ./route_limits
import ./state { database, Disclosure, Name, State, Structure, Target, TargetKey }

const max_targets_per_round = 100

pub fn add_routes(edit router: http.Router<Text>) {
  router.with(route_limits.with_shapes, group => {
    group.write("POST /rounds/:round_id/targets", create)
    group.write("POST /rounds/:round_id/targets.sdf", create_from_file)
  })

  router.read("GET /rounds/:round_id/targets", list)
  router.read("GET /rounds/:round_id/targets/:target_id", show)
  router.read("GET /rounds/:round_id/targets/:target_id/measurement", show_measurement)
  router.write("POST /rounds/:round_id/targets/:target_id/disclosure", report_disclosure)
}

pub data Summary is Json { id: Text, name: Text, dropped: Disclosure? }

fn summary(id: Str, target: Target) -> Summary {
  Summary { id, name: target.name, dropped: target.dropped }
}

data NewTarget is Json {
  name: Name,
  atoms: List<SentAtom>,
  bonds: List<Bond>,
  measurement: List<PlacedAtom>,
}

fn create(curator: Staff<Text>, request: Request, round_id: Str, new: NewTarget) -> Response {
  molecule = inputs.read_molecule(new.atoms, new.bonds)
  measurement = measurements.read(molecule, new.measurement)
  add_target(curator, request, round_id, new.name, molecule, measurement)
}

data FileOptions is http.Query { hydrogens: Hydrogens }

fn create_from_file(
  curator: Staff<Text>,
  request: Request,
  round_id: Str,
  options: FileOptions,
  file: http.Body,
) -> Response {
  (name, molecule, measurement) =
    request.compute(() => files.read_target(file.bytes, options.hydrogens))
  add_target(curator, request, round_id, name, molecule, measurement)
}

fn add_target(
  curator: Staff<Text>,
  request: Request,
  round_id: Str,
  name: Name,
  molecule: Molecule,
  measurement: Shape,
) -> Response {
  closing.check_can_be_scored(molecule, measurement)

  // A measurement never changes, so those stored so far can be compared without holding up other
  // writers. A copy is still refused inside the write, so that a repeated request gets its 201.
  fingerprint = Fingerprint(molecule, measurement)
  different =
    database.read(request, state => fingerprint_search.targets_unlike(state, curator, fingerprint))

  database.write(request, curator, (state, tx) => {
    state.round(round_id).check_open(tx.now)
    if state.targets.count_under(round_id) >= max_targets_per_round {
      fail error.conflict("a round has at most {max_targets_per_round} targets", code: "round_full")
    }

    fingerprint_search.check_is_new(state, curator, fingerprint, different)
    (id, target) = (tx.new_id(), Target { name })
    state.targets.insert((round_id, id), target)
    state.structures.insert((round_id, id), Structure {
      molecule,
      measurement: Private(round_id, measurement),
    })

    Created(summary(id, target)).respond()
  })
}

pub data TargetList is Json { targets: List<Summary> }

fn list(_: Anyone, request: Request, round_id: Str) -> TargetList {
  database.read(request, state => target_list(state, round_id))
}

pub fn target_list(state: State, round_id: Str) -> TargetList {
  _ = state.round(round_id)
  TargetList {
    targets: state.targets.all().under(round_id).map(row => summary(row.key().1, row.value())),
  }
}

pub data AtomView is Json { label: Text, element: Text, hydrogens: Int, charge: Charge? }

fn atom_view(atom: Atom) -> AtomView {
  Atom { label, element, hydrogens, charge } = atom
  AtomView { label, element, hydrogens, charge: if charge == 0 { none } else { charge } }
}

pub data TargetView is Json {
  summary: format.Flat<Summary>,
  atoms: List<AtomView>,
  bonds: List<Bond>,
  measurement: List<PlacedAtom>?,
}

fn show(_: Anyone, request: Request, round_id: Str, target_id: Str) -> TargetView {
  database.read(request, state => target_view(state, (round_id, target_id)))
}

pub fn target_view(state: State, key: TargetKey) -> TargetView {
  (target, molecule) = (state.target(key), state.structure(key).molecule)
  TargetView {
    summary: format.Flat { value: summary(key.1, target) },
    atoms: molecule.atoms.map(atom_view),
    bonds: molecule.bonds,
    measurement: access.revealed_measurement(state, key).map(shape => molecule.placed_at(shape)),
  }
}

fn show_measurement(
  curator: Staff<Text>,
  request: Request,
  round_id: Str,
  target_id: Str,
) -> List<PlacedAtom> {
  database.read(request, state => {
    structure = state.structure((round_id, target_id))
    structure.molecule.placed_at(access.measurement_for_curator(curator, structure))
  })
}

fn report_disclosure(
  curator: Staff<Text>,
  request: Request,
  round_id: Str,
  target_id: Str,
  disclosure: Disclosure,
) -> Response {
  database.write(request, curator, (state, tx) => {
    error.check(
      disclosure.public_at <= tx.now,
      "public_at is in the future",
      code: "not_yet_public",
    )
    key: TargetKey = (round_id, target_id)
    drop_target(edit state, key, disclosure)
    http.json_of(200, summary(target_id, state.target(key)))
  })
}

// What matters is when the shape became public, and not when the archive found out.
fn drop_target(edit state: State, key: TargetKey, disclosure: Disclosure) {
  claim succeeds
    == (state.targets.row(key) is not none
      and state.rounds.row(key.0) is some(round)
      and disclosure.public_at < round.deadline)
  claim if succeeds { state.targets.row(key)?.dropped is not none }

  target = state.target(key)
  if disclosure.public_at >= state.round(key.0).deadline {
    fail error.conflict("the shape stayed secret until the deadline", code: "after_deadline")
  }

  if target.dropped is none {
    state.targets.put(key, Target { ..target, dropped: disclosure })
  }
}
