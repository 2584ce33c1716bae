// Targets as a curator sends them in JSON.
import json { Json }
import random
import server/scenarios { Reply, TestClient, stored_rows }
import ../geometry { Angstroms }
import ../model { Measured, Positions }
import ../molecule { Atom, Bond, Molecule, PlacedAtom }
import ../samples { molecule_of }
import ../shapes

pub data OfferedAtom is Json { label: Text, element: Text, hydrogens: Int?, charge: Int? = none }

pub data Offer {
  name: Text = "T1",
  atoms: List<OfferedAtom>,
  bonds: List<Bond>,
  positions: Positions,
}

// `hydrogens` has the counts of the first atoms, and the other atoms leave theirs out.
pub fn Offer.new(chains: Str, hydrogens: [Int], take positions: Positions) -> Offer {
  molecule = molecule_of(chains) catch _ { panic("this is a molecule") }
  atoms = List.filled_by(molecule.atoms.size, at => {
    atom = molecule.atoms[at]
    OfferedAtom { label: atom.label, element: atom.element, hydrogens: hydrogens.get(at) }
  })

  Offer { atoms, bonds: molecule.bonds, positions }
}

// Every atom gives its count of hydrogens and its charge, even if they're 0.
pub fn Offer.of(molecule: Molecule, take positions: Positions) -> Offer {
  atoms = molecule.atoms.map(atom => {
    Atom { label, element, hydrogens, charge } = atom
    OfferedAtom { label, element, hydrogens, charge }
  })

  Offer { atoms, bonds: molecule.bonds, positions }
}

// Carbon dioxide is the target for scenes in which any would do. Its atoms are all on the x axis.
pub type Line = [Angstroms; 3]
pub const measured: Line = [-1.2, 0.0, 1.2]
pub const stretched: Line = [-1.2, 0.0, 1.5]  // This scores 90.

// Another measurement, for a scene with several targets. Up to 30 steps, `stretched` scores 90
// against it too, since one bond's error grows by as much as the other's shrinks.
pub fn off_center(steps: Int) -> Line { [-1.2, 0.01 * F64(steps), 1.2] }

pub fn dioxide(line: Line = measured) -> Offer {
  molecule = molecule_of("O1-C1-O2") catch _ { panic("this is a molecule") }
  Offer.of(molecule, line.map(x => [x, 0.0, 0.0]))
}

// README.md's ethanol, with C1 this far along the x axis.
pub fn ethanol(c1: Angstroms = 1.512) -> Offer {
  Offer("C1-C2-O1", [3, 2, 1], [[c1, 0.0, 0.0], [0.0, 0.0, 0.0], [-0.437, 1.362, 0.0]])
}

pub fn isobutene(hydrogens: [Int]) -> Offer {
  var offer = Offer("C1-C2-C3 C2-C4", hydrogens, [
    [1.33, 0.0, 0.0],
    [0.0, 0.0, 0.0],
    [-0.8, 1.28, 0.0],
    [-0.8, -1.28, 0.0],
  ])
  offer.bonds[0].order = :double
  offer
}

// A chain of these atoms, with drawn counts of hydrogens.
pub fn chain(edit rng: random.Rng, sent: Measured) -> Offer {
  labels = List.filled_by(sent.elements.size, at => "{sent.elements[at]}{at}")
  Offer(labels.join("-"), labels.map(_ => rng.below(4)), sent.positions)
}

// Moves, rotates and renumbers a measurement, and may mirror it.
pub fn disguised(edit rng: random.Rng, sent: Measured) -> Measured {
  var order = List.filled_by(sent.elements.size, at => at)
  rng.shuffle(edit order)
  var positions: Positions = order.map(atom => sent.positions[atom])
  if rng.chance(0.2) { positions = shapes.scaled(positions, -1.0) }  // A mirror image.
  Measured {
    elements: order.map(atom => sent.elements[atom]),
    positions: shapes.tossed(edit rng, positions, reach: 100.0),
  }
}

pub fn Offer.molecule(self) -> Molecule {
  atoms = @atoms.map(atom => {
    Atom { label: atom.label, element: atom.element, hydrogens: atom.hydrogens else 0 }
  })

  Molecule(atoms, @bonds) catch _ { panic("this is a molecule") }
}

pub fn Offer.is_too_large(self) -> Bool { model.is_too_large(@molecule(), @positions) }

pub fn Offer.lines(self) -> List<PlacedAtom> { @lines_at(@positions) }

pub fn Offer.lines_at(self, positions: Positions) -> List<PlacedAtom> {
  List.filled_by(@atoms.size, at => {
    PlacedAtom { label: @atoms[at].label, element: @atoms[at].element, position: positions[at] }
  })
}

pub fn Offer.body(self) -> Text { @body_with(@lines()) }

pub fn Offer.body_with(self, measurement: List<PlacedAtom>) -> Text {
  json.object()
    .put("name", @name)
    .put("atoms", @atoms)
    .put("bonds", @bonds)
    .put("measurement", measurement)
    .finish()
}

pub fn Offer.send(self, client: TestClient, round: Str) -> Reply {
  client.post("{round}/targets", @body())
}

// Returns the new target's path.
pub fn Offer.expect_added(self, curator: TestClient, round: Str) -> Text {
  reply = @send(curator, round)
  expect reply.status() == 201
  "{round}/targets/{reply.text_at("id")}"
}

// Expects this refusal, and that it changes nothing. Returns its message.
pub fn Offer.expect_refused(self, curator: TestClient, round: Str, status: Int, code: Str) -> Text {
  before = stored_rows()
  reply = @send(curator, round)
  expect reply.status() == status and reply.text_at("error") == code
  expect stored_rows() == before
  reply.text_at("message")
}

pub fn Offer.expect_copy_of(self, curator: TestClient, round: Str, target: Str) {
  expect @expect_refused(curator, round, 409, "already_measured") == already_in(target)
}

pub fn Offer.expect_impossible(self, curator: TestClient, round: Str) -> Text {
  @expect_refused(curator, round, 422, "impossible_shape")
}

// What a curator is told if the target at this path has their measurement.
pub fn already_in(target: Text) -> Text {
  [_, _, round_id, _, target_id] = target.split('/').list() else panic("this is a target's path")
  "target {target_id} in round {round_id} already has this measurement"
}
