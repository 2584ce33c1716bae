// A molecule's atoms and bonds, which are all that's published about a target.
import graph
import json { Json }
import server/store
import ./elements { Element }
import ./geometry { Angstroms, Point, Shape }

pub const max_atoms = 256

pub type Label = Text where 1 <= it.char_count() <= 16
pub type HydrogenCount = Int where 0 <= it <= 9
pub type Charge = Int where -15 <= it <= 15

// `hydrogens` counts those on this atom that aren't listed as atoms themselves.
pub data Atom is Json {
  label: Label,
  element: Element,
  hydrogens: HydrogenCount = 0,
  charge: Charge = 0,
}

pub type BondOrder = single | double | triple | aromatic | other
pub data Bond is Json { from: Label, to: Label, order: BondOrder = :single }

// One line of a guess or a measurement.
pub data PlacedAtom is Json { label: Label, element: Element, position: [Angstroms; 3] }

pub type Molecule { pub readonly atoms: List<Atom>, pub readonly bonds: List<Bond> }
pub Molecule is store.Row

// Each number is a position in the list of atoms or of bonds.
pub type Malformed =
  | atom_count
  | repeated_label(Int)
  | bad_bond(Int)
  | repeated_bond(Int)
  | disconnected

pub fn Molecule.new(take atoms: List<Atom>, take bonds: List<Bond>) -> Molecule {
  if not (2 <= atoms.size <= max_atoms) { fail Malformed.atom_count }

  // allow(slow-guard): it adds one pass over the bonds.
  if graph.Graph.of_lists(link(atoms, bonds)).reached([0]).has(false) {
    fail Malformed.disconnected
  }

  Molecule { atoms, bonds }
}

// For each atom, the positions of those that it's bonded to.
pub fn Molecule.neighbors(self) -> List<List<Int>> {
  claim lists_bonds(result, @atoms, @bonds)

  link(@atoms, @bonds) catch _ { panic("a molecule's bonds were checked when it was made") }
}

pub fn Molecule.are_bonded(self, a: Atom, b: Atom) -> Bool {
  claim result == has_bond(@bonds, a, b)

  @bonds.any(
    bond => (bond.from == a.label and bond.to == b.label)
      or (bond.from == b.label and bond.to == a.label)
  )
}

pub spec fn has_bond(bonds: [Bond], a: Atom, b: Atom) -> Bool {
  any bond in bonds {
    (bond.from, bond.to) == (a.label, b.label) or (bond.to, bond.from) == (a.label, b.label)
  }
}

// Whether each atom's list has just the atoms that it's bonded to, once each.
pub spec fn lists_bonds(neighbors: [List<Int>], atoms: [Atom], bonds: [Bond]) -> Bool {
  neighbors.size == atoms.size and every a, bonded in neighbors {
    (every b in bonded { 0 <= b < atoms.size })
      and (every j in 0..bonded.size {
        every i in 0..j { bonded[i] != bonded[j] }
      })
      and every b in 0..atoms.size { bonded.has(b) == has_bond(bonds, atoms[a], atoms[b]) }
  }
}

fn link(atoms: [Atom], bonds: [Bond]) -> List<List<Int>> {
  claim if succeeds { lists_bonds(result, atoms, bonds) }

  var positions = Map<Text, Int>()
  for at, atom in atoms {
    invariant every label, place in positions { 0 <= place < at and atoms[place].label == label }
    invariant every place in 0..at { positions.get(atoms[place].label) == place }

    if positions.has(atom.label) { fail Malformed.repeated_label(at) }
    positions[atom.label] = at
  }

  var neighbors = List.filled(atoms.size, List<Int>())
  for at, bond in bonds {
    invariant lists_bonds(neighbors, atoms, bonds[..at])

    from = positions.get(bond.from) else fail Malformed.bad_bond(at)
    to = positions.get(bond.to) else fail Malformed.bad_bond(at)
    if from == to { fail Malformed.bad_bond(at) }
    if neighbors[from].has(to) { fail Malformed.repeated_bond(at) }
    neighbors[from].push(to)
    neighbors[to].push(from)
  }

  neighbors
}

// `unknown` has a position in the list that was sent, and the others have one in the molecule.
pub type WrongAtoms = unknown(Int) | missing(Int) | repeated(Int)

fn PlacedAtom.is_of(self, atom: Atom) -> Bool {
  claim result == (@label == atom.label and @element == atom.element)

  @label == atom.label and @element == atom.element
}

// Whether there's one line for each of the molecule's atoms, and no other.
pub spec fn Molecule.has_same_atoms(self, placed: [PlacedAtom]) -> Bool {
  placed.all(line => @atoms.any(atom => line.is_of(atom)))
    and @atoms.all(atom => placed.count(line => line.is_of(atom)) == 1)
}

// Whether the shape has each atom where that atom's line put it.
pub spec fn Molecule.is_shape_of(self, placed: [PlacedAtom], shape: Shape) -> Bool {
  shape.size == @atoms.size and every at, atom in @atoms {
    every line in placed {
      if line.is_of(atom) { shape[at].is_at(line.position) }
    }
  }
}

// Puts positions in the molecule's order. Fails unless they're of exactly the molecule's atoms.
pub fn Molecule.shape_of(self, placed: [PlacedAtom]) -> Shape {
  claim succeeds == @has_same_atoms(placed)
  claim if succeeds { @is_shape_of(placed, result) }

  if placed.find_where(line => not @atoms.any(atom => line.is_of(atom))) is some(at) {
    fail WrongAtoms.unknown(at)
  }

  var shape = List<Point>()
  for at, atom in @atoms {
    invariant shape.size == at

    found = placed.first_where(line => line.is_of(atom)) else fail WrongAtoms.missing(at)
    if placed.count(line => line.is_of(atom)) > 1 { fail WrongAtoms.repeated(at) }
    proof only_line_of(atom, placed)
    shape.push(Point.from_angstroms(found.position))
  }

  shape
}

proof fn only_line_of(atom: Atom, placed: [PlacedAtom]) {
  require placed.count(line => line.is_of(atom)) <= 1

  claim every i, a in placed {
    every j, b in placed {
      if a.is_of(atom) and b.is_of(atom) { i == j }
    }
  }
}

// The reverse of `shape_of`.
pub fn Molecule.placed_at(self, shape: Shape) -> List<PlacedAtom> {
  claim result.size == @atoms.size
  claim every at, line in result { line.is_of(@atoms[at]) and shape[at].is_at(line.position) }

  List.filled_by(@atoms.size, at => {
    PlacedAtom {
      label: @atoms[at].label,
      element: @atoms[at].element,
      position: shape[at].to_angstroms(),
    }
  })
}
