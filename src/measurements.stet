// Reads a new target's measurement. Unlike a guess, it has to be physically possible.
import error
import ./elements { covalent_radius }
import ./geometry { distance, Distance, Shape, units_per_angstrom }
import ./inputs
import ./molecule { Atom, Molecule, PlacedAtom }
import ./refusals

// No two atoms of a real molecule are closer than this.
const min_distance = units_per_angstrom / 2

// A bond is too long if it's over this share of the sum of its atoms' covalent radii.
const max_bond_percent = 150

pub fn read(molecule: Molecule, placed: [PlacedAtom]) -> Shape {
  claim if succeeds {
    molecule.is_shape_of(placed, result) and every b in 0..result.size {
      every a in 0..b { distance(result[a], result[b]) >= 500_000 }
    }
  }

  shape = inputs.read_shape(molecule, placed, field: "measurement")
  check_spacing(molecule, shape)
  check_scale(molecule, shape)
  shape
}

fn check_spacing(molecule: Molecule, shape: Shape) {
  for b in 0..shape.size {
    for a in 0..b {
      apart = distance(shape[a], shape[b])
      if apart < min_distance {
        fail impossible_shape(
          molecule.atoms[a],
          molecule.atoms[b],
          apart,
          "atoms must be at least 0.5 Å apart",
        )
      }
    }
  }
}

// A real molecule can have a few very long bonds, but in the wrong unit it has little else.
fn check_scale(molecule: Molecule, shape: Shape) {
  atoms = molecule.atoms
  var too_long = List<(Int, Int)>()
  for a, bonded in molecule.neighbors() {
    for b in bonded {
      if a < b and is_too_long(atoms[a], atoms[b], distance(shape[a], shape[b])) {
        too_long.push((a, b))
      }
    }
  }

  if too_long.size > molecule.bonds.size / 2 {
    (a, b) = too_long[0]
    fail impossible_shape(
      atoms[a],
      atoms[b],
      distance(shape[a], shape[b]),
      "that's too long for their bond, and over half of the bonds are too long. Coordinates are in Å",
    )
  }
}

fn is_too_long(a: Atom, b: Atom, bond_length: Distance) -> Bool {
  100 * bond_length > max_bond_percent * (covalent_radius(a.element) + covalent_radius(b.element))
}

// The distance stays out of the log, since one in the wrong unit would give away the real one.
fn impossible_shape(a: Atom, b: Atom, apart: Distance, reason: Str) -> error.Error {
  angstroms = F64(apart) / F64(units_per_angstrom)
  refusals.with_message(
    error.new(422, code: "impossible_shape"),
    "{a.label} and {b.label} are {angstroms} Å apart, but {reason}",
  )
}
