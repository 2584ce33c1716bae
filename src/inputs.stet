// Reads molecules and shapes from requests, and says what's wrong with a bad one.
import error
import json { Json }
import server/http
import ./elements { covalent_radius, Element }
import ./geometry { distance, Distance, Shape, units_per_angstrom }
import ./molecule { Atom, Bond, Charge, HydrogenCount, Label, max_atoms, Molecule, PlacedAtom }
import ./refusals

pub type PageSize = Int where 1 <= it <= 200

// No two atoms of a real molecule are closer than this.
const min_distance = units_per_angstrom / 2

// The options of a route whose body has coordinates.
pub const with_shapes = http.Options { max_body: 1 << 20 }

// An atom as a curator sends it, where a count that's left out isn't the same as 0.
pub data SentAtom { label: Label, element: Element, hydrogens: HydrogenCount?, charge: Charge = 0 }
pub SentAtom is Json { null_is_none = false }

pub fn read_molecule(sent: [SentAtom], bonds: [Bond]) -> Molecule {
  atoms = sent.map(atom => Atom {
    label: atom.label,
    element: atom.element,
    hydrogens: atom.hydrogens else 0,
    charge: atom.charge,
  })

  molecule = Molecule(atoms, bonds) catch problem {
    fail match problem {
      :atom_count => bad_molecule("atoms", "a molecule has 2 to {max_atoms} atoms")
      :repeated_label(at) => bad_molecule("atoms[{at}]", "an earlier atom has this label")
      :bad_bond(at) => bad_molecule("bonds[{at}]", "a bond must join two of the listed atoms")
      :repeated_bond(at) => bad_molecule("bonds[{at}]", "an earlier bond joins the same atoms")
      :disconnected => bad_molecule("bonds", "the bonds must join all the atoms into one molecule")
    }
  }

  // Bond orders are ignored, so only its hydrogens tell a CH2 from a methyl.
  if sent.all(atom => atom.element != "H" and atom.hydrogens is none) {
    fail error.new(
      422,
      "list the hydrogens as atoms, or count them in each atom's \"hydrogens\". If the molecule has none, put \"hydrogens\": 0 on any atom",
      code: "no_hydrogens",
    )
  }

  molecule
}

pub fn read_shape(molecule: Molecule, placed: [PlacedAtom], field: Str) -> Shape {
  molecule.shape_of(placed) catch problem {
    fail match problem {
      :unknown(at) =>
        wrong_atoms("{field}[{at}]", "the target has no atom with this label and element")
      :missing(at) => wrong_atoms(field, "the target's atom {molecule.atoms[at].label} is missing")
      :repeated(at) =>
        wrong_atoms(field, "the target's atom {molecule.atoms[at].label} is there more than once")
    }
  }
}

// Unlike a guess, a measurement has to be physically possible.
pub fn read_measurement(molecule: Molecule, placed: [PlacedAtom]) -> Shape {
  claim if succeeds {
    molecule.is_shape_of(placed, result) and every b in 0..result.size {
      every a in 0..b { distance(result[a], result[b]) >= 500_000 }
    }
  }

  shape = read_shape(molecule, placed, field: "measurement")
  for b in 0..shape.size {
    for a in 0..b {
      apart = distance(shape[a], shape[b])
      if apart < min_distance {
        fail impossible_shape(
          molecule.atoms[a],
          molecule.atoms[b],
          apart,
          "atoms must be at least 0.5 Å apart",
        )
      }
    }
  }

  check_scale(molecule, shape)
  shape
}

// A real molecule can have a few very long bonds, but in the wrong unit it has little else.
fn check_scale(molecule: Molecule, shape: Shape) {
  var too_long = List<(Int, Int)>()
  for a, bonded in molecule.neighbors() {
    for b in bonded {
      radii =
        covalent_radius(molecule.atoms[a].element) + covalent_radius(molecule.atoms[b].element)
      if a < b and 2 * distance(shape[a], shape[b]) > 3 * radii { too_long.push((a, b)) }
    }
  }

  if 2 * too_long.size > molecule.bonds.size {
    (a, b) = too_long[0]
    fail impossible_shape(
      molecule.atoms[a],
      molecule.atoms[b],
      distance(shape[a], shape[b]),
      "that's too long for their bond, and over half of the bonds are too long. Coordinates are in Å",
    )
  }
}

// The distance stays out of the log, since one in the wrong unit would give away the real one.
fn impossible_shape(a: Atom, b: Atom, apart: Distance, reason: Str) -> error.Error {
  angstroms = F64(apart) / F64(units_per_angstrom)
  refusals.with_message(
    error.new(422, code: "impossible_shape"),
    "{a.label} and {b.label} are {angstroms} Å apart, but {reason}",
  )
}

fn bad_molecule(field: Str, reason: error.Sentence) -> error.Error {
  error.with_field(error.bad_request(reason, code: "bad_molecule"), field)
}

fn wrong_atoms(field: Str, reason: Str) -> error.Error {
  refusal = error.with_field(error.new(400, code: "wrong_atoms"), field)
  refusals.with_message(refusal, "{field}: {reason}")
}
