// Reads molecules and shapes from requests, and says what's wrong with a bad one.
import error
import server/http
import ./geometry { Shape }
import ./molecule { Atom, Bond, max_atoms, Molecule, PlacedAtom }

pub type PageSize = Int where 1 <= it <= 200

// The options of a route whose body has coordinates.
pub const with_shapes = http.Options { max_body: 1 << 20 }

pub fn read_molecule(atoms: [Atom], bonds: [Bond]) -> Molecule {
  Molecule(atoms, bonds) catch problem {
    fail match problem {
      :atom_count => bad_molecule("atoms", "a molecule has 2 to {max_atoms} atoms")
      :repeated_label(at) => bad_molecule("atoms[{at}]", "an earlier atom has this label")
      :bad_bond(at) => bad_molecule("bonds[{at}]", "a bond must join two of the listed atoms")
      :repeated_bond(at) => bad_molecule("bonds[{at}]", "an earlier bond joins the same atoms")
      :disconnected => bad_molecule("bonds", "the bonds must join all the atoms into one molecule")
    }
  }
}

pub fn read_shape(molecule: Molecule, placed: [PlacedAtom], field: Str) -> Shape {
  molecule.shape_of(placed) catch problem {
    fail match problem {
      :unknown(at) =>
        wrong_atoms("{field}[{at}]", "the target has no atom with this label and element")
      :missing(at) => wrong_atoms(field, "the target's atoms[{at}] is missing")
      :repeated(at) => wrong_atoms(field, "the target's atoms[{at}] is there more than once")
    }
  }
}

fn bad_molecule(field: Str, reason: error.Sentence) -> error.Error {
  error.with_field(error.bad_request(reason, code: "bad_molecule"), field)
}

fn wrong_atoms(field: Str, reason: error.Sentence) -> error.Error {
  error.with_field(error.bad_request(reason, code: "wrong_atoms"), field)
}
