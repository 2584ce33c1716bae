// Reads molecules and shapes from requests, and says what's wrong with a bad one.
import error
import json { Json }
import ./elements { Element }
import ./geometry { Shape }
import ./molecule { Atom, Bond, Charge, HydrogenCount, Label, max_atoms, Molecule, PlacedAtom }
import ./refusals

// An atom as a curator sends it, where a count that's left out isn't the same as 0.
pub data SentAtom { label: Label, element: Element, hydrogens: HydrogenCount?, charge: Charge = 0 }
pub SentAtom is Json { null_is_none = false }

pub fn read_molecule(sent: [SentAtom], bonds: [Bond]) -> Molecule {
  atoms = sent.map(atom => Atom {
    label: atom.label,
    element: atom.element,
    hydrogens: atom.hydrogens else 0,
    charge: atom.charge,
  })

  molecule = Molecule(atoms, bonds) catch problem {
    fail match problem {
      :atom_count => bad_molecule("atoms", "a molecule has 2 to {max_atoms} atoms")
      :repeated_label(at) => bad_molecule("atoms[{at}]", "an earlier atom has this label")
      :bad_bond(at) => bad_molecule("bonds[{at}]", "a bond must join two of the listed atoms")
      :repeated_bond(at) => bad_molecule("bonds[{at}]", "an earlier bond joins the same atoms")
      :disconnected => bad_molecule("bonds", "the bonds must join all the atoms into one molecule")
    }
  }

  // Bond orders are ignored, so only its hydrogens tell a CH2 from a methyl.
  if sent.all(atom => atom.element != "H" and atom.hydrogens is none) {
    fail error.new(
      422,
      "list the hydrogens as atoms, or count them in each atom's \"hydrogens\". If the molecule has none, put \"hydrogens\": 0 on any atom",
      code: "no_hydrogens",
    )
  }

  molecule
}

pub fn read_shape(molecule: Molecule, placed: [PlacedAtom], field: Str) -> Shape {
  molecule.shape_of(placed) catch problem {
    fail match problem {
      :unknown(at) =>
        wrong_atoms("{field}[{at}]", "the target has no atom with this label and element")
      :missing(at) => wrong_atoms(field, "the target's atom {molecule.atoms[at].label} is missing")
      :repeated(at) =>
        wrong_atoms(field, "the target's atom {molecule.atoms[at].label} is there more than once")
    }
  }
}

fn bad_molecule(field: Str, reason: error.Sentence) -> error.Error {
  error.with_field(error.bad_request(reason, code: "bad_molecule"), field)
}

fn wrong_atoms(field: Str, reason: Str) -> error.Error {
  refusal = error.with_field(error.new(400, code: "wrong_atoms"), field)
  refusals.with_message(refusal, "{field}: {reason}")
}
