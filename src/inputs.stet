// Checks the molecules and shapes that are sent, and says what's wrong with a bad one.
import error { Sentence }
import json { Json }
import ./elements { Element }
import ./geometry { Shape }
import ./molecule {
  Atom, Bond, Charge, HydrogenCount, Label, Malformed, max_atoms, Molecule, PlacedAtom,
}
import ./records { Extract, Hydrogens, Uncountable }
import ./refusals
import ./sdf { Record }

// An atom as a curator sends it, where a count that's left out isn't the same as 0.
pub data SentAtom { label: Label, element: Element, hydrogens: HydrogenCount?, charge: Charge = 0 }
pub SentAtom is Json { null_is_none = false }

pub fn read_molecule(sent: [SentAtom], bonds: [Bond]) -> Molecule {
  atoms = sent.map(atom => Atom {
    label: atom.label,
    element: atom.element,
    hydrogens: atom.hydrogens else 0,
    charge: atom.charge,
  })

  molecule = Molecule(atoms, bonds) catch problem {
    (field, reason): (Text, Sentence) = match problem {
      :atom_count => ("atoms", size_rule())
      :repeated_label(at) => ("atoms[{at}]", "an earlier atom has this label")
      :bad_bond(at) => ("bonds[{at}]", "a bond must join two of the listed atoms")
      :repeated_bond(at) => ("bonds[{at}]", "an earlier bond joins the same atoms")
      :disconnected => ("bonds", one_piece_rule())
    }

    fail error.with_field(bad_molecule(reason), field)
  }

  if sent.all(atom => atom.element != "H" and atom.hydrogens is none) {
    fail no_hydrogens(
      "list the hydrogens as atoms, or count them in each atom's \"hydrogens\". If the molecule has none, put \"hydrogens\": 0 on any atom"
    )
  }

  molecule
}

// The same checks for a file's record, which has no fields or labels for a refusal to name.
pub fn extract_molecule(record: Record, hydrogens: Hydrogens) -> Extract {
  extract = records.extract(record, hydrogens) catch problem {
    fail bad_molecule(match problem {
      Malformed(:atom_count) => "{size_rule()}, apart from counted hydrogens"
      Malformed(:repeated_label(_)) => panic("each label has its atom's number")
      Malformed(:bad_bond(_)) => "a bond joins an atom to itself"
      Malformed(:repeated_bond(_)) => "two bonds join the same atoms"
      Malformed(:disconnected) => one_piece_rule()
      Uncountable(:unowned_hydrogen(at)) =>
        "to be counted, H{at + 1} must have exactly one bond, to another element"
      Uncountable(:too_many_hydrogens(at)) => "atom {at + 1} has more than 9 hydrogens to count"
    })
  }

  if record.atoms.all(atom => atom.element != "H") {
    fail no_hydrogens(
      "the file must list the hydrogens. If the molecule has none, add it in JSON, with \"hydrogens\": 0 on any atom"
    )
  }

  extract
}

fn size_rule() -> Sentence { "a molecule has 2 to {max_atoms} atoms" }
fn one_piece_rule() -> Sentence { "the bonds must join all the atoms into one molecule" }

fn bad_molecule(reason: Sentence) -> error.Error { error.bad_request(reason, code: "bad_molecule") }

// Bond orders are ignored, so only its hydrogens tell a CH2 from a methyl.
fn no_hydrogens(advice: Sentence) -> error.Error { error.new(422, advice, code: "no_hydrogens") }

pub fn read_shape(molecule: Molecule, placed: [PlacedAtom], field: Str) -> Shape {
  molecule.shape_of(placed) catch problem {
    fail match problem {
      :unknown(at) =>
        wrong_atoms("{field}[{at}]", "the target has no atom with this label and element")
      :missing(at) => wrong_atoms(field, "the target's atom {molecule.atoms[at].label} is missing")
      :repeated(at) =>
        wrong_atoms(field, "the target's atom {molecule.atoms[at].label} is there more than once")
    }
  }
}

fn wrong_atoms(field: Str, reason: Str) -> error.Error {
  refusal = error.with_field(error.new(400, code: "wrong_atoms"), field)
  refusals.with_message(refusal, "{field}: {reason}")
}
