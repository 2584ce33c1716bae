// Reads SDF files from requests, and says what's wrong with a bad one.
import error
import unicode
import ./geometry { Shape }
import ./inputs
import ./molecule { Malformed, max_atoms, Molecule }
import ./records { Extract, Hydrogens, Uncountable }
import ./refusals
import ./sdf { Record }
import ./state { Name }

pub fn read_records(file: [u8], max_records: Int) -> List<Record> {
  sdf.read(file, max_records) catch fault { fail bad_file(fault.line_number, fault.reason) }
}

// Returns the target's name, molecule and measurement.
pub fn read_target(file: [u8], hydrogens: Hydrogens) -> (Name, Molecule, Shape) {
  record = read_records(file, max_records: 1)[0]
  title = record.title.utf8() else fail bad_file(1, "the title must be UTF-8")
  name = Name.of(unicode.trim(title))
    else fail bad_file(1, "the title is the target's name, and must have 1 to 200 characters")

  Extract { molecule, sources } = read_molecule(record, hydrogens)
  placed = molecule.placed_at(records.shape_of(record, sources))
  measurement = inputs.read_measurement(molecule, placed)
  (name, molecule, measurement)
}

fn read_molecule(record: Record, hydrogens: Hydrogens) -> Extract {
  extract = records.extract(record, hydrogens) catch problem {
    fail match problem {
      Malformed(:atom_count) =>
        bad_molecule("a molecule has 2 to {max_atoms} atoms, apart from counted hydrogens")
      Malformed(:repeated_label(_)) => panic("each label has its atom's number")
      Malformed(:bad_bond(_)) => bad_molecule("a bond joins an atom to itself")
      Malformed(:repeated_bond(_)) => bad_molecule("two bonds join the same atoms")
      Malformed(:disconnected) =>
        bad_molecule("the bonds must join all the atoms into one molecule")
      Uncountable(:unowned_hydrogen(at)) =>
        bad_molecule("to be counted, H{at + 1} must have exactly one bond, to another element")
      Uncountable(:too_many_hydrogens(at)) =>
        bad_molecule("atom {at + 1} has more than 9 hydrogens to count")
    }
  }

  if record.atoms.all(atom => atom.element != "H") {
    fail error.new(
      422,
      "the file must list the hydrogens. If the molecule has none, add it in JSON, with \"hydrogens\": 0 on any atom",
      code: "no_hydrogens",
    )
  }

  extract
}

fn bad_file(line_number: Int, reason: Str) -> error.Error {
  refusals.with_message(error.new(400, code: "bad_file"), "line {line_number}: {reason}")
}

fn bad_molecule(reason: error.Sentence) -> error.Error {
  error.bad_request(reason, code: "bad_molecule")
}
