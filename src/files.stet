// Reads SDF files from requests, and says what's wrong with a bad one.
import error
import unicode
import server/http { Request }
import ./cpu_limit
import ./geometry { Shape }
import ./inputs
import ./matching
import ./measurements
import ./molecule { Label, Molecule }
import ./records { Extract, Hydrogens }
import ./refusals
import ./scoring { max_guesses }
import ./sdf { Record }
import ./state { Name }

// The search for a match can take exponential time.
const matching_cpu = 3s

fn read_records(file: [u8], max_records: Int) -> List<Record> {
  sdf.read(file, max_records) catch fault { fail bad_file(fault.line_number, fault.reason) }
}

// Returns the target's name, molecule and measurement.
pub fn read_target(file: [u8], hydrogens: Hydrogens) -> (Name, Molecule, Shape) {
  record = read_records(file, max_records: 1)[0]
  title = record.title.utf8() else fail bad_file(1, "the title must be UTF-8")
  name = Name.of(unicode.trim(title))
    else fail bad_file(1, "the title is the target's name, and must have 1 to 200 characters")

  Extract { molecule, sources } = inputs.extract_molecule(record, hydrogens)
  placed = molecule.placed_at(records.shape_of(record, sources))
  measurement = measurements.read(molecule, placed)
  (name, molecule, measurement)
}

// `labels` has the target's label for each of the record's atoms, or none if it was set aside.
pub data Guess { shape: Shape, labels: List<Label?> }

pub fn read_guesses(request: Request, target: Molecule, file: [u8]) -> List<Guess> {
  sent = request.compute(() => read_records(file, max_guesses))
  cpu_limit.run(
    matching_cpu,
    activity: "matching",
    too_hard: "this file takes too long to match, so enter in JSON",
    () => request.compute(() => match_records(target, sent)),
  )
}

fn match_records(target: Molecule, sent: [Record]) -> List<Guess> {
  hydrogens = matching.hydrogens_of(target) else fail error.new(
    422,
    "the target lists some hydrogens and counts others, and a file can't say which are which, so enter in JSON",
    code: "needs_labels",
  )

  var guesses = List<Guess>()
  for rank, record in sent {
    sources = matching.find_sources(target, record, hydrogens)
      else fail wrong_atoms(target, record, number: rank + 1)
    guesses.push(Guess {
      shape: records.shape_of(record, sources),
      labels: matching.labels(target, record, sources),
    })
  }

  guesses
}

fn wrong_atoms(target: Molecule, record: Record, number: Int) -> error.Error {
  (sent, wanted) = (matching.formula(record), matching.formula(records.template("", target)))
  message = if sent == wanted {
    "record {number}'s bonds differ from the target's"
  } else {
    "record {number} is {if sent.is_empty() { "empty" } else { sent }}, but the target is {wanted}"
  }

  refusals.with_message(error.new(400, code: "wrong_atoms"), message)
}

fn bad_file(line_number: Int, reason: Str) -> error.Error {
  refusals.with_message(error.new(400, code: "bad_file"), "line {line_number}: {reason}")
}
