// Tells a team where its guess went wrong. Atoms are named as they were in that guess.
import json { Json }
import ./geometry { distance, Length, Shape, units_per_angstrom }
import ./molecule { Label, Molecule }
import ./overlaps { Clash, Overlap }
import ./scoring { Answer, Marks }

const regions_shown = 3

// An atom together with those bonded to it, and the mean error of all of their distances.
pub data Region is Json { center: Label, atoms: List<Label>, mean_error: Length }

pub data GuessReport is Json {
  marks: Marks,
  worst_regions: List<Region>,
  worst_overlaps: List<Overlap>,
}

pub fn report(molecule: Molecule, answer: Answer, guess: Shape) -> GuessReport {
  claim result.marks == answer.marks(guess)

  GuessReport {
    marks: answer.marks(guess),
    worst_regions: worst_regions(molecule, errors_by_atom(answer, guess)),
    worst_overlaps: worst_overlaps(molecule, answer, guess),
  }
}

// For each atom, the total error of its distances to the others, matched up as they are for a
// score.
fn errors_by_atom(answer: Answer, guess: Shape) -> List<Int> {
  var errors = List.filled(guess.size, 0)
  for class in answer.classes {
    guessed = class.pairs.map(((a, b)) => (distance(guess[a], guess[b]), a, b)).sorted()
    for at, (apart, a, b) in guessed {
      error = (apart - class.measured[at]).abs()
      errors[a] += error
      errors[b] += error
    }
  }

  errors
}

fn worst_regions(molecule: Molecule, errors: [Int]) -> List<Region> {
  var worst = List<Region>()
  for region in regions(molecule, errors).sorted_by(region => -region.mean_error) {
    if worst.size == regions_shown or region.mean_error == 0 { break }

    // One bad spot shouldn't fill the list.
    if not worst.any(shown => shown.atoms.has(region.center)) { worst.push(region) }
  }

  worst
}

fn regions(molecule: Molecule, errors: [Int]) -> List<Region> {
  var found = List<Region>()
  for center, neighbors in molecule.neighbors() {
    // An atom at an end is part of its neighbor's region, unless there are only the two.
    if neighbors.size == 1 and errors.size > 2 { continue }

    members = (neighbors + [center]).sorted()
    found.push(Region {
      center: molecule.atoms[center].label,
      atoms: members.map(atom => molecule.atoms[atom].label),
      mean_error: mean_length(members.sum(atom => errors[atom]), members.size * (errors.size - 1)),
    })
  }

  found
}

// Unlike a warning, this uses the score's limits, some of which were measured.
fn worst_overlaps(molecule: Molecule, answer: Answer, guess: Shape) -> List<Overlap> {
  var found = List<Clash>()
  for class in answer.classes {
    for pair in class.pairs {
      if overlaps.clash_in(guess, pair, class.closest) is some(clash) { found.push(clash) }
    }
  }

  overlaps.deepest(molecule, found)
}

fn mean_length(total_units: Int, count: Int) -> Length {
  Length.from_ratio(total_units, count * units_per_angstrom, :half_up) else panic("count isn't 0")
}
