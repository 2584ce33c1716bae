// Tells a team where its guess went wrong. Atoms are named as they were in that guess.
import json { Json }
import ./geometry { distance, Shape, units_per_angstrom }
import ./molecule { Label, Molecule }
import ./scoring { Answer, Marks }
import ./symmetry { Pair }

const regions_shown = 3
const overlaps_shown = 10

// In Å.
pub type Length = Decimal(3)

// An atom together with those bonded to it, and the mean error of all of their distances.
pub data Region is Json { center: Label, atoms: List<Label>, mean_error: Length }

// `depth` is how much too close the atoms are.
pub data Overlap is Json { atoms: (Label, Label), depth: Length }

pub data GuessReport is Json {
  marks: Marks,
  worst_regions: List<Region>,
  worst_overlaps: List<Overlap>,
}

pub fn report(molecule: Molecule, answer: Answer, guess: Shape) -> GuessReport {
  claim result.marks == answer.marks(guess)

  GuessReport {
    marks: answer.marks(guess),
    worst_regions: worst_regions(molecule, errors_by_atom(answer, guess)),
    worst_overlaps: worst_overlaps(molecule, answer, guess),
  }
}

// For each atom, the total error of its distances to the others, matched up as they are for a
// score.
fn errors_by_atom(answer: Answer, guess: Shape) -> List<Int> {
  var errors = List.filled(guess.size, 0)
  for class in answer.classes {
    guessed = class.pairs.map(((a, b)) => (distance(guess[a], guess[b]), a, b)).sorted()
    for at, (apart, a, b) in guessed {
      error = (apart - class.measured[at]).abs()
      errors[a] += error
      errors[b] += error
    }
  }

  errors
}

fn worst_regions(molecule: Molecule, errors: [Int]) -> List<Region> {
  var worst = List<Region>()
  for region in regions(molecule, errors).sorted_by(region => -region.mean_error) {
    if worst.size == regions_shown or region.mean_error == 0 { break }

    // One bad spot shouldn't fill the list.
    if not worst.any(shown => shown.atoms.has(region.center)) { worst.push(region) }
  }

  worst
}

fn regions(molecule: Molecule, errors: [Int]) -> List<Region> {
  var found = List<Region>()
  for center, neighbors in molecule.neighbors() {
    // An atom at an end is part of its neighbor's region, unless there are only the two.
    if neighbors.size == 1 and errors.size > 2 { continue }

    members = (neighbors + [center]).sorted()
    found.push(Region {
      center: molecule.atoms[center].label,
      atoms: members.map(atom => molecule.atoms[atom].label),
      mean_error: mean_length(members.sum(atom => errors[atom]), members.size * (errors.size - 1)),
    })
  }

  found
}

fn worst_overlaps(molecule: Molecule, answer: Answer, guess: Shape) -> List<Overlap> {
  var found = List<(Int, Size, Size)>()
  for class in answer.classes {
    for (a, b) in class.pairs {
      depth = class.closest - distance(guess[a], guess[b])
      if depth > 0 { found.push((depth, a, b)) }
    }
  }

  deepest(molecule, found)
}

// Whether it's at least this many units deep, to within rounding.
spec fn Overlap.is_as_deep(self, depth: Int) -> Bool {
  @depth * 1_000_000 > Length(1) * (depth - 500)
}

spec fn Overlap.is_of(self, molecule: Molecule, pair: Pair) -> Bool {
  molecule.atoms.get(pair.0)?.label == @atoms.0 and molecule.atoms.get(pair.1)?.label == @atoms.1
}

// Whether it names these atoms, and rounds their depth to the nearest 0.001 Å, which isn't 0.000.
pub spec fn Overlap.shows(self, molecule: Molecule, depth: Int, pair: Pair) -> Bool {
  @is_of(molecule, pair) and depth >= 500 and @is_as_deep(depth) and not @is_as_deep(depth + 1_000)
}

// Whether the list has these atoms, unless their depth rounds to 0.000 Å or it's full of pairs that
// are at least as deep.
pub spec fn accounts_for(shown: [Overlap], molecule: Molecule, depth: Int, pair: Pair) -> Bool {
  depth < 500
    or (any overlap in shown { overlap.is_of(molecule, pair) and overlap.is_as_deep(depth) })
    or (shown.size == 10 and every overlap in shown { overlap.is_as_deep(depth) })
}

// Each of `found` is a depth and two atoms. Those of equal depth keep their order.
pub fn deepest(molecule: Molecule, take found: List<(Int, Size, Size)>) -> List<Overlap> {
  claim every (depth, a, b) in old found { accounts_for(result, molecule, depth, (a, b)) }
  claim every overlap in result {
    any (depth, a, b) in old found { overlap.shows(molecule, depth, (a, b)) }
  }

  found.sort_by_int(((depth, _, _)) => -depth)
  shown = found.first_items(overlaps_shown).map(((depth, a, b)) => {
    Overlap {
      atoms: (molecule.atoms[a].label, molecule.atoms[b].label),
      depth: mean_length(depth, 1),
    }
  })

  // Where the limit is the measured distance, rounding alone can put a pair just inside it.
  shown.filter(overlap => overlap.depth > 0)
}

fn mean_length(total_units: Int, count: Int) -> Length {
  Length.from_ratio(total_units, count * units_per_angstrom, :half_up) else panic("count isn't 0")
}
