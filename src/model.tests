// A slow, plain version of the score, the report, the warning and the rules for measurements,
// written from README.md and NOTES.md. It works in Å, rounds only distances, and shares no code
// with the program's.
import ./feedback { GuessReport }
import ./geometry { Angstroms, Length }
import ./molecule { Label, Molecule }
import ./overlaps { Overlap }
import ./samples { all_symmetries, bond_table }

pub type Positions = List<[Angstroms; 3]>

// The lengths of the bonds that are over 1.5 times the sum of their atoms' radii.
pub fn long_bonds(molecule: Molecule, positions: Positions) -> Map<(Int, Int), F64> {
  (atoms, bonded) = (molecule.atoms, bond_table(molecule))
  var found = distances(positions)
  found.retain(((a, b), length) => {
    bonded[a][b] and length > 1.5 * (radius(atoms[a].element) + radius(atoms[b].element)) + 1e-9
  })

  found
}

pub fn is_too_large(molecule: Molecule, positions: Positions) -> Bool {
  F64(long_bonds(molecule, positions).size) > F64(molecule.bonds.size) / 2.0
}

pub fn distances(positions: Positions) -> Map<(Int, Int), F64> {
  var found = Map<(Int, Int), F64>()
  for b in 0..positions.size {
    for a in 0..b { found[(a, b)] = apart(positions, (a, b)) }
  }

  found
}

pub data Measured { elements: List<Text>, positions: Positions }

pub fn Measured.is_same_as(self, other: Measured) -> Bool {
  @elements.sorted() == other.elements.sorted() and @elements.all(a => @elements.all(b => {
    (ours, theirs) = (@between(a, b), other.between(a, b))
    every at, length in ours { (length - theirs[at]).abs() <= 0.005 + 1e-9 }
  }))
}

// The distances between two elements, from the shortest up.
fn Measured.between(self, first: Str, second: Str) -> List<F64> {
  var lengths = List<F64>()
  for (a, b), length in distances(@positions) {
    if [(a, b), (b, a)].any(((from, to)) => @elements[from] == first and @elements[to] == second) {
      lengths.push(length)
    }
  }

  lengths.sorted_by(length => length)
}

pub data Verdict {
  molecule: Molecule,
  accuracy: F64 = 0.0,
  overlaps: Map<(Label, Label), F64> = Map(),
  mean_errors: List<F64>,  // For each atom.
}

pub fn judge(molecule: Molecule, measured: Positions, guess: Positions) -> Verdict {
  (atoms, bonded) = (molecule.atoms, bond_table(molecule))
  var verdict = Verdict { molecule, mean_errors: List.filled(atoms.size, 0.0) }
  for class in pair_classes(molecule) {
    truths = class.map(pair => apart(measured, pair)).sorted_by(length => length)
    for at, (a, b) in class.sorted_by(pair => apart(guess, pair)) {
      error = (apart(guess, (a, b)) - truths[at]).abs()
      verdict.accuracy += 100.0 * max(1.0 - error / 2.0, 0.0)
        / F64(atoms.size * (atoms.size - 1) / 2)
      for atom in [a, b] { verdict.mean_errors[atom] += error / F64(atoms.size - 1) }

      limit = min(usual_limit(atoms[a].element, atoms[b].element, bonded[a][b]), truths[0])
      depth = limit - apart(guess, (a, b))
      if depth > 0.0 { verdict.overlaps[(atoms[a].label, atoms[b].label)] = depth }
    }
  }

  verdict
}

fn usual_limit(first: Str, second: Str, are_bonded: Bool) -> F64 {
  radii = radius(first) + radius(second)
  if are_bonded { 0.6 * radii } else { radii + 0.6 }
}

// Depths are counted in whole millionths of an Å, so that ties are exact.
pub fn warning(molecule: Molecule, guess: Positions) -> List<Overlap> {
  (atoms, bonded) = (molecule.atoms, bond_table(molecule))
  depths = distances(guess).map(((a, b), length) => {
    depth = usual_limit(atoms[a].element, atoms[b].element, bonded[a][b]) - length
    ((depth * 1e6).round().to_int() else panic("it's finite"), a, b)
  })

  var shown = List<Overlap>()
  for (depth, a, b) in depths.sorted_by(((depth, a, b)) => (-depth, a, b)) {
    if depth < 500 or shown.size == 10 { break }
    shown.push(Overlap {
      atoms: (atoms[a].label, atoms[b].label),
      depth: Length(0.001) * ((depth + 500) / 1_000),
    })
  }

  shown
}

pub fn interchangeable(molecule: Molecule) -> List<List<Label>> {
  symmetries = all_symmetries(molecule)
  var groups = List<List<Label>>()
  for atom in 0..molecule.atoms.size {
    images = Set.of(symmetries.map(image => image[atom])).keys().sorted()
    if images.size > 1 {
      groups.push_unique(images.map(image => molecule.atoms[image].label))
    }
  }

  groups
}

fn pair_classes(molecule: Molecule) -> Set<List<(Int, Int)>> {
  symmetries = all_symmetries(molecule)
  var classes = Set<List<(Int, Int)>>()
  for b in 0..molecule.atoms.size {
    for a in 0..b {
      images = symmetries.map(image => (min(image[a], image[b]), max(image[a], image[b])))
      classes.add(Set.of(images).keys().sorted())
    }
  }

  classes
}

fn apart(positions: Positions, pair: (Int, Int)) -> F64 {
  (a, b) = (positions[pair.0], positions[pair.1])
  ((a[0] - b[0]).hypot(a[1] - b[1]).hypot(a[2] - b[2]) * 1e6).round() / 1e6
}

fn radius(element: Str) -> F64 {
  match element {
    "C" => 0.76
    "N" => 0.71
    "O" => 0.66
    "H" => 0.31
    "He" => 0.28
    "Hg" => 1.32
    else => panic("drawn molecules have no other elements")
  }
}

fn Verdict.penalty(self) -> F64 { 10.0 * @overlaps.values().sum() }
fn Verdict.score(self) -> F64 { max(@accuracy - @penalty(), 0.0) }

pub fn entry_score(ranked: [Verdict]) -> F64 {
  var best = 0.0
  for rank, verdict in ranked { best = max(best, verdict.score() * (1.0 - 0.05 * F64(rank))) }
  best
}

// Half of the last place of points, and of a length.
pub const points_rounding = 0.00501
const length_rounding = 0.000501

pub fn Verdict.expect_agrees(self, report: GuessReport) {
  marks = report.marks
  expect (F64(marks.accuracy) - @accuracy).abs() <= points_rounding
  expect (F64(marks.overlap_penalty) - @penalty()).abs() <= points_rounding
  expect marks.score == max(marks.accuracy - marks.overlap_penalty, 0)
  @expect_overlaps(report.worst_overlaps)
  @expect_regions(report.worst_regions)
}

// Each overlap that costs points is in the warning, or is no deeper than the ten that are.
pub fn Verdict.expect_warned(self, warned: [Overlap]) {
  for atoms, depth in @overlaps {
    as_deep = warned.filter(overlap => F64(overlap.depth) + length_rounding >= depth)
    expect depth < 0.0004995 or as_deep.size == 10 or as_deep.any(overlap => overlap.atoms == atoms)
  }
}

// Ties may come in either order, so each overlap has to be as deep as any that's left.
fn Verdict.expect_overlaps(self, shown: [Overlap]) {
  var left = copy @overlaps
  left.retain((_, depth) => depth > 0.0004995)  // Any others round to 0.000 Å.
  expect shown.size == min(left.size, 10)
  for overlap in shown {
    depth = left.swap_remove(overlap.atoms) else panic("these atoms don't overlap")
    expect (F64(overlap.depth) - depth).abs() <= length_rounding
    expect left.all((_, other) => other <= depth + 1e-9)
  }
}

fn Verdict.expect_regions(self, shown: [feedback.Region]) {
  var left = @regions()
  for region in shown {
    (atoms, error) = copy left.get(region.center) else panic("this isn't a center that's left")
    expect region.atoms == atoms
    expect (F64(region.mean_error) - error).abs() <= length_rounding and region.mean_error > 0
    expect left.all((_, other) => other.1 <= F64(region.mean_error) + length_rounding)
    left.retain((center, _) => not atoms.has(center))
  }

  expect shown.size == 3 or (shown.size < 3 and left.all((_, other) => other.1 <= length_rounding))
}

// Each region's atoms and mean error, by its center.
fn Verdict.regions(self) -> Map<Label, (List<Label>, F64)> {
  atoms = @molecule.atoms
  var regions = Map<Label, (List<Label>, F64)>()
  for center, bonded in bond_table(@molecule) {
    members = List.filled_by(atoms.size, at => at).filter(at => at == center or bonded[at])
    if members.size > 2 or atoms.size == 2 {
      error = members.sum(at => @mean_errors[at]) / F64(members.size)
      regions[atoms[center].label] = (members.map(at => atoms[at].label), error)
    }
  }

  regions
}
