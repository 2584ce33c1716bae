// Finds the atoms of a guess that are too close, and lists the deepest for a warning or a report.
//
// Nothing here may use a measurement, or the score's limits. Some of those are measured distances,
// and a team could work one out by adding a warning's depth to its own distance. The usual limits
// are never lower, so a warning misses nothing that costs points (proofs/costly_overlaps.stet).
import json { Json }
import ./elements { covalent_radius }
import ./geometry { distance, Distance, Length, Shape, span, to_length, units_per_angstrom }
import ./molecule { Atom, has_bond, Label, Molecule }
import ./symmetry { Pair }

// Atoms overlap if they're closer than this share of their covalent radii, when they're bonded, and
// otherwise if there's less than this gap between those radii.
const bonded_percent = 60
const unbonded_gap = 6 * units_per_angstrom / 10

const overlaps_shown = 10

// `depth` is how much too close the atoms are.
pub data Overlap is Json { atoms: (Label, Label), depth: Length }

pub spec fn usual_limit(molecule: Molecule, pair: Pair) -> Int {
  a = molecule.atoms.get(pair.0) else return 0
  b = molecule.atoms.get(pair.1) else return 0
  radii = covalent_radius(a.element) + covalent_radius(b.element)
  if has_bond(molecule.bonds, a, b) { radii * 60 / 100 } else { radii + 600_000 }
}

// The distance below which two atoms overlap, unless they were measured closer still.
pub fn usual_closest(a: Atom, b: Atom, are_bonded: Bool) -> Distance {
  radii = covalent_radius(a.element) + covalent_radius(b.element)
  if are_bonded { radii * bonded_percent / 100 } else { radii + unbonded_gap }
}

// Whether it's at least this many units deep, to within rounding.
spec fn Overlap.is_as_deep(self, depth: Int) -> Bool {
  @depth * 1_000_000 > Length(1) * (depth - 500)
}

spec fn Overlap.is_of(self, molecule: Molecule, pair: Pair) -> Bool {
  molecule.atoms.get(pair.0)?.label == @atoms.0 and molecule.atoms.get(pair.1)?.label == @atoms.1
}

// Whether it names these atoms, and rounds their depth to the nearest 0.001 Å, which isn't 0.000.
spec fn Overlap.shows(self, molecule: Molecule, depth: Int, pair: Pair) -> Bool {
  @is_of(molecule, pair) and depth >= 500 and @is_as_deep(depth) and not @is_as_deep(depth + 1_000)
}

// Whether the list has these atoms, unless their depth rounds to 0.000 Å or it's full of pairs that
// are at least as deep.
pub spec fn accounts_for(shown: [Overlap], molecule: Molecule, depth: Int, pair: Pair) -> Bool {
  depth < 500
    or (any overlap in shown { overlap.is_of(molecule, pair) and overlap.is_as_deep(depth) })
    or (shown.size == 10 and every overlap in shown { overlap.is_as_deep(depth) })
}

// Each of `found` is a depth and two atoms. Those of equal depth keep their order.
pub fn deepest(molecule: Molecule, take found: List<(Int, Size, Size)>) -> List<Overlap> {
  claim every (depth, a, b) in old found { accounts_for(result, molecule, depth, (a, b)) }
  claim every overlap in result {
    any (depth, a, b) in old found { overlap.shows(molecule, depth, (a, b)) }
  }

  found.sort_by_int(((depth, _, _)) => -depth)
  shown = found.first_items(overlaps_shown).map(((depth, a, b)) => {
    Overlap { atoms: (molecule.atoms[a].label, molecule.atoms[b].label), depth: to_length(depth) }
  })

  // Where the limit is the measured distance, rounding alone can put a pair just inside it.
  shown.filter(overlap => overlap.depth > 0)
}

// Two atoms, and the distance below which they usually overlap.
data Limit { a: Size, b: Size, closest: Distance }

spec fn usual_depth(molecule: Molecule, guess: Shape, pair: Pair) -> Int {
  usual_limit(molecule, pair) - span(guess, pair)
}

// Returns a list for each guess.
pub fn warnings(molecule: Molecule, guesses: [Shape]) -> List<List<Overlap>> {
  // No pair that's inside its usual limit is overlooked.
  claim result.size == guesses.size and every rank, guess in guesses {
    every pair: Pair {
      if pair.0 < pair.1 < molecule.atoms.size {
        accounts_for(result[rank], molecule, usual_depth(molecule, guess, pair), pair)
      }
    }
  }

  // Each pair that's shown is inside that limit, by the depth that's shown.
  claim every rank, guess in guesses {
    every overlap in result[rank] {
      any pair: Pair {
        pair.0 < pair.1 and overlap.shows(molecule, usual_depth(molecule, guess, pair), pair)
      }
    }
  }

  limits = usual_limits(molecule)
  guesses.map(guess => deepest(molecule, too_close(limits, guess)))
}

// They're in the molecule's order, which settles ties.
fn usual_limits(molecule: Molecule) -> List<Limit> {
  claim every limit in result {
    limit.a < limit.b and limit.closest == usual_limit(molecule, (limit.a, limit.b))
  }

  claim every pair: Pair {
    if pair.0 < pair.1 < molecule.atoms.size { result.any(limit => (limit.a, limit.b) == pair) }
  }

  (atoms, neighbors) = (molecule.atoms, molecule.neighbors())
  symmetry.all_pairs(atoms.size).map(((a, b)) => {
    Limit { a, b, closest: usual_closest(atoms[a], atoms[b], neighbors[a].has(b)) }
  })
}

spec fn Limit.is_crossed(self, guess: Shape, found: (Int, Size, Size)) -> Bool {
  found.0 == @closest - span(guess, (@a, @b)) and found.1 == @a and found.2 == @b
}

fn too_close(limits: [Limit], guess: Shape) -> List<(Int, Size, Size)> {
  claim every found in result {
    any limit in limits { limit.is_crossed(guess, found) }
  }

  claim every limit in limits {
    span(guess, (limit.a, limit.b)) >= limit.closest
      or any found in result { limit.is_crossed(guess, found) }
  }

  var found = List<(Int, Size, Size)>()
  for Limit { a, b, closest } in limits {
    depth = closest - distance(guess[a], guess[b])
    if depth > 0 { found.push((depth, a, b)) }
  }

  found
}
