// Finds the atoms of a guess that are too close, and lists the deepest for a warning or a report.
//
// A warning mustn't use the score's limits. Some of those are measured distances, and a team could
// work one out by adding the depth to its own distance. So `warnings` is given no measurement, and
// this module doesn't import the score. The usual limits are never lower than the score's, so they
// miss nothing that costs points (see proofs/costly_overlaps.stet).
import json { Json }
import ./elements { covalent_radius }
import ./geometry { distance, Distance, Length, Shape, span, to_length, units_per_angstrom }
import ./molecule { Atom, has_bond, Label, Molecule }
import ./symmetry { Pair }

// Atoms overlap if they're closer than this share of their covalent radii, when they're bonded, and
// otherwise if there's less than this gap between those radii.
const bonded_percent = 60
const unbonded_gap = 6 * units_per_angstrom / 10

const overlaps_shown = 10

// Two atoms of a guess that are too close, and by how many units.
pub data Clash { pair: Pair, depth: Int }

// A clash as a team is shown it.
pub data Overlap is Json { atoms: (Label, Label), depth: Length }

pub spec fn usual_limit(molecule: Molecule, pair: Pair) -> Int {
  a = molecule.atoms.get(pair.0) else return 0
  b = molecule.atoms.get(pair.1) else return 0
  radii = covalent_radius(a.element) + covalent_radius(b.element)
  if has_bond(molecule.bonds, a, b) { radii * 60 / 100 } else { radii + 600_000 }
}

// The distance below which two atoms overlap, unless they were measured closer still.
pub fn usual_closest(a: Atom, b: Atom, are_bonded: Bool) -> Distance {
  radii = covalent_radius(a.element) + covalent_radius(b.element)
  if are_bonded { radii * bonded_percent / 100 } else { radii + unbonded_gap }
}

// Returns none unless the guess has this pair less than `closest` apart.
pub fn clash_in(guess: Shape, pair: Pair, closest: Distance) -> Clash? {
  depth = closest - distance(guess[pair.0], guess[pair.1])
  if depth > 0 { Clash { pair, depth } } else { none }
}

// Whether it's at least this many units deep, to within rounding.
spec fn Overlap.is_as_deep(self, depth: Int) -> Bool {
  @depth * 1_000_000 > Length(1) * (depth - 500)
}

spec fn Overlap.is_of(self, molecule: Molecule, pair: Pair) -> Bool {
  molecule.atoms.get(pair.0)?.label == @atoms.0 and molecule.atoms.get(pair.1)?.label == @atoms.1
}

// Whether it names these atoms, and rounds their depth to the nearest 0.001 Å, which isn't 0.000.
spec fn Overlap.shows(self, molecule: Molecule, depth: Int, pair: Pair) -> Bool {
  @is_of(molecule, pair) and depth >= 500 and @is_as_deep(depth) and not @is_as_deep(depth + 1_000)
}

// Whether the list has these atoms, unless their depth rounds to 0.000 Å or it's full of pairs that
// are at least as deep.
pub spec fn accounts_for(shown: [Overlap], molecule: Molecule, depth: Int, pair: Pair) -> Bool {
  depth < 500
    or (any overlap in shown { overlap.is_of(molecule, pair) and overlap.is_as_deep(depth) })
    or (shown.size == 10 and every overlap in shown { overlap.is_as_deep(depth) })
}

// Clashes of equal depth keep their order.
pub fn deepest(molecule: Molecule, take found: List<Clash>) -> List<Overlap> {
  claim every clash in old found { accounts_for(result, molecule, clash.depth, clash.pair) }
  claim every overlap in result {
    any clash in old found { overlap.shows(molecule, clash.depth, clash.pair) }
  }

  found.sort_by_int(clash => -clash.depth)
  shown = found.first_items(overlaps_shown).map(clash => {
    (a, b) = clash.pair
    Overlap {
      atoms: (molecule.atoms[a].label, molecule.atoms[b].label),
      depth: to_length(clash.depth),
    }
  })

  // Where the limit is the measured distance, rounding alone can put a pair just inside it.
  shown.filter(overlap => overlap.depth > 0)
}

// Two atoms, and the distance below which they usually overlap.
data Limit { pair: Pair, closest: Distance }

spec fn usual_depth(molecule: Molecule, guess: Shape, pair: Pair) -> Int {
  usual_limit(molecule, pair) - span(guess, pair)
}

// Returns a list for each guess.
pub fn warnings(molecule: Molecule, guesses: [Shape]) -> List<List<Overlap>> {
  // No pair that's inside its usual limit is overlooked.
  claim result.size == guesses.size and every rank, guess in guesses {
    every pair: Pair {
      if pair.0 < pair.1 < molecule.atoms.size {
        accounts_for(result[rank], molecule, usual_depth(molecule, guess, pair), pair)
      }
    }
  }

  // Each pair that's shown is inside that limit, by the depth that's shown.
  claim every rank, guess in guesses {
    every overlap in result[rank] {
      any pair: Pair {
        pair.0 < pair.1 and overlap.shows(molecule, usual_depth(molecule, guess, pair), pair)
      }
    }
  }

  limits = usual_limits(molecule)
  guesses.map(guess => deepest(molecule, too_close(limits, guess)))
}

// They're in the molecule's order, which settles ties.
fn usual_limits(molecule: Molecule) -> List<Limit> {
  claim every limit in result {
    limit.pair.0 < limit.pair.1 and limit.closest == usual_limit(molecule, limit.pair)
  }

  claim every pair: Pair {
    if pair.0 < pair.1 < molecule.atoms.size { result.any(limit => limit.pair == pair) }
  }

  (atoms, neighbors) = (molecule.atoms, molecule.neighbors())
  symmetry.all_pairs(atoms.size).map(((a, b)) => {
    Limit { pair: (a, b), closest: usual_closest(atoms[a], atoms[b], neighbors[a].has(b)) }
  })
}

spec fn Limit.is_crossed(self, guess: Shape, clash: Clash) -> Bool {
  clash.pair == @pair and clash.depth == @closest - span(guess, @pair)
}

fn too_close(limits: [Limit], guess: Shape) -> List<Clash> {
  claim every clash in result {
    any limit in limits { limit.is_crossed(guess, clash) }
  }

  claim every limit in limits {
    span(guess, limit.pair) >= limit.closest
      or any clash in result { limit.is_crossed(guess, clash) }
  }

  limits.filter_map(limit => clash_in(guess, limit.pair, limit.closest))
}
