// Warns a team of the overlaps in its guesses, as it enters.
//
// A warning mustn't use the score's limits. Some of those are measured distances, and a team could
// work one out by adding the depth to its own distance. The usual limits are never lower, so they
// miss nothing that costs points.
import ./feedback { accounts_for, Overlap }
import ./geometry { distance, Distance, Shape }
import ./molecule { Molecule }
import ./scoring { Answer, span, usual_limit }
import ./symmetry { Pair }

// Two atoms, and the distance below which they usually overlap.
data Limit { a: Size, b: Size, closest: Distance }

spec fn usual_depth(molecule: Molecule, guess: Shape, pair: Pair) -> Int {
  usual_limit(molecule, pair) - span(guess, pair)
}

// Returns a list for each guess.
pub fn overlaps(molecule: Molecule, guesses: [Shape]) -> List<List<Overlap>> {
  // No pair that's inside its usual limit is overlooked.
  claim result.size == guesses.size and every rank, guess in guesses {
    every pair: Pair {
      if pair.0 < pair.1 < molecule.atoms.size {
        accounts_for(result[rank], molecule, usual_depth(molecule, guess, pair), pair)
      }
    }
  }

  // Each pair that's shown is inside that limit, by the depth that's shown.
  claim every rank, guess in guesses {
    every overlap in result[rank] {
      any pair: Pair {
        pair.0 < pair.1 and overlap.shows(molecule, usual_depth(molecule, guess, pair), pair)
      }
    }
  }

  limits = usual_limits(molecule)
  guesses.map(guess => feedback.deepest(molecule, too_close(limits, guess)))
}

// They're in the molecule's order, which settles ties.
fn usual_limits(molecule: Molecule) -> List<Limit> {
  claim every limit in result {
    limit.a < limit.b and limit.closest == usual_limit(molecule, (limit.a, limit.b))
  }

  claim every pair: Pair {
    if pair.0 < pair.1 < molecule.atoms.size { result.any(limit => (limit.a, limit.b) == pair) }
  }

  (atoms, neighbors) = (molecule.atoms, molecule.neighbors())
  symmetry.all_pairs(atoms.size).map(((a, b)) => {
    Limit { a, b, closest: scoring.usual_closest(atoms[a], atoms[b], neighbors[a].has(b)) }
  })
}

spec fn Limit.is_crossed(self, guess: Shape, found: (Int, Size, Size)) -> Bool {
  found.0 == @closest - span(guess, (@a, @b)) and found.1 == @a and found.2 == @b
}

fn too_close(limits: [Limit], guess: Shape) -> List<(Int, Size, Size)> {
  claim every found in result {
    any limit in limits { limit.is_crossed(guess, found) }
  }

  claim every limit in limits {
    span(guess, (limit.a, limit.b)) >= limit.closest
      or any found in result { limit.is_crossed(guess, found) }
  }

  var found = List<(Int, Size, Size)>()
  for Limit { a, b, closest } in limits {
    depth = closest - distance(guess[a], guess[b])
    if depth > 0 { found.push((depth, a, b)) }
  }

  found
}

// Whatever was measured, each overlap that the score counts is accounted for in its guess's
// warning.
pub proof fn costly_overlaps_are_warned_of(
  molecule: Molecule,
  measurement: Shape,
  guesses: [Shape],
) {
  claim if symmetry.classes_of(molecule) returns classes
      and Answer(molecule, classes.pairs, measurement) returns answer
      and overlaps(molecule, guesses) returns warned {
    every rank, guess in guesses {
      every class in answer.classes {
        every pair in class.pairs {
          accounts_for(warned[rank], molecule, class.closest - span(guess, pair), pair)
        }
      }
    }
  }

  scoring.limits_are_at_most_usual(molecule, measurement)
}
