// Warns a team of the overlaps in its guesses, as it enters.
//
// A warning mustn't use the score's limits. Some of those are measured distances, and a team could
// work one out by adding the depth to its own distance. The usual limits are never lower, so they
// miss nothing that costs points.
import ./feedback { Overlap }
import ./geometry { distance, Distance, Shape }
import ./molecule { Molecule }
import ./scoring
import ./symmetry

// Two atoms, and the distance below which they usually overlap.
data Limit { a: Size, b: Size, closest: Distance }

// Returns a list for each guess.
pub fn overlaps(molecule: Molecule, guesses: [Shape]) -> List<List<Overlap>> {
  limits = usual_limits(molecule)
  guesses.map(guess => feedback.deepest(molecule, too_close(limits, guess)))
}

// They're in the molecule's order, which settles ties.
fn usual_limits(molecule: Molecule) -> List<Limit> {
  (atoms, neighbors) = (molecule.atoms, molecule.neighbors())
  symmetry.all_pairs(atoms.size).map(((a, b)) => {
    Limit { a, b, closest: scoring.usual_closest(atoms[a], atoms[b], neighbors[a].has(b)) }
  })
}

fn too_close(limits: [Limit], guess: Shape) -> List<(Int, Size, Size)> {
  var found = List<(Int, Size, Size)>()
  for Limit { a, b, closest } in limits {
    depth = closest - distance(guess[a], guess[b])
    if depth > 0 { found.push((depth, a, b)) }
  }

  found
}
