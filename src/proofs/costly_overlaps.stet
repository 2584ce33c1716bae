// Proves that a warning, which never sees the measurement, misses no overlap that costs points.
part of scoring

// Whatever was measured, each overlap that the score counts is accounted for in its guess's
// warning.
pub proof fn costly_overlaps_are_warned_of(
  molecule: Molecule,
  measurement: Shape,
  guesses: [Shape],
) {
  claim if symmetry.classes_of(molecule) returns classes
      and Answer(molecule, classes.pairs, measurement) returns answer
      and overlaps.warnings(molecule, guesses) returns warned {
    every rank, guess in guesses {
      every class in answer.classes {
        every pair in class.pairs {
          overlaps.accounts_for(warned[rank], molecule, class.closest - span(guess, pair), pair)
        }
      }
    }
  }

  limits_are_at_most_usual(molecule, measurement)
}

// Whatever was measured, no pair's limit is above its usual one.
pub proof fn limits_are_at_most_usual(molecule: Molecule, measurement: Shape) {
  claim if symmetry.classes_of(molecule) returns classes
      and Answer(molecule, classes.pairs, measurement) returns answer {
    every class in answer.classes {
      every pair in class.pairs {
        pair.0 < pair.1 < molecule.atoms.size and class.closest <= usual_limit(molecule, pair)
      }
    }
  }

  if symmetry.classes_of(molecule) returns found
      and Answer(molecule, found.pairs, measurement) returns truth {
    prove every at, class in truth.classes {
      every pair in class.pairs {
        pair.0 < pair.1 < molecule.atoms.size and class.closest <= usual_limit(molecule, pair)
      }
    } by {
      class_has_one_limit(molecule, found.pairs[at], class.pairs[0], pair)
    }
  }
}

proof fn class_has_one_limit(molecule: Molecule, class: [Pair], from: Pair, to: Pair) {
  require symmetry.is_pair_class(molecule, class) and class.has(from) and class.has(to)

  claim usual_limit(molecule, from) == usual_limit(molecule, to)
}
