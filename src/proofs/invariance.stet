// Proofs that a guess's marks don't depend on where it is, or on how it's numbered.
part of scoring

spec fn distances_in(pairs: [Pair], shape: Shape) -> [Distance] {
  pairs.map(pair => span(shape, pair)).sorted()
}

spec fn error_between(guessed: [Distance], measured: [Distance]) -> Int {
  range_list(0, guessed.size)
    .sum(at => min(((guessed.get(at) else 0) - (measured.get(at) else 0)).abs(), max_error))
}

spec fn error_in(class: PairClass, guess: Shape) -> Int {
  error_between(distances_in(class.pairs, guess), class.measured)
}

spec fn overlap_in(class: PairClass, guess: Shape) -> Int {
  distances_in(class.pairs, guess).sum(apart => max(class.closest - apart, 0))
}

// This covers any rotation or reflection, as far as rounding leaves the distances alone.
pub proof fn only_distances_count(answer: Answer, guess: Shape, moved: Shape) {
  require moved.size == guess.size
  require every a in 0..guess.size {
    every b in 0..guess.size { distance(moved[a], moved[b]) == distance(guess[a], guess[b]) }
  }

  claim if answer.marks(guess) returns before and answer.marks(moved) returns after {
    after == before
  }

  same_totals(answer.classes, moved, guess)
}

pub proof fn moving_changes_nothing(
  answer: Answer,
  guess: Shape,
  moved: Shape,
  x: Int,
  y: Int,
  z: Int,
) {
  require moved.size == guess.size
  require every atom, point in guess {
    moved[atom].x == point.x + x and moved[atom].y == point.y + y and moved[atom].z == point.z + z
  }

  claim if answer.marks(guess) returns before and answer.marks(moved) returns after {
    after == before
  }

  only_distances_count(answer, guess, moved)
}

// Renumbering a guess by any symmetry of its molecule leaves its marks exactly as they were.
pub proof fn symmetry_changes_nothing(
  molecule: Molecule,
  measurement: Shape,
  guess: Shape,
  renumbered: Shape,
  images: [Size],
) {
  require symmetry.is_symmetry(molecule, images)
  require guess.size == images.size and renumbered.size == images.size
  require every atom, image in images { renumbered[atom] == guess[image] }

  claim if symmetry.classes_of(molecule) returns classes
      and Answer(molecule, classes.pairs, measurement) returns answer
      and answer.marks(guess) returns before
      and answer.marks(renumbered) returns after {
    after == before
  }

  if symmetry.classes_of(molecule) returns found
      and Answer(molecule, found.pairs, measurement) returns truth {
    prove every at, class in truth.classes { is_shuffled(class.pairs, images) } by {
      symmetry_shuffles(molecule, found.pairs[at], images)
    }

    renumbering_changes_nothing(truth, guess, renumbered, images)
  }
}

// A record gets the same marks whichever match is used, so also as if it were labelled by hand.
pub proof fn choice_of_match_changes_nothing(
  molecule: Molecule,
  measurement: Shape,
  sent: Molecule,
  positions: Shape,
  first: [Size],
  second: [Size],
) {
  require symmetry.is_match(molecule, sent, first) and symmetry.is_match(molecule, sent, second)
  require positions.size == sent.atoms.size

  claim if symmetry.classes_of(molecule) returns classes
      and Answer(molecule, classes.pairs, measurement) returns answer
      and answer.marks(first.map(at => positions[at])) returns before
      and answer.marks(second.map(at => positions[at])) returns after {
    after == before
  }

  symmetry.matches_differ_by_symmetry(molecule, sent, first, second)
  symmetry_changes_nothing(
    molecule,
    measurement,
    first.map(at => positions[at]),
    second.map(at => positions[at]),
    symmetry.between(first, second),
  )
}

spec fn is_shuffled(pairs: [Pair], images: [Size]) -> Bool {
  pairs.all(pair => pair.0 < images.size and pair.1 < images.size)
    and is_permutation(pairs.map(pair => image_of(pair, images)), pairs)
}

proof fn symmetry_shuffles(molecule: Molecule, pairs: [Pair], images: [Size]) {
  require symmetry.is_symmetry(molecule, images) and symmetry.is_pair_class(molecule, pairs)

  claim is_shuffled(pairs, images)

  moved = pairs.map(pair => image_of(pair, images))

  // Each pair's image is in the class, and no two have the same one, so the images fill it.
  prove (every image in moved { pairs.has(image) }) and symmetry.has_no_repeats(moved)
  symmetry.same_size_and_members(moved, pairs)
}

// The same holds for any classes, and any renumbering that shuffles each of them.
pub proof fn renumbering_changes_nothing(
  answer: Answer,
  guess: Shape,
  renumbered: Shape,
  images: [Size],
) {
  require renumbered.size == guess.size and images.size == guess.size
  require every atom, image in images { image < guess.size and renumbered[atom] == guess[image] }
  require every class in answer.classes {
    class.pairs.all(pair => pair.0 < guess.size and pair.1 < guess.size)
      and is_permutation(class.pairs.map(pair => image_of(pair, images)), class.pairs)
  }

  claim if answer.marks(guess) returns before and answer.marks(renumbered) returns after {
    after == before
  }

  prove every class in answer.classes {
    distances_in(class.pairs, renumbered) == distances_in(class.pairs, guess)
  } by {
    class_is_shuffled(class.pairs, guess, renumbered, images)
  }

  same_totals(answer.classes, renumbered, guess)
}

proof fn same_totals(classes: [PairClass], a: Shape, b: Shape) {
  require every class in classes { distances_in(class.pairs, a) == distances_in(class.pairs, b) }

  claim classes.sum(class => error_in(class, a)) == classes.sum(class => error_in(class, b))
  claim classes.sum(class => overlap_in(class, a)) == classes.sum(class => overlap_in(class, b))

  if classes.size > 0 { same_totals(classes[..classes.size - 1], a, b) }
}

pub spec fn image_of(pair: Pair, images: [Size]) -> Pair {
  (a, b) = (images[pair.0], images[pair.1])
  if a < b { (a, b) } else { (b, a) }
}

proof fn class_is_shuffled(pairs: [Pair], guess: Shape, renumbered: Shape, images: [Size]) {
  require renumbered.size == guess.size and images.size == guess.size
  require every atom, image in images { image < guess.size and renumbered[atom] == guess[image] }
  require pairs.all(pair => pair.0 < guess.size and pair.1 < guess.size)
  require is_permutation(pairs.map(pair => image_of(pair, images)), pairs)

  claim distances_in(pairs, renumbered) == distances_in(pairs, guess)

  shuffled = pairs.map(pair => image_of(pair, images))

  prove pairs.map(pair => span(renumbered, pair)) == shuffled.map(pair => span(guess, pair))
  permutation_map(shuffled, pairs, pair => span(guess, pair))
  sorts_agree(pairs.map(pair => span(renumbered, pair)), pairs.map(pair => span(guess, pair)))
}

proof fn sorts_agree(a: [Distance], b: [Distance]) {
  require is_permutation(a, b)

  claim a.sorted() == b.sorted()
}
