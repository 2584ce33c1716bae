// Proves that a copy of a measurement is recognized.
part of fingerprint

// `images` has the original of each of the copy's atoms. This covers any move, and any rotation or
// reflection as far as rounding leaves the distances alone.
pub proof fn copy_matches(
  molecule: Molecule,
  shape: Shape,
  renumbered: Molecule,
  moved: Shape,
  images: [Size],
) {
  require symmetry.is_renumbering(images, molecule.atoms.size)
  require shape.size == images.size
    and moved.size == images.size
    and renumbered.atoms.size == images.size
  require every a, image in images { renumbered.atoms[a].element == molecule.atoms[image].element }
  require every a in 0..images.size {
    every b in 0..images.size {
      distance(moved[a], moved[b]) == distance(shape[images[a]], shape[images[b]])
    }
  }

  claim if Fingerprint(renumbered, moved) returns sent
      and sent.matches(molecule, shape) returns is_same {
    is_same
  }

  same_formula(elements_in(molecule), elements_in(renumbered), images)
  if formula_of(molecule) returns formula
      and kinds_of(molecule, formula) returns kinds
      and kinds_of(renumbered, formula) returns new_kinds
      and all_pairs(images.size) returns pairs {
    same_keys(pairs, kinds, shape, new_kinds, moved, images)
  }
}

spec fn elements_in(molecule: Molecule) -> [Element] { molecule.atoms.map(atom => atom.element) }

proof fn same_formula(elements: [Element], renumbered: [Element], images: [Size]) {
  require symmetry.is_renumbering(images, elements.size) and renumbered.size == elements.size
  require every a, image in images { renumbered[a] == elements[image] }

  claim renumbered.sorted() == elements.sorted()

  atoms = range_list(0, elements.size)
  prove every atom in images { atoms[atom] == atom }
  symmetry.same_members<Int>(images, atoms)
  prove renumbered == images.map(atom => element_at(elements, atom))
  prove elements == atoms.map(atom => element_at(elements, atom))
  sorts_agree(renumbered, elements)
}

spec fn element_at(elements: [Element], atom: Int) -> Element { elements.get(atom) else "H" }

proof fn sorts_agree(a: [Element], b: [Element]) {
  require is_permutation(a, b)

  claim a.sorted() == b.sorted()
}

spec fn key_in(kinds: [u8], shape: Shape, pair: Pair) -> Int {
  (a, b) = pair
  if max(a, b) < min(kinds.size, shape.size) {
    sort_key(kinds[a], kinds[b], distance(shape[a], shape[b]))
  } else {
    0
  }
}

spec fn keys_in(pairs: [Pair], kinds: [u8], shape: Shape) -> [Int] {
  pairs.map(pair => key_in(kinds, shape, pair))
}

proof fn same_keys(
  pairs: [Pair],
  kinds: [u8],
  shape: Shape,
  new_kinds: [u8],
  moved: Shape,
  images: [Size],
) {
  require symmetry.is_renumbering(images, shape.size)
  require kinds.size == shape.size and new_kinds.size == shape.size and moved.size == shape.size
  require are_all_pairs(pairs, shape.size)
  require every a, image in images { new_kinds[a] == kinds[image] }
  require every a in 0..images.size {
    every b in 0..images.size {
      distance(moved[a], moved[b]) == distance(shape[images[a]], shape[images[b]])
    }
  }

  claim keys_in(pairs, new_kinds, moved).sorted() == keys_in(pairs, kinds, shape).sorted()

  shuffled = pairs.map(pair => scoring.image_of(pair, images))
  pairs_are_shuffled(pairs, images)
  prove pairs.map(pair => key_in(new_kinds, moved, pair))
    == shuffled.map(pair => key_in(kinds, shape, pair))
  permutation_map(shuffled, pairs, pair => key_in(kinds, shape, pair))
}

spec fn are_all_pairs(pairs: [Pair], size: Int) -> Bool {
  symmetry.has_no_repeats(pairs)
    and every pair: Pair { pairs.has(pair) == (pair.0 < pair.1 < size) }
}

proof fn pairs_are_shuffled(pairs: [Pair], images: [Size]) {
  require symmetry.is_renumbering(images, images.size) and are_all_pairs(pairs, images.size)

  claim is_permutation(pairs.map(pair => scoring.image_of(pair, images)), pairs)

  // Each pair's image is a pair, and no two have the same one, so the images are all the pairs.
  shuffled = pairs.map(pair => scoring.image_of(pair, images))
  symmetry.same_size_and_members(shuffled, pairs)
}
