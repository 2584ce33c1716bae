// Facts about shuffled and sorted lists, for the proof that the search misses no symmetry.
part of symmetry

spec fn are_atoms(list: [Int], size: Int) -> Bool {
  every atom in list { 0 <= atom < size }
}

pub spec fn has_no_repeats<T: Exact>(items: [T]) -> Bool {
  every i, a in items {
    every j, b in items { i == j or not identical(a, b) }
  }
}

pub proof fn same_members<T: Exact>(a: [T], b: [T]) {
  require has_no_repeats(a) and has_no_repeats(b)
  require every x in a {
    any y in b { identical(x, y) }
  }

  require every y in b {
    any x in a { identical(x, y) }
  }

  claim is_permutation(a, b)
}

pub proof fn same_size_and_members(a: [Pair], b: [Pair]) {
  require has_no_repeats(a) and a.size == b.size and every pair in a { b.has(pair) }
  decreases a.size

  claim is_permutation(a, b)

  if a.last() is some(last) and b.find_where(pair => pair == last) is some(at) {
    (rest, others) = (a[..a.size - 1], b.without(at))
    same_size_and_members(rest, others)
  }
}

// The atom whose image this is.
spec fn source_of(images: [Int], image: Int) -> Int {
  claim if images.has(image) { 0 <= result < images.size and images[result] == image }

  images.find_where(other => other == image) else 0
}

proof fn images_shuffle(images: [Int], before: [Int], after: [Int]) {
  require is_renumbering(images, images.size)
  require are_atoms(before, images.size) and has_no_repeats(before)
  require are_atoms(after, images.size) and has_no_repeats(after)
  require every atom in 0..images.size { after.has(images[atom]) == before.has(atom) }

  claim is_permutation(before.map(atom => images[atom]), after)

  moved = before.map(atom => images[atom])
  prove every image in after { moved.has(image) } by {
    source = source_of(images, image)
    prove images.has(image) and after.has(images[source])
    prove before.has(source)
    prove moved[source_of(before, source)] == image
  }

  same_members(moved, after)
}

proof fn shuffle_has_images(images: [Int], before: [Int], after: [Int]) {
  require is_renumbering(images, images.size) and are_atoms(before, images.size)
  require is_permutation(before.map(atom => images[atom]), after)

  claim every atom in 0..images.size { after.has(images[atom]) == before.has(atom) }
}

proof fn sorted_colors_agree(a: [Size], b: [Size]) {
  require is_permutation(a, b)

  claim a.sorted() == b.sorted()
}

// Whether a proof's list is small enough for code to sort.
spec fn fits(around: [Surroundings]) -> Bool {
  around.size <= max_atoms and every own in around { own.1.size <= Size.max_items() }
}

proof fn can_be_sorted(around: [Surroundings]) {
  claim is_strict_weak_order(around, (a, b) => a < b)
}

proof fn sorting_orders(around: [Surroundings]) {
  require fits(around)

  claim every j in 0..around.size {
    every i in 0..j { not (around.sorted()[j] < around.sorted()[i]) }
  }

  can_be_sorted(around)
}

proof fn profiles_agree(a: [Surroundings], b: [Surroundings]) {
  require fits(a) and fits(b) and is_permutation(a, b)

  claim a.sorted() == b.sorted()

  sorting_orders(a)
  sorting_orders(b)
  (x, y) = (a.sorted(), b.sorted())
  prove is_permutation(x, y)
  prove every i in 1..y.size { y[i - 1] < y[i] or identical(y[i - 1], y[i]) }
}
