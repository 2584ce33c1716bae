// Proves that the few symmetries which the search finds stand for all of them.
part of symmetry

spec fn slot_of(a: Int, b: Int) -> Int { min(a, b) * max_atoms + max(a, b) }

spec fn set_of(sets: UnionFind, a: Int, b: Int) -> Int { sets.smallest_in_set(slot_of(a, b)) }

// Whether the renumbering leaves each atom and each pair in its set.
spec fn keeps_sets(images: [Int], sets: UnionFind) -> Bool {
  every a in 0..images.size {
    every b in 0..images.size { set_of(sets, images[a], images[b]) == set_of(sets, a, b) }
  }
}

spec fn Search.keeps_colors(self, images: [Int], colors: [Int]) -> Bool {
  @is_match(self, images) and turns(images, colors, colors)
}

// A symmetry is known if the sets already account for it.
spec fn Search.is_known(self, images: [Int], colors: [Int], sets: UnionFind) -> Bool {
  @keeps_colors(images, colors) and keeps_sets(images, sets)
}

// The sets aren't too small: no symmetry takes anything out of its set.
spec fn Search.misses_none(self, colors: [Int], sets: UnionFind) -> Bool {
  every images: Renumbering {
    if @keeps_colors(images, colors) { keeps_sets(images, sets) }
  }
}

// The sets aren't too large: if known symmetries never lead in or out of some marked slots, then
// no set is partly marked.
spec fn Search.adds_none(self, colors: [Int], sets: UnionFind) -> Bool {
  every marked: List<Bool> {
    if @is_closed(marked, colors, sets) { has_whole_sets(marked, sets) }
  }
}

spec fn Search.is_closed(self, marked: [Bool], colors: [Int], sets: UnionFind) -> Bool {
  every images: Renumbering {
    if @is_known(images, colors, sets) { keeps_marks(images, marked) }
  }
}

spec fn keeps_marks(images: [Int], marked: [Bool]) -> Bool {
  every a in 0..images.size {
    every b in 0..images.size {
      marked.get(slot_of(images[a], images[b])) == marked.get(slot_of(a, b))
    }
  }
}

spec fn has_whole_sets(marked: [Bool], sets: UnionFind) -> Bool {
  every at: Int { marked.get(sets.smallest_in_set(at)) == marked.get(at) }
}

// Whether all that was in one set still is.
spec fn only_merges(before: UnionFind, after: UnionFind) -> Bool {
  every a: Int {
    every b: Int {
      if before.smallest_in_set(a) == before.smallest_in_set(b) {
        after.smallest_in_set(a) == after.smallest_in_set(b)
      }
    }
  }
}

proof fn stays_known(
  search: Search,
  images: [Int],
  colors: [Int],
  before: UnionFind,
  after: UnionFind,
) {
  require search.is_known(images, colors, before) and only_merges(before, after)

  claim search.is_known(images, colors, after)
}

proof fn unpinning_adds_none(search: Search, pinned: [Int], colors: [Int], sets: UnionFind) {
  require search.adds_none(pinned, sets) and only_splits(colors, pinned)

  claim search.adds_none(colors, sets)

  prove every images: Renumbering {
    if search.is_known(images, pinned, sets) { search.is_known(images, colors, sets) }
  }
}

// Whether `after` merges no more than it takes to put each slot with its image.
spec fn is_joined(before: UnionFind, after: UnionFind, images: [Int]) -> Bool {
  only_merges(before, after) and every marked: List<Bool> {
    if has_whole_sets(marked, before) and keeps_marks(images, marked) {
      has_whole_sets(marked, after)
    }
  }
}

proof fn joining_adds_none(
  search: Search,
  found: Renumbering,
  colors: [Int],
  before: UnionFind,
  after: UnionFind,
) {
  require search.adds_none(colors, before) and is_joined(before, after, found)
  require search.is_known(found, colors, after)

  claim search.adds_none(colors, after)

  prove every images: Renumbering {
    if search.is_known(images, colors, before) { search.is_known(images, colors, after) }
  }
}

// Whether a known symmetry turns the pair of `a` and `b` into the one with this slot.
spec fn Search.reaches(self, colors: [Int], sets: UnionFind, a: Int, b: Int, goal: Int) -> Bool {
  any images: Renumbering {
    @is_known(images, colors, sets) and slot_of(images.get(a) else 0, images.get(b) else 0) == goal
  }
}

proof fn known_reaches(
  search: Search,
  colors: [Int],
  sets: UnionFind,
  a: Int,
  b: Int,
  images: [Int],
) {
  require search.is_known(images, colors, sets) and are_atoms([a, b], search.neighbors.size)

  claim search.reaches(colors, sets, a, b, slot_of(images[a], images[b]))
}

proof fn known_combine(
  search: Search,
  colors: [Int],
  sets: UnionFind,
  first: [Int],
  second: [Int],
) {
  require search.is_known(first, colors, sets) and search.is_known(second, colors, sets)

  claim search.is_known(combined(first, second), colors, sets)

  matches_combine(search, search, first, second)
}

spec fn undone(images: [Int]) -> [Int] {
  range_list(0, images.size).map(image => source_of(images, image))
}

proof fn known_undo(search: Search, colors: [Int], sets: UnionFind, images: [Int]) {
  require search.is_known(images, colors, sets)

  claim search.is_known(undone(images), colors, sets)
  claim every atom, image in images { undone(images)[image] == atom }

  back = undone(images)

  prove every atom, image in images { back[image] == atom }
}

proof fn reaches_further(
  search: Search,
  colors: [Int],
  sets: UnionFind,
  a: Int,
  b: Int,
  c: Int,
  d: Int,
  next: [Int],
) {
  require search.is_known(next, colors, sets) and are_atoms([a, b, c, d], search.neighbors.size)

  claim if search.reaches(colors, sets, a, b, slot_of(c, d)) {
    search.reaches(colors, sets, a, b, slot_of(next[c], next[d]))
  }

  prove every images: Renumbering {
    if search.is_known(images, colors, sets) and slot_of(images[a], images[b]) == slot_of(c, d) {
      search.reaches(colors, sets, a, b, slot_of(next[c], next[d]))
    }
  } by {
    known_combine(search, colors, sets, images, next)
  }
}

// Mark all that a pair reaches. That's closed, so it has the pair's whole set.
proof fn reaches_its_set(
  search: Search,
  colors: [Int],
  sets: UnionFind,
  a: Int,
  b: Int,
  c: Int,
  d: Int,
) {
  require search.adds_none(colors, sets) and colors.size == search.neighbors.size
  require are_atoms([a, b, c, d], colors.size) and set_of(sets, a, b) == set_of(sets, c, d)

  claim search.reaches(colors, sets, a, b, slot_of(c, d))

  size = colors.size
  marked = range_list(0, size * max_atoms).map(goal => search.reaches(colors, sets, a, b, goal))
  prove every images: Renumbering {
    if search.is_known(images, colors, sets) { keeps_marks(images, marked) }
  } by {
    known_undo(search, colors, sets, images)
    prove every x in 0..size {
      every y in 0..size {
        marked.get(slot_of(images[x], images[y])) == marked.get(slot_of(x, y))
      }
    } by {
      reaches_further(search, colors, sets, a, b, x, y, images)
      reaches_further(search, colors, sets, a, b, images[x], images[y], undone(images))
    }
  }

  prove search.is_closed(marked, colors, sets)
  known_reaches(search, colors, sets, a, b, range_list(0, size))
}

// Follow any symmetry with a known one that takes `atom` back. Together they keep it pinned.
proof fn unpinning_misses_none(
  search: Search,
  colors: [Int],
  atom: Int,
  before: UnionFind,
  sets: UnionFind,
) {
  require 0 <= atom < colors.size and search.adds_none(colors, sets)
  require search.misses_none(search.pinned(colors, atom), before) and only_merges(before, sets)
  require every other in 0..colors.size {
    set_of(sets, other, other) == set_of(sets, atom, atom)
      or search.cannot_move(search, colors, colors, atom, other)
  }

  claim search.misses_none(colors, sets)

  prove every images: Renumbering {
    if search.keeps_colors(images, colors) { keeps_sets(images, sets) }
  } by {
    other = images[atom]
    reaches_its_set(search, colors, sets, other, other, atom, atom)
    prove every back: Renumbering {
      if search.is_known(back, colors, sets) and back[other] == atom { keeps_sets(images, sets) }
    } by {
      matches_combine(search, search, images, back)
      pinning_turns(search, search, combined(images, back), colors, colors, atom)

      // So the two together are one of the symmetries that the level below accounted for.
      prove search.keeps_colors(combined(images, back), search.pinned(colors, atom))
      stays_known(search, combined(images, back), search.pinned(colors, atom), before, sets)
    }
  }
}

// `find` edits the sets, but only to shorten paths.
proof fn reading_adds_none(search: Search, colors: [Int], before: UnionFind, after: UnionFind) {
  require search.adds_none(colors, before)
  require every at: Int { after.smallest_in_set(at) == before.smallest_in_set(at) }

  claim search.adds_none(colors, after)

  prove every images: Renumbering {
    if search.is_known(images, colors, before) { search.is_known(images, colors, after) }
  }
}
