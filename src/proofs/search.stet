// Matches can be combined and undone, which is why the search may skip what it does.
part of symmetry

spec fn combined(first: [Int], second: [Int]) -> [Int] {
  first.map(image => second.get(image) else 0)
}

proof fn matches_combine(search: Search, goal: Search, first: [Int], second: [Int]) {
  require search.is_match(goal, first) and goal.is_match(goal, second)

  claim search.is_match(goal, combined(first, second))
  claim every atom, image in first { combined(first, second)[atom] == second[image] }

  both = combined(first, second)
  prove every atom in 0..first.size { both.has(atom) }
}

spec fn Search.cannot_turn(self, goal: Search, from: [Int], to: [Int]) -> Bool {
  every images: Renumbering { not (@is_match(goal, images) and turns(images, from, to)) }
}

// Whether no symmetry that turns `from` into `to` gives the atom this image.
spec fn Search.cannot_move(
  self,
  goal: Search,
  from: [Int],
  to: [Int],
  atom: Int,
  image: Int,
) -> Bool {
  every images: Renumbering {
    not (@is_match(goal, images) and turns(images, from, to) and images.get(atom) == image)
  }
}

proof fn image_is_ruled_out(
  search: Search,
  goal: Search,
  from: [Int],
  to: [Int],
  atom: Int,
  image: Int,
) {
  claim if search.cannot_turn(goal, search.pinned(from, atom), goal.pinned(to, image)) {
    search.cannot_move(goal, from, to, atom, image)
  }

  prove every images: Renumbering {
    if search.is_match(goal, images) and turns(images, from, to) and images.get(atom) == image {
      turns(images, search.pinned(from, atom), goal.pinned(to, image))
    }
  } by {
    pinning_turns(search, goal, images, from, to, atom)
  }
}

proof fn dead_ends_spread(
  search: Search,
  goal: Search,
  from: [Int],
  choice: [Int],
  dead_end: [Int],
) {
  require search.cannot_turn(goal, from, dead_end)

  claim search.cannot_turn(goal, from, choice) or goal.cannot_turn(goal, choice, dead_end)

  prove every first: Renumbering {
    every second: Renumbering {
      if search.is_match(goal, first) and goal.is_match(goal, second) {
        not (turns(first, from, choice) and turns(second, choice, dead_end))
      }
    }
  } by {
    matches_combine(search, goal, first, second)
  }
}

proof fn no_image_is_left(search: Search, goal: Search, from: [Int], to: [Int], atom: Int) {
  require 0 <= atom < from.size
  require every image in 0..to.size { search.cannot_move(goal, from, to, atom, image) }

  claim search.cannot_turn(goal, from, to)

  prove every images: Renumbering {
    if turns(images, from, to) { not search.is_match(goal, images) }
  } by {
    prove search.cannot_move(goal, from, to, atom, images[atom])
  }
}
