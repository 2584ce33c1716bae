// Symmetries can be combined and undone, which is why the search may skip what it does.
part of symmetry

spec fn combined(first: [Int], second: [Int]) -> [Int] {
  first.map(image => second.get(image) else 0)
}

proof fn symmetries_combine(search: Search, first: [Int], second: [Int]) {
  require search.is_symmetry(first) and search.is_symmetry(second)

  claim search.is_symmetry(combined(first, second))
  claim every atom, image in first { combined(first, second)[atom] == second[image] }

  both = combined(first, second)
  prove every atom in 0..first.size { both.has(atom) } by {
    middle = source_of(second, atom)
    prove second.has(atom) and first.has(middle)
    prove both[source_of(first, middle)] == atom
  }
}

spec fn Search.cannot_turn(self, from: [Int], to: [Int]) -> Bool {
  every images: Renumbering { not (@is_symmetry(images) and turns(images, from, to)) }
}

// Whether no symmetry that turns `from` into `to` gives the atom this image.
spec fn Search.cannot_move(self, from: [Int], to: [Int], atom: Int, image: Int) -> Bool {
  every images: Renumbering {
    not (@is_symmetry(images) and turns(images, from, to) and images.get(atom) == image)
  }
}

proof fn image_is_ruled_out(search: Search, from: [Int], to: [Int], atom: Int, image: Int) {
  claim if search.cannot_turn(search.pinned(from, atom), search.pinned(to, image)) {
    search.cannot_move(from, to, atom, image)
  }

  prove every images: Renumbering {
    if search.is_symmetry(images) and turns(images, from, to) and images.get(atom) == image {
      turns(images, search.pinned(from, atom), search.pinned(to, image))
    }
  } by {
    pinning_turns(search, images, from, to, atom)
  }
}

proof fn dead_ends_spread(search: Search, from: [Int], choice: [Int], dead_end: [Int]) {
  require search.cannot_turn(from, dead_end)

  claim search.cannot_turn(from, choice) or search.cannot_turn(choice, dead_end)

  prove every first: Renumbering {
    every second: Renumbering {
      if search.is_symmetry(first) and search.is_symmetry(second) {
        not (turns(first, from, choice) and turns(second, choice, dead_end))
      }
    }
  } by {
    symmetries_combine(search, first, second)
  }
}

proof fn no_image_is_left(search: Search, from: [Int], to: [Int], atom: Int) {
  require 0 <= atom < from.size
  require every image in 0..to.size { search.cannot_move(from, to, atom, image) }

  claim search.cannot_turn(from, to)

  prove every images: Renumbering {
    if turns(images, from, to) { not search.is_symmetry(images) }
  } by {
    prove search.cannot_move(from, to, atom, images[atom])
  }
}
