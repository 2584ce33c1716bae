// Carries what's proved of the search over to the molecule and its classes.
part of symmetry

// Whether two slots have the same root just when a symmetry turns one into the other.
spec fn are_orbits(roots: [Int], molecule: Molecule) -> Bool {
  size = molecule.atoms.size
  size <= max_atoms and roots.size == size * max_atoms and every from: Pair {
    every to: Pair {
      if from.0 <= from.1 < size and to.0 <= to.1 < size {
        (roots[slot_of(from.0, from.1)] == roots[slot_of(to.0, to.1)])
          == are_interchangeable(molecule, from, to)
      }
    }
  }
}

spec fn are_kinds(colors: [Int], atoms: [Atom]) -> Bool {
  colors.size == atoms.size and every a in 0..atoms.size {
    every b in 0..atoms.size { (colors[a] == colors[b]) == are_alike(atoms[a], atoms[b]) }
  }
}

// Goes by `second`, and comes back by `first`.
pub spec fn between(first: [Int], second: [Int]) -> [Int] {
  second.map(image => source_of(first, image))
}

pub proof fn matches_differ_by_symmetry(
  molecule: Molecule,
  goal: Molecule,
  first: [Int],
  second: [Int],
) {
  require is_match(molecule, goal, first) and is_match(molecule, goal, second)

  claim is_symmetry(molecule, between(first, second))
  claim every atom, image in between(first, second) { first[image] == second[atom] }

  both = between(first, second)

  prove every atom in 0..first.size { both.has(atom) } by { prove second.has(first[atom]) }
}

proof fn sets_are_orbits(
  molecule: Molecule,
  search: Search,
  kinds: [Int],
  sets: UnionFind,
  from: Pair,
  to: Pair,
) {
  require lists_bonds(search.neighbors, molecule.atoms, molecule.bonds)
    and are_kinds(kinds, molecule.atoms)
  require only_splits(kinds, search.refined(kinds, max_rounds))
  require search.misses_none(search.refined(kinds, max_rounds), sets)
  require search.adds_none(search.refined(kinds, max_rounds), sets)
  require from.0 <= from.1 < kinds.size and to.0 <= to.1 < kinds.size

  claim (set_of(sets, from.0, from.1) == set_of(sets, to.0, to.1))
    == are_interchangeable(molecule, from, to)

  colors = search.refined(kinds, max_rounds)
  prove every images: Renumbering {
    is_symmetry(molecule, images) == search.keeps_colors(images, colors)
  } by {
    if search.keeps_colors(images, kinds) {
      refining_turns(search, search, images, kinds, kinds, max_rounds)
    }
  }

  if set_of(sets, from.0, from.1) == set_of(sets, to.0, to.1) {
    reaches_its_set(search, colors, sets, from.0, from.1, to.0, to.1)
  }
}

spec fn is_group<T: Exact>(group: [T], items: [T], key: fn(T) -> Size?) -> Bool {
  has_no_repeats(group) and every from in group {
    items.has(from) and every to in items { group.has(to) == (key(to) == key(from)) }
  }
}

proof fn filter_is_group<T: Exact>(items: [T], key: fn(T) -> Size?, root: Size?) {
  require has_no_repeats(items)

  claim is_group(items.filter(item => key(item) == root), items, key)
}
