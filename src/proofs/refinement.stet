// Proves that a match which turns one coloring into another still does once both are refined.
part of symmetry

spec fn Search.is_match(self, goal: Search, images: [Int]) -> Bool {
  is_renumbering(images, @neighbors.size)
    and goal.neighbors.size == images.size
    and every a in 0..images.size {
      every b in 0..images.size {
        goal.neighbors[images[a]].has(images[b]) == @neighbors[a].has(b)
      }
    }
}

spec fn turns(images: [Int], from: [Int], to: [Int]) -> Bool {
  from.size == images.size
    and to.size == images.size
    and are_atoms(images, to.size)
    and every atom, image in images { to[image] == from[atom] }
}

spec fn Search.around(self, colors: [Int]) -> [Surroundings] {
  claim result.size == @neighbors.size and fits(result)

  range_list(0, @neighbors.size).map(atom => {
    (color_of(colors, atom), @neighbors[atom].map(other => color_of(colors, other)).sorted())
  })
}

spec fn color_of(colors: [Int], atom: Int) -> Size {
  if colors.get(atom) is some(color) and 0 <= color <= 1 << 56 { color } else { 0 }
}

spec fn Search.has_profile(self, coloring: Coloring) -> Bool {
  coloring.colors.size == @neighbors.size and coloring.profile == @profile(coloring.colors)
}

spec fn Search.profile(self, colors: [Int]) -> [Surroundings] { @around(colors).sorted() }

spec fn Search.ranks(self, colors: [Int]) -> [Int] {
  @around(colors).map(own => @around(colors).count(other => other < own))
}

spec fn Search.refined(self, colors: [Int], rounds: Int) -> [Int] {
  if rounds <= 0 { colors } else { @refined(@ranks(colors), rounds - 1) }
}

proof fn stable_colors_stay(search: Search, colors: [Int], rounds: Int) {
  require search.ranks(colors) == colors

  claim search.refined(colors, rounds) == colors
}

proof fn neighbors_are_turned(
  search: Search,
  goal: Search,
  images: [Int],
  from: [Int],
  to: [Int],
  atom: Int,
) {
  require search.is_match(goal, images) and turns(images, from, to) and 0 <= atom < images.size

  claim goal.around(to)[images[atom]] == search.around(from)[atom]

  (before, after) = (search.neighbors[atom], goal.neighbors[images[atom]])
  moved = before.map(other => images[other])
  images_shuffle(images, before, after)
  permutation_map(moved, after, other => color_of(to, other))
  prove moved.map(other => color_of(to, other)) == before.map(other => color_of(from, other))
  sorted_colors_agree(
    before.map(other => color_of(from, other)),
    after.map(other => color_of(to, other)),
  )
}

proof fn one_round_turns(search: Search, goal: Search, images: [Int], from: [Int], to: [Int]) {
  require search.is_match(goal, images) and turns(images, from, to)

  claim search.profile(from) == goal.profile(to)
  claim turns(images, search.ranks(from), goal.ranks(to))

  (before, after, atoms) = (search.around(from), goal.around(to), range_list(0, images.size))
  prove every atom in 0..images.size { after[images[atom]] == before[atom] } by {
    neighbors_are_turned(search, goal, images, from, to, atom)
  }

  same_members(images, atoms)
  prove images.map(atom => after.get(atom) else (0, [])) == before
  prove atoms.map(atom => after.get(atom) else (0, [])) == after
  profiles_agree(before, after)
}

proof fn refining_turns(
  search: Search,
  goal: Search,
  images: [Int],
  from: [Int],
  to: [Int],
  rounds: Int,
) {
  require search.is_match(goal, images) and turns(images, from, to)

  claim turns(images, search.refined(from, rounds), goal.refined(to, rounds))

  if rounds > 0 {
    one_round_turns(search, goal, images, from, to)
    refining_turns(search, goal, images, search.ranks(from), goal.ranks(to), rounds - 1)
  }
}

spec fn split_off(colors: [Int], atom: Int) -> [Int] {
  range_list(0, colors.size).map(at => 2 * colors[at] + if at == atom { 1 } else { 0 })
}

spec fn Search.pinned(self, colors: [Int], atom: Int) -> [Int] {
  @refined(split_off(colors, atom), max_rounds)
}

proof fn pinning_turns(
  search: Search,
  goal: Search,
  images: [Int],
  from: [Int],
  to: [Int],
  atom: Int,
) {
  require search.is_match(goal, images) and turns(images, from, to) and 0 <= atom < images.size

  claim turns(images, search.pinned(from, atom), goal.pinned(to, images[atom]))

  refining_turns(
    search,
    goal,
    images,
    split_off(from, atom),
    split_off(to, images[atom]),
    max_rounds,
  )
}

// Whether atoms that had different colors still do.
spec fn only_splits(before: [Int], after: [Int]) -> Bool {
  after.size == before.size and every a in 0..after.size {
    every b in 0..after.size {
      if after[a] == after[b] { before[a] == before[b] }
    }
  }
}
