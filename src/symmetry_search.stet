// Searches for a match between two molecules, and for one molecule's symmetries, which are its
// matches with itself. The lemmas that show it misses none are in proofs/.
//
// Each methyl group multiplies the number of symmetries by six, so they're never listed. The search
// finds a few that generate the rest, by the usual method of individualization and refinement.
part of symmetry

// The number of a pair, in either order. An atom has that of its pair with itself.
fn slot(a: Int, b: Int) -> Int {
  claim result == slot_of(a, b)

  min(a, b) * max_atoms + max(a, b)
}

// The atom that each atom turns into.
type Renumbering = List<Int>

// An atom's color, and its neighbors' colors in order.
type Surroundings = (Size, List<Size>)

// Atoms share a color until something tells them apart. A color is the number of atoms that sort
// before it, so no symmetry changes it, and nor does one change `profile`, which has every atom's
// surroundings in order.
data Coloring { colors: List<Size>, profile: List<Surroundings> }

fn Coloring.is_shared(self, color: Int) -> Bool { @colors.count(other => other == color) > 1 }

type Search { neighbors: List<List<Int>> } where neighbors.size <= max_atoms
  claim every bonded in @neighbors {
    are_atoms(bonded, @neighbors.size) and has_no_repeats(bonded)
  }

// Each round of refinement adds a color, apart from the first and the last.
const max_rounds = max_atoms + 1

// Tells atoms apart by their neighbors' colors, until that shows nothing new.
fn Search.refine(self, take start: List<Size>) -> Coloring {
  require start.size == @neighbors.size

  claim result.colors == @refined(old start, max_rounds) and @has_profile(result)
  claim only_splits(old start, result.colors)

  var colors = start
  for round in 0..max_rounds {
    invariant only_splits(old start, colors)
    invariant @refined(colors, max_rounds - round) == @refined(old start, max_rounds)

    (refined, profile) = ranked(@surroundings(colors))
    prove refined == @ranks(colors)
    if refined == colors {
      proof stable_colors_stay(self, colors, max_rounds - round)
      return Coloring { colors, profile }
    }

    colors = refined
  }

  panic("there can't be more colors than atoms")
}

// Returns how many sort before each one, and all of them in order.
fn ranked(around: [Surroundings]) -> (List<Size>, List<Surroundings>) {
  claim result.0 == around.map(own => around.count(other => other < own))
  claim result.1 == around.sorted()

  proof can_be_sorted(around)
  profile = around.sorted()

  (around.map(own => rank_in(profile, own)), profile)
}

fn rank_in(profile: [Surroundings], own: Surroundings) -> Size {
  proved require every j in 0..profile.size {
    every i in 0..j { not (profile[j] < profile[i]) }
  }

  claim result == profile.count(other => other < own)

  prove every j in 0..profile.size {
    every i in 0..j { profile[i] < own or not (profile[j] < own) }
  }

  profile.partition_point(other => other < own)
}

fn Search.surroundings(self, colors: [Size]) -> List<Surroundings> {
  claim result == @around(colors)

  List.filled_by(@neighbors.size, atom => {
    (colors[atom], @neighbors[atom].map(other => colors[other]).sorted())
  })
}

// Gives one atom a color of its own.
fn Search.pin(self, coloring: Coloring, atom: Int) -> Coloring {
  claim result.colors == @pinned(coloring.colors, atom) and @has_profile(result)
  claim only_splits(coloring.colors, result.colors)

  var colors: List<Size> = coloring.colors.map(color => 2 * color)
  colors[atom] += 1
  @refine(colors)
}

// Puts two slots in one set if a symmetry that keeps these colors turns one into the other. It
// starts with those that leave one atom in place, and adds one for each other place that it can go.
fn Search.orbits(self, coloring: Coloring) -> UnionFind {
  claim @misses_none(coloring.colors, result) and @adds_none(coloring.colors, result)

  atom = coloring.colors.find_where(color => coloring.is_shared(color)) else return UnionFind()

  pinned = @pin(coloring, atom)

  // allow(may-not-terminate): each level pins one more atom.
  var sets = @orbits(pinned)
  spec first_sets = sets
  proof unpinning_adds_none(self, pinned.colors, coloring.colors, sets)
  for other, color in coloring.colors {
    // The sets grow only by real symmetries, and each place so far is reached or can't be.
    invariant @adds_none(coloring.colors, sets) and only_merges(first_sets, sets)
    invariant every tried in 0..other {
      set_of(sets, tried, tried) == set_of(sets, atom, atom)
        or @cannot_move(self, coloring.colors, coloring.colors, atom, tried)
    }

    if color != coloring.colors[atom] { continue }
    spec unread = sets
    is_reached = sets.find(slot(other, other)) == sets.find(slot(atom, atom))
    proof reading_adds_none(self, coloring.colors, unread, sets)
    if is_reached { continue }

    proof image_is_ruled_out(self, self, coloring.colors, coloring.colors, atom, other)
    found = @find_match(self, pinned, @pin(coloring, other)) else continue
    if found[atom] != other { panic("the two pinned atoms have the same color") }
    check_colors(found, coloring, coloring)
    spec before = sets
    join(edit sets, found)
    proof joining_adds_none(self, found, coloring.colors, before, sets)
  }

  proof unpinning_misses_none(self, coloring.colors, atom, first_sets, sets)
  sets
}

// Puts each slot in the same set as its image.
fn join(edit sets: UnionFind, images: Renumbering) {
  proved require images.size <= max_atoms and are_atoms(images, images.size)
  claim keeps_sets(images, sets) and is_joined(old sets, sets, images)

  for a in 0..images.size {
    for b in a..images.size {
      invariant is_joined(old sets, sets, images)
      invariant every x in 0..a {
        every y in x..images.size { set_of(sets, images[x], images[y]) == set_of(sets, x, y) }
      }

      invariant every y in a..b { set_of(sets, images[a], images[y]) == set_of(sets, a, y) }

      _ = sets.union(slot(a, b), slot(images[a], images[b]))
    }
  }
}

// Returns a match that gives each atom an image of its own kind, if there is one.
fn Search.match_kinds(self, goal: Search, from: [Size], to: [Size]) -> Renumbering? {
  proved require from.size == @neighbors.size and to.size == goal.neighbors.size
  claim @is_answer(goal, result, from, to)

  spec unmoved = range_list(0, from.size)
  claim if @is_match(goal, unmoved) and turns(unmoved, from, to) {
    result is some(images) and images == unmoved
  }

  if from == to and @has_same_bonds(goal) { return List.filled_by(from.size, atom => Int(atom)) }

  (start, end) = (@refine(from), goal.refine(to))
  prove every other: Renumbering {
    if @is_match(goal, other) and turns(other, from, to) { turns(other, start.colors, end.colors) }
  } by {
    refining_turns(self, goal, other, from, to, max_rounds)
  }

  images = try @find_match(goal, start, end)

  // Refined colors keep only the order of the kinds, so C-O looks the same as C-N.
  if every atom, image in images { to[image] == from[atom] } { images } else { none }
}

fn Search.has_same_bonds(self, goal: Search) -> Bool {
  proved require goal.neighbors.size == @neighbors.size
  claim result == @is_match(goal, range_list(0, @neighbors.size))

  every a in 0..@neighbors.size {
    every b in 0..@neighbors.size { goal.neighbors[a].has(b) == @neighbors[a].has(b) }
  }
}

// Returns a match that turns this molecule's coloring into the goal's, if there is one.
fn Search.find_match(self, goal: Search, from: Coloring, to: Coloring) -> Renumbering? {
  proved require @has_profile(from) and goal.has_profile(to)
  claim @is_answer(goal, result, from.colors, to.colors)

  prove every images: Renumbering {
    if @is_match(goal, images) and turns(images, from.colors, to.colors) {
      from.profile == to.profile
    }
  } by {
    one_round_turns(self, goal, images, from.colors, to.colors)
  }

  if from.profile != to.profile { return none }

  // Within one molecule, an atom that keeps its color can stay where it is.
  is_same = @neighbors == goal.neighbors
  var images = Renumbering()
  for atom, color in from.colors {
    if is_same and to.colors[atom] == color {
      images.push(atom)
    } else if from.is_shared(color) {
      // allow(may-not-terminate): each level pins one more atom.
      return @try_each_image(goal, from, to, atom)
    } else {
      images.push(to.colors.find(color) else panic("equal profiles have the same colors"))
    }
  }

  @check_bonds(goal, images)
  check_colors(images, from, to)
  images
}

spec fn Search.is_answer(self, goal: Search, found: Renumbering?, from: [Int], to: [Int]) -> Bool {
  if found is some(images) {
    @is_match(goal, images) and turns(images, from, to)
  } else {
    @cannot_turn(goal, from, to)
  }
}

// Goes on with `find_match` where an atom has to move, and has several places to go.
fn Search.try_each_image(
  self,
  goal: Search,
  from: Coloring,
  to: Coloring,
  atom: Int,
) -> Renumbering? {
  claim @is_answer(goal, result, from.colors, to.colors)

  pinned = @pin(from, atom)
  var dead_ends = List<Coloring>()
  for image, color in to.colors {
    invariant every dead_end in dead_ends {
      goal.has_profile(dead_end) and @cannot_turn(goal, pinned.colors, dead_end.colors)
    }

    // Every earlier image has been ruled out, so if the loop ends there's no match.
    invariant every tried in 0..image { @cannot_move(goal, from.colors, to.colors, atom, tried) }

    if color != from.colors[atom] { continue }
    choice = goal.pin(to, image)
    proof image_is_ruled_out(self, goal, from.colors, to.colors, atom, image)
    prove every dead_end in dead_ends {
      @cannot_turn(goal, pinned.colors, choice.colors)
        or goal.cannot_turn(goal, choice.colors, dead_end.colors)
    } by {
      dead_ends_spread(self, goal, pinned.colors, choice.colors, dead_end.colors)
    }

    // Without this, a dead end would be explored again for each way to turn each methyl group.
    if dead_ends.any(dead_end => goal.find_match(goal, choice, dead_end) is not none) { continue }
    if @find_match(goal, pinned, choice) is some(found) {
      check_colors(found, from, to)
      return found
    }

    dead_ends.push(choice)
  }

  proof no_image_is_left(self, goal, from.colors, to.colors, atom)
  none
}

// Refinement ensures what these two check, but that isn't proved.
fn Search.check_bonds(self, goal: Search, images: Renumbering) {
  claim @is_match(goal, images)

  size = @neighbors.size
  is_one_to_one = images.size == size
    and goal.neighbors.size == size
    and (every atom, image in images { 0 <= image < size and not images[..atom].has(image) })
    and every atom in 0..size { images.has(atom) }
  if not is_one_to_one { panic("the search finds only renumberings") }

  for atom, bonded in @neighbors {
    invariant every a in 0..atom {
      every b in 0..size {
        goal.neighbors[images[a]].has(images[b]) == @neighbors[a].has(b)
      }
    }

    if bonded.map(other => images[other]).sorted() != goal.neighbors[images[atom]].sorted() {
      panic("the search finds only matches")
    }

    prove is_permutation(bonded.map(other => images[other]), goal.neighbors[images[atom]])
    proof shuffle_has_images(images, bonded, goal.neighbors[images[atom]])
  }
}

fn check_colors(images: Renumbering, from: Coloring, to: Coloring) {
  claim turns(images, from.colors, to.colors)

  size = images.size
  are_kept = from.colors.size == size
    and to.colors.size == size
    and every atom, image in images { to.colors.get(image) == from.colors[atom] }
  if not are_kept { panic("pinning only splits colors, and keeps their order") }
}
