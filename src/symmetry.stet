// Works out which atoms are interchangeable.
//
// A symmetry is a renumbering that keeps each atom's element and count of hydrogens, and which
// atoms are bonded. Bond orders are left out, since they'd tell apart the two sides of a benzene
// ring, or the two oxygens of a nitro group, by how they happen to be drawn.
//
// Each methyl group multiplies the number of symmetries by six, so they're never listed. The search
// finds a few that generate the rest, by the usual method of individualization and refinement.
import graph { UnionFind }
import ./molecule { max_atoms, Molecule }

// Two atoms, by their positions in the molecule. The lower comes first.
pub type Pair = (Size, Size)

// Things are in the same class when some symmetry turns one into the other.
pub data Classes { atoms: List<List<Size>>, pairs: List<List<Pair>> }

pub fn classes_of(molecule: Molecule) -> Classes {
  size = molecule.atoms.size
  search = Search { neighbors: molecule.neighbors() }
  roots = search.orbits(search.refine(first_colors(molecule))).labels(size * max_atoms)
  atoms: List<Size> = List.filled_by(size, atom => atom)
  Classes {
    atoms: atoms.group_by(atom => roots[slot(atom, atom)]).values(),
    pairs: all_pairs(size).group_by(((a, b)) => roots[slot(a, b)]).values(),
  }
}

// Atoms start out with the same color if they have the same element and count of hydrogens.
fn first_colors(molecule: Molecule) -> List<Int> {
  kinds = molecule.atoms.map(atom => (atom.element, atom.hydrogens))
  kinds.map(kind => kinds.find(kind) else panic("it's in the list"))
}

fn all_pairs(size: Size) -> List<Pair> {
  var pairs = List<Pair>()
  for a in 0..size {
    for b in a + 1..size { pairs.push((a, b)) }
  }

  pairs
}

// The number of a pair, in either order. An atom has that of its pair with itself.
fn slot(a: Int, b: Int) -> Int { min(a, b) * max_atoms + max(a, b) }

// The atom that each atom turns into.
type Renumbering = List<Int>

// An atom's color, and its neighbors' colors in order.
type Surroundings = (Int, List<Int>)

// Atoms share a color until something tells them apart. A color is the number of atoms that sort
// before it, so no symmetry changes it, and nor does one change `profile`, which has every atom's
// surroundings in order.
data Coloring { colors: List<Int>, profile: List<Surroundings> }

fn Coloring.is_shared(self, color: Int) -> Bool { @colors.count(other => other == color) > 1 }

fn Coloring.atoms_of(self, color: Int) -> List<Int> {
  List.filled_by(@colors.size, atom => atom).filter(atom => @colors[atom] == color)
}

type Search { neighbors: List<List<Int>> }

// Tells atoms apart by their neighbors' colors, until that shows nothing new.
fn Search.refine(self, take start: List<Int>) -> Coloring {
  var colors = start
  for _ in 0..max_atoms + 1 {
    around: List<Surroundings> = List.filled_by(colors.size, atom => {
      (colors[atom], @neighbors[atom].map(other => colors[other]).sorted())
    })

    profile = around.sorted()
    refined: List<Int> = around.map(own => profile.partition_point(other => other < own))
    if refined == colors { return Coloring { colors, profile } }
    colors = refined
  }

  panic("there can't be more colors than atoms")
}

// Gives one atom a color of its own.
fn Search.pin(self, coloring: Coloring, atom: Int) -> Coloring {
  var colors = coloring.colors.map(color => 2 * color)
  colors[atom] += 1
  @refine(colors)
}

// Puts two slots in one set if a symmetry that keeps these colors turns one into the other. It
// starts with those that leave one atom in place, and adds one for each other place that it can go.
fn Search.orbits(self, coloring: Coloring) -> UnionFind {
  atom = coloring.colors.find_where(color => coloring.is_shared(color)) else return UnionFind()
  pinned = @pin(coloring, atom)

  // allow(may-not-terminate): each level pins one more atom.
  var sets = @orbits(pinned)
  for other in coloring.atoms_of(coloring.colors[atom]) {
    if sets.find(slot(other, other)) == sets.find(slot(atom, atom)) { continue }
    found = @find_symmetry(pinned, @pin(coloring, other)) else continue
    if found[atom] != other or not turns_colors(found, coloring, coloring) {
      panic("pinning only splits colors, and keeps their order")
    }

    join(edit sets, found)
  }

  sets
}

// Puts each slot in the same set as its image.
fn join(edit sets: UnionFind, images: Renumbering) {
  for a in 0..images.size {
    for b in a..images.size { _ = sets.union(slot(a, b), slot(images[a], images[b])) }
  }
}

// Returns a symmetry that turns one coloring into the other, if there is one.
fn Search.find_symmetry(self, from: Coloring, to: Coloring) -> Renumbering? {
  if from.profile != to.profile { return none }

  var images = Renumbering()
  for atom, color in from.colors {
    if to.colors[atom] == color {
      images.push(atom)
    } else if from.is_shared(color) {
      // allow(may-not-terminate): each level pins one more atom.
      return @try_each_image(from, to, atom)
    } else {
      images.push(to.colors.find(color) else panic("equal profiles have the same colors"))
    }
  }

  if not (@keeps_bonds(images) and turns_colors(images, from, to)) {
    panic("atoms of one color have the same bonds to an atom whose color is its own")
  }

  images
}

fn Search.keeps_bonds(self, images: Renumbering) -> Bool {
  images.sorted() == List.filled_by(@neighbors.size, atom => atom)
    and every atom, bonded in @neighbors {
      bonded.map(other => images[other]).sorted() == @neighbors[images[atom]].sorted()
    }
}

fn turns_colors(images: Renumbering, from: Coloring, to: Coloring) -> Bool {
  images.map(image => to.colors[image]) == from.colors
}

// Goes on with `find_symmetry` where an atom has to move, and has several places to go.
fn Search.try_each_image(self, from: Coloring, to: Coloring, atom: Int) -> Renumbering? {
  pinned = @pin(from, atom)
  var dead_ends = List<Coloring>()
  for image in to.atoms_of(from.colors[atom]) {
    choice = @pin(to, image)

    // Without this, a dead end would be explored again for each way to turn each methyl group.
    if dead_ends.any(dead_end => @find_symmetry(choice, dead_end) is not none) { continue }
    if @find_symmetry(pinned, choice) is some(found) { return found }
    dead_ends.push(choice)
  }

  none
}
