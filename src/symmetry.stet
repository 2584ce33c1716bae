// Works out which atoms are interchangeable.
//
// A symmetry is a renumbering that keeps each atom's element and count of hydrogens, and which
// atoms are bonded. Bond orders are left out, since they'd tell apart the two sides of a benzene
// ring, or the two oxygens of a nitro group, by how they happen to be drawn.
//
// Each methyl group multiplies the number of symmetries by six, so they're never listed. The search
// finds a few that generate the rest, by the usual method of individualization and refinement.
import graph { UnionFind }
import ./molecule { Molecule }

// Two atoms, by their positions in the molecule. The lower comes first.
pub type Pair = (Size, Size)

// Things are in the same class when some symmetry turns one into the other.
pub data Classes { atoms: List<List<Size>>, pairs: List<List<Pair>> }

pub fn classes_of(molecule: Molecule) -> Classes {
  size = molecule.atoms.size
  var search = Search { neighbors: molecule.neighbors() }
  kinds = molecule.atoms.map(atom => (atom.element, atom.hydrogens))
  search.add_generators(search.refine(kinds.map(kind => kinds.count(other => other < kind))))

  var pairs = List<Pair>(), pair_sets = UnionFind()
  for a in 0..size {
    for b in a + 1..size {
      pairs.push((a, b))
      for image in search.generators {
        _ = pair_sets.union(a * size + b, min(image[a], image[b]) * size + max(image[a], image[b]))
      }
    }
  }

  atoms: List<Size> = List.filled_by(size, atom => atom)
  Classes {
    atoms: atoms.group_by(atom => search.atom_sets.find(atom)).values(),
    pairs: pairs.group_by(((a, b)) => pair_sets.find(a * size + b)).values(),
  }
}

// The atom that each atom turns into.
type Renumbering = List<Int>

// An atom's color, and its neighbors' colors in order.
type Surroundings = (Int, List<Int>)

// Atoms share a color until something tells them apart. A color is the number of atoms that sort
// before it, so it doesn't depend on the numbering, and nor does `profile`, which has every atom's
// surroundings in order.
data Coloring { colors: List<Int>, profile: List<Surroundings> }

fn Coloring.is_shared(self, color: Int) -> Bool {
  @profile.get(color + 1) is some((next, _)) and next == color
}

fn Coloring.atoms_of(self, color: Int) -> List<Int> {
  List.filled_by(@colors.size, atom => atom).filter(atom => @colors[atom] == color)
}

type Search {
  neighbors: List<List<Int>>,
  generators: List<Renumbering> = [],
  atom_sets: UnionFind = UnionFind(),  // The atoms that the generators so far interchange.
}

// Tells atoms apart by their neighbors' colors, until that shows nothing new.
fn Search.refine(self, take start: List<Int>) -> Coloring {
  var colors = start
  loop {
    around: List<Surroundings> = List.filled_by(colors.size, atom => {
      (colors[atom], @neighbors[atom].map(other => colors[other]).sorted())
    })

    profile = around.sorted()
    refined: List<Int> = around.map(own => profile.partition_point(other => other < own))
    if refined == colors { return Coloring { colors, profile } }
    colors = refined
  }
}

// Gives one atom a color of its own. It has to have shared one, which leaves the next color free.
fn Search.pin(self, coloring: Coloring, atom: Int) -> Coloring {
  var colors = copy coloring.colors
  colors[atom] += 1
  @refine(colors)
}

// Adds generators for all of the symmetries that keep these colors: first for those that leave one
// atom in place, and then one for each other place that it can go.
fn Search.add_generators(edit self, coloring: Coloring) {
  atom = coloring.colors.find_where(color => coloring.is_shared(color)) else return
  pinned = @pin(coloring, atom)

  // allow(may-not-terminate): each level pins one more atom.
  @add_generators(pinned)

  for other in coloring.atoms_of(coloring.colors[atom]) {
    if @atom_sets.find(other) == @atom_sets.find(atom) { continue }
    found = @find_symmetry(pinned, @pin(coloring, other)) else continue
    for from, to in found { _ = @atom_sets.union(from, to) }
    @generators.push(found)
  }
}

// Returns a symmetry that turns one coloring into the other, if there is one.
fn Search.find_symmetry(self, from: Coloring, to: Coloring) -> Renumbering? {
  if from.profile != to.profile { return none }

  var images = Renumbering()
  for atom, color in from.colors {
    if to.colors[atom] == color {
      images.push(atom)
    } else if from.is_shared(color) {
      // allow(may-not-terminate): each level pins one more atom.
      return @try_each_image(from, to, atom)
    } else {
      images.push(to.colors.find(color) else panic("equal profiles have the same colors"))
    }
  }

  images
}

// Goes on with `find_symmetry` where an atom has to move, and has several places to go.
fn Search.try_each_image(self, from: Coloring, to: Coloring, atom: Int) -> Renumbering? {
  pinned = @pin(from, atom)
  var dead_ends = List<Coloring>()
  for image in to.atoms_of(from.colors[atom]) {
    choice = @pin(to, image)

    // Without this, a dead end would be explored again for each way to turn each methyl group.
    if dead_ends.any(dead_end => @find_symmetry(dead_end, choice) is not none) { continue }
    if @find_symmetry(pinned, choice) is some(found) { return found }
    dead_ends.push(choice)
  }

  none
}
