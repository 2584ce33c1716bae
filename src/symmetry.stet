// Works out which atoms are interchangeable, and whether two molecules are the same.
//
// A symmetry is a renumbering that keeps each atom's element and count of hydrogens, and which
// atoms are bonded. Bond orders and charges are left out, since they'd tell apart the two sides of
// a benzene ring, or the two oxygens of a nitro group, by how they happen to be drawn.
import graph { UnionFind }
import ./molecule { Atom, has_bond, lists_bonds, max_atoms, Molecule }

part symmetry_search
part proofs/classes, proofs/lists, proofs/orbits, proofs/refinement, proofs/search

// Two atoms, by their positions in the molecule. The lower comes first.
pub type Pair = (Size, Size)

// Things are in the same class when some symmetry turns one into the other.
pub data Classes { atoms: List<List<Size>>, pairs: List<List<Pair>> }

// Whether each of `size` atoms is the image of just one.
pub spec fn is_renumbering(images: [Int], size: Int) -> Bool {
  images.size == size
    and are_atoms(images, size)
    and has_no_repeats(images)
    and every atom in 0..size { images.has(atom) }
}

spec fn are_alike(a: Atom, b: Atom) -> Bool {
  a.element == b.element and a.hydrogens == b.hydrogens
}

// Whether the renumbering turns `molecule` into `goal`.
pub spec fn is_match(molecule: Molecule, goal: Molecule, images: [Int]) -> Bool {
  (atoms, bonds) = (molecule.atoms, molecule.bonds)
  is_renumbering(images, atoms.size)
    and goal.atoms.size == atoms.size
    and (every a, image in images { are_alike(goal.atoms[image], atoms[a]) })
    and every a in 0..atoms.size {
      every b in 0..atoms.size {
        has_bond(goal.bonds, goal.atoms[images[a]], goal.atoms[images[b]])
          == has_bond(bonds, atoms[a], atoms[b])
      }
    }
}

pub spec fn is_symmetry(molecule: Molecule, images: [Int]) -> Bool {
  is_match(molecule, molecule, images)
}

pub spec fn turns_pair(images: [Int], from: Pair, to: Pair) -> Bool {
  images.get(from.0) is some(a)
    and images.get(from.1) is some(b)
    and min(a, b) == to.0
    and max(a, b) == to.1
}

pub spec fn are_interchangeable(molecule: Molecule, from: Pair, to: Pair) -> Bool {
  any images: List<Int> {
    is_symmetry(molecule, images) and turns_pair(images, from, to)
  }
}

// Whether the class has just the pairs that are interchangeable with any one of its own, once each.
pub spec fn is_pair_class(molecule: Molecule, class: [Pair]) -> Bool {
  has_no_repeats(class) and every from in class {
    from.0 < from.1 < molecule.atoms.size and every to: Pair {
      if to.0 < to.1 < molecule.atoms.size {
        class.has(to) == are_interchangeable(molecule, from, to)
      }
    }
  }
}

pub spec fn is_atom_class(molecule: Molecule, class: [Size]) -> Bool {
  every from in class {
    from < molecule.atoms.size and every to: Size {
      if to < molecule.atoms.size {
        class.has(to) == are_interchangeable(molecule, (from, from), (to, to))
      }
    }
  }
}

pub spec fn is_in_one<T: Exact>(item: T, classes: [List<T>]) -> Bool {
  classes.sum(class => class.count_of(item)) == 1
}

pub fn classes_of(molecule: Molecule) -> Classes {
  // Two atoms, or two pairs, are in one class just when a symmetry turns one into the other.
  claim every class in result.atoms { is_atom_class(molecule, class) }
  claim every class in result.pairs { is_pair_class(molecule, class) }

  // Each atom, and each pair, is in just one class.
  claim every atom: Size {
    if atom < molecule.atoms.size { is_in_one(atom, result.atoms) }
  }

  claim every pair: Pair {
    if pair.0 < pair.1 < molecule.atoms.size { is_in_one(pair, result.pairs) }
  }

  roots = roots_of(molecule)
  Classes { atoms: atom_classes(molecule, roots), pairs: pair_classes(molecule, roots) }
}

// For each slot, the first one that's interchangeable with it.
fn roots_of(molecule: Molecule) -> List<Size> {
  claim are_orbits(result, molecule)

  (search, kinds) = (Search { neighbors: molecule.neighbors() }, first_colors(molecule.atoms))
  sets = search.orbits(search.refine(kinds))
  prove every from: Pair {
    every to: Pair {
      if from.0 <= from.1 < kinds.size and to.0 <= to.1 < kinds.size {
        (set_of(sets, from.0, from.1) == set_of(sets, to.0, to.1))
          == are_interchangeable(molecule, from, to)
      }
    }
  } by {
    sets_are_orbits(molecule, search, kinds, sets, from, to)
  }

  sets.labels(kinds.size * max_atoms)
}

fn atom_classes(molecule: Molecule, roots: [Size]) -> List<List<Size>> {
  proved require are_orbits(roots, molecule)
  claim every class in result { is_atom_class(molecule, class) }
  claim every atom: Size {
    if atom < molecule.atoms.size { is_in_one(atom, result) }
  }

  atoms: List<Size> = List.filled_by(molecule.atoms.size, atom => atom)
  prove every atom: Size {
    if atom < atoms.size { atoms[atom] == atom and atoms.has(atom) }
  }

  grouped(atoms, atom => root_of(roots, atom, atom))
}

fn pair_classes(molecule: Molecule, roots: [Size]) -> List<List<Pair>> {
  proved require are_orbits(roots, molecule)
  claim every class in result { is_pair_class(molecule, class) }
  claim every pair: Pair {
    if pair.0 < pair.1 < molecule.atoms.size { is_in_one(pair, result) }
  }

  grouped(all_pairs(molecule.atoms.size), pair => root_of(roots, pair.0, pair.1))
}

fn root_of(roots: [Size], a: Size, b: Size) -> Size? {
  if max(a, b) < max_atoms { roots.get(slot(a, b)) } else { none }
}

fn grouped<T: Copy + Equal + Plain>(items: [T], key: fn(T) -> Size?) -> List<List<T>> {
  proved require has_no_repeats(items)
  claim every item in items { is_in_one(item, result) }
  claim every class in result { is_group(class, items, key) }

  groups = items.group_by(key)

  prove every root, group in groups { is_group(group, items, key) } by {
    filter_is_group(items, key, root)
  }

  groups.values()
}

// For each atom, its position in `goal`, if the two are the same molecule. Atoms keep their places
// if that fits.
pub fn find_match(molecule: Molecule, goal: Molecule) -> List<Int>? {
  claim if result is some(images) { is_match(molecule, goal, images) }
  claim if result is none {
    every images: List<Int> { not is_match(molecule, goal, images) }
  }

  spec unmoved = range_list(0, molecule.atoms.size)
  claim if is_match(molecule, goal, unmoved) { result is some(images) and images == unmoved }

  size = molecule.atoms.size
  if goal.atoms.size != size { return none }

  (search, goal_search) =
    (Search { neighbors: molecule.neighbors() }, Search { neighbors: goal.neighbors() })
  kinds = first_colors(molecule.atoms + goal.atoms)
  search.match_kinds(goal_search, kinds[..size], kinds[size..])
}

// Atoms start out with the same color if they have the same element and count of hydrogens.
fn first_colors(atoms: [Atom]) -> List<Size> {
  claim are_kinds(result, atoms)

  kinds = atoms.map(atom => (atom.element, atom.hydrogens))
  kinds.map(kind => kinds.find(kind) else panic("it's in the list"))
}

pub fn all_pairs(size: Size) -> List<Pair> {
  claim has_no_repeats(result) and every pair: Pair { result.has(pair) == (pair.0 < pair.1 < size) }

  var pairs = List<Pair>()
  for a in 0..size {
    for b in a + 1..size {
      invariant every pair: Pair {
        pairs.has(pair) == (pair.0 < pair.1 < size and (pair.0 < a or (pair.0 == a and pair.1 < b)))
      }

      pairs.push((a, b))
    }
  }

  pairs
}
