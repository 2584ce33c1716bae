import random
import ./molecule { Atom, Bond }
import ./planted
import ./samples { all_matches, all_symmetries, bond_table, molecule_of, random_molecule }

fn interchangeable(molecule: Molecule) -> List<Text> {
  classes_of(molecule).atoms
    .filter(class => class.size > 1)
    .map(class => class.map(atom => molecule.atoms[atom].label).join(" "))
}

test "atoms are interchangeable when nothing in the molecule tells them apart" {
  expect interchangeable(molecule_of("H1-O1-H2")) == ["H1 H2"]
  expect interchangeable(molecule_of("C1-C2-O1")).is_empty()
  expect interchangeable(molecule_of("Cl1-C1-C2-C3-C4-C5-C6-C1")) == ["C2 C6", "C3 C5"]
}

test "acetate's oxygens are interchangeable however it's drawn, and acetic acid's aren't" {
  plain = molecule_of("C1-C2-O1 C2-O2")
  bonds =
    plain.bonds.map(bond => Bond { ..bond, order: if bond.to == "O1" { :double } else { :single } })
  expect interchangeable(Molecule(plain.atoms, bonds)) == ["O1 O2"]

  acid = plain.atoms.map(atom => Atom { ..atom, hydrogens: if atom.label == "O2" { 1 } else { 0 } })
  expect interchangeable(Molecule(acid, bonds)).is_empty()
}

test "benzene's atoms are all alike, but its ortho, meta and para pairs aren't" {
  classes = classes_of(molecule_of("C1-C2-C3-C4-C5-C6-C1"))
  expect classes.atoms.size == 1 and classes.pairs.map(class => class.size) == [6, 6, 3]
}

fn expect_same_as_brute_force(molecule: Molecule) {
  (classes, symmetries, size) =
    (classes_of(molecule), all_symmetries(molecule), molecule.atoms.size)
  expect classes.atoms.sum(class => class.size) == size
  expect classes.pairs.sum(class => class.size) == size * (size - 1) / 2
  for class in classes.atoms {
    expect Set.of(class) == Set.of(symmetries.map(image => Size(image[class[0]])))
  }

  for class in classes.pairs {
    (a, b) = class[0]
    images: List<Pair> =
      symmetries.map(image => (Size(min(image[a], image[b])), Size(max(image[a], image[b]))))
    expect Set.of(class) == Set.of(images)
  }
}

test "the classes are those that trying every renumbering gives" (seed: u32) {
  var rng = random.new(seed)
  size = 2 + rng.below(8)
  expect_same_as_brute_force(random_molecule(edit rng, size))
}

// A metal that's bonded to every atom of some rings. All of their atoms have the same surroundings,
// so only a search can tell a ring's size.
fn sandwich(metal: Int, ring_sizes: [Int]) -> Text {
  var chains = ""
  for ring, size in ring_sizes {
    for at in 0..size {
      chains.add(" Cr{metal}-C{metal}{ring}{at}-C{metal}{ring}{(at + 1) % size}")
    }
  }

  chains
}

test "rings of different sizes aren't interchangeable" {
  expect_same_as_brute_force(molecule_of(sandwich(1, [5, 7])))
  expect_same_as_brute_force(molecule_of(sandwich(1, [3, 6, 3])))
}

test "cages in which every atom has three neighbors" (seed: u32) {
  var rng = random.new(seed), order = List.filled_by(12, atom => atom)
  while order.chunks(2).any(ends => (ends[0] - ends[1]).abs() is 1 | 11) { rng.shuffle(edit order) }
  ring = List.filled_by(13, at => "C{at % 12}").join("-")
  chords = order.chunks(2).map(ends => "C{ends[0]}-C{ends[1]}").join(" ")
  expect_same_as_brute_force(molecule_of("{ring} {chords}"))
}

test "the search ends when two halves differ only beyond many methyl groups" {
  var chains = "Cr1-Cr2"
  for metal in 1..=2 {
    for group in 10..30 {
      carbon = "C9{metal}{group}"
      chains.add(" Cr{metal}-{carbon}")
      for hydrogen in 0..3 { chains.add(" {carbon}-H{metal}{group}{hydrogen}") }
    }
  }

  expect classes_of(molecule_of(chains + sandwich(1, [6, 6]) + sandwich(2, [6, 6]))).atoms.size == 4
  expect classes_of(molecule_of(chains + sandwich(1, [6, 6]) + sandwich(2, [5, 7]))).atoms.size == 9
}

// Decides whether a symmetry turns one pair into another, by trying each image of each atom. Unlike
// `all_symmetries` it stops at the first, so it can take larger molecules.
data PlainSearch { hops: List<List<Int>>, candidates: List<List<Int>> }

fn PlainSearch.new(molecule: Molecule) -> PlainSearch {
  (atoms, size) = (molecule.atoms, molecule.atoms.size)
  var hops: List<List<Int>> =
    bond_table(molecule).map(row => row.map(is_bonded => if is_bonded { 1 } else { size }))
  for via in 0..size {
    hops[via][via] = 0
    for a in 0..size {
      for b in 0..size { hops[a][b] = min(hops[a][b], hops[a][via] + hops[via][b]) }
    }
  }

  // An atom and its image have the same kinds of atoms at each number of bonds away.
  views = hops.map(row => {
    List.filled_by(size, at => (row[at], atoms[at].element, atoms[at].hydrogens)).sorted()
  })

  all: List<Int> = List.filled_by(size, atom => atom)
  PlainSearch { hops, candidates: views.map(view => all.filter(other => views[other] == view)) }
}

fn PlainSearch.can_turn(self, from: Pair, to: Pair) -> Bool {
  [to, (to.1, to.0)].any(((a, b)) => {
    @candidates[from.0].has(a)
      and @candidates[from.1].has(b)
      and @can_finish(@narrowed(@narrowed(@candidates, from.0, a), from.1, b), 0)
  })
}

// The images that each atom can still have, once `atom` has this one.
fn PlainSearch.narrowed(self, images: [List<Int>], atom: Int, image: Int) -> List<List<Int>> {
  List.filled_by(images.size, at => images[at].filter(it => @hops[image][it] == @hops[atom][at]))
}

fn PlainSearch.can_finish(self, images: [List<Int>], next: Int) -> Bool {
  if images.any(left => left.is_empty()) { return false }
  if next >= images.size { return true }
  images[next].any(image => @can_finish(@narrowed(images, next, image), next + 1))
}

// Each pair has to turn into the first of its class, and no two of those into each other.
fn PlainSearch.expect_agrees(self, classes: [List<Pair>]) {
  for at, class in classes {
    expect class[1..].all(pair => @can_turn(pair, class[0]))
    expect not classes[..at].any(earlier => @can_turn(earlier[0], class[0]))
  }
}

test "the classes of up to 40 atoms are those that a plain search gives" (seed: u32) {
  var rng = random.new(seed)
  size = rng.between(10, 40)
  molecule = if rng.chance(0.25) {
    random_molecule(edit rng, size)
  } else {
    planted.draw(edit rng, size).molecule
  }

  // One more hydrogen breaks some of the symmetries, and leaves many near misses.
  var atoms = copy molecule.atoms
  if rng.chance(0.5) { atoms[rng.below(molecule.atoms.size)].hydrogens += 1 }

  changed = Molecule(atoms, molecule.bonds)
  (classes, search) = (classes_of(changed), PlainSearch(changed))
  search.expect_agrees(classes.pairs)
  search.expect_agrees(classes.atoms.map(class => class.map(atom => (atom, atom))))
  expect classes.atoms.flat_map(class => class).sorted()
    == List.filled_by(atoms.size, at => Size(at))
  expect Set.of(classes.pairs.flat_map(class => class)).size == atoms.size * (atoms.size - 1) / 2
}

fn shuffled(edit rng: random.Rng, molecule: Molecule) -> Molecule {
  var atoms = copy molecule.atoms, bonds = copy molecule.bonds
  rng.shuffle(edit atoms)
  rng.shuffle(edit bonds)
  Molecule(atoms, bonds)
}

fn expect_matched_as_by_brute_force(molecule: Molecule, goal: Molecule) {
  matches = all_matches(molecule, goal)
  if find_match(molecule, goal) is some(images) {
    expect matches.has(images)
  } else {
    expect matches.is_empty()
  }
}

test "two molecules match just when trying every renumbering says so" (seed: u32) {
  var rng = random.new(seed)
  size = rng.between(2, 8)
  (molecule, other) = (random_molecule(edit rng, size), random_molecule(edit rng, size))
  expect_matched_as_by_brute_force(molecule, shuffled(edit rng, molecule))
  expect_matched_as_by_brute_force(molecule, other)
}

test "rings match just when their sizes do, though all their atoms look alike" (seed: u32) {
  var rng = random.new(seed)
  rings: List<List<Int>> = [[6, 6], [5, 7], [7, 5], [3, 4, 5], [5, 3, 4], [3, 6, 3]]
  molecule = molecule_of(sandwich(1, rings[rng.below(6)]))
  goal = molecule_of(sandwich(1, rings[rng.below(6)]))
  expect_matched_as_by_brute_force(molecule, goal)
  expect_matched_as_by_brute_force(molecule, shuffled(edit rng, goal))
}

test "molecules with the same bonds don't match if their atoms differ" {
  expect find_match(molecule_of("C1-O1"), molecule_of(each("C1-N1", "C1-O1-C2"))) is none
}

test "a large molecule matches in any order, and keeps an order that fits" (seed: u32) {
  var rng = random.new(seed)
  molecule = planted.draw(edit rng, 100).molecule
  expect find_match(molecule, shuffled(edit rng, molecule)) is not none

  redrawn = Molecule(molecule.atoms, shuffled(edit rng, molecule).bonds)
  expect find_match(molecule, redrawn) == List.filled_by(molecule.atoms.size, atom => Int(atom))
}
