// Molecules that are built from copies of copies of a part, so that some of their symmetries are
// known without a search, however large they are.
import random
import ./molecule { Atom, Bond, Molecule }
import ./samples { random_order }

// Each symmetry has the atom that each atom turns into.
pub data Planted { molecule: Molecule, symmetries: List<List<Int>> }

// Combines some of the known symmetries.
pub fn Planted.random_symmetry(self, edit rng: random.Rng) -> List<Int> {
  var images: List<Int> = List.filled_by(@molecule.atoms.size, atom => atom)
  for _ in 0..rng.between(1, 30) {
    step = rng.choice(@symmetries) else panic("the copies can always be turned")
    images = images.map(atom => step[atom])
  }

  images
}

// The molecule has from half of `max_size` atoms up to that many.
pub fn draw(edit rng: random.Rng, max_size: Int) -> Planted {
  var part = Part { atoms: [random_atom(edit rng)] }
  while 2 * part.atoms.size < max_size {
    count = rng.between(2, min(6, (max_size - 1) / part.atoms.size))
    part = part.repeated(edit rng, count)
  }

  part.shuffled(edit rng)
}

// Atoms get their labels last.
fn random_atom(edit rng: random.Rng) -> Atom {
  Atom { label: "?", element: if rng.chance(0.2) { "N" } else { "C" }, hydrogens: rng.below(3) }
}

// `bonds` has each bond in both directions.
data Part { atoms: List<Atom>, bonds: Set<(Int, Int)> = Set(), symmetries: List<List<Int>> = [] }

fn Part.bond(edit self, a: Int, b: Int) { @bonds.extend([(a, b), (b, a)]) }

// Joins copies of the part in a ring, around a new atom, or both.
fn Part.repeated(self, edit rng: random.Rng, count: Int) -> Part {
  (size, hub) = (@atoms.size, @atoms.size * count)
  has_hub = rng.chance(0.7)
  has_ring = not has_hub or rng.chance(0.2)

  // The last atom is usually a hub, and joining there leaves each copy free to turn by itself.
  from = if rng.chance(0.7) { size - 1 } else { rng.below(size) }
  to = if rng.chance(0.5) { from } else { rng.below(size) }

  var whole = Part { atoms: [] }
  for at in 0..count {
    start = at * size
    whole.atoms.extend(@atoms)
    for (a, b) in @bonds { whole.bond(start + a, start + b) }
    if has_hub { whole.bond(start + from, hub) }
    if has_ring { whole.bond(start + from, (start + size + to) % hub) }
  }

  if has_hub { whole.atoms.push(random_atom(edit rng)) }

  whole.try_symmetry(hub, atom => (atom + size) % hub)
  whole.try_symmetry(hub, atom => (count - 1 - atom / size) * size + atom % size)
  whole.try_symmetry(2 * size, atom => (atom + size) % (2 * size))
  for inner in @symmetries { whole.try_symmetry(size, atom => inner[atom]) }
  whole
}

// Keeps a renumbering of the first `count` atoms, if it keeps the bonds.
fn Part.try_symmetry(edit self, count: Int, image: fn(Int) -> Int) {
  images: List<Int> =
    List.filled_by(@atoms.size, atom => if atom < count { image(atom) } else { atom })
  if @bonds.all(((a, b)) => @bonds.has((images[a], images[b]))) { @symmetries.push(images) }
}

// Lists the atoms in a random order, so that their numbers give the search no help.
fn Part.shuffled(self, edit rng: random.Rng) -> Planted {
  var order: List<Int> = List.filled_by(@atoms.size, atom => atom)
  rng.shuffle(edit order)
  var places = List.filled(order.size, 0)
  for place, atom in order { places[atom] = place }

  atoms = order.map(atom => Atom { ..@atoms[atom], label: "A{atom}" })
  bonds = @bonds.keys().filter(((a, b)) => a < b).map(((a, b)) => {
    Bond { from: "A{a}", to: "A{b}", order: random_order(edit rng) }
  })

  Planted {
    molecule: Molecule(atoms, bonds),
    symmetries: @symmetries.map(images => order.map(atom => places[images[atom]])),
  }
}
