// Builds molecules for the tests and the scripts, and writes them as SDF files. That's done without
// the program's code, so that a mistake in it can't cancel itself out.
import random
import /src/geometry { Angstroms }
import ./packing

pub data SketchAtom { element: Text, position: [Angstroms; 3] }

// A whole molecule, with every hydrogen. Its atoms are numbered from 0.
pub data Sketch { atoms: List<SketchAtom> = [], bonds: List<(Int, Int)> = [] }

// `hydrogens` has the number to add to each of the first atoms. They come last.
pub fn Sketch.new(elements: Str, bonds: [(Int, Int)], hydrogens: [Int]) -> Sketch {
  var sketch = Sketch { bonds }
  for element in elements.words() { _ = sketch.add(element, []) }
  for owner, count in hydrogens {
    for _ in 0..count { _ = sketch.add("H", [owner]) }
  }

  sketch
}

// Returns the new atom's number. Atoms are placed along a zigzag, whatever their bonds.
pub fn Sketch.add(edit self, element: Str, bonded_to: [Int]) -> Int {
  at = @atoms.size
  (x, y) = (F64(127 * at) / 100.0, 0.85 * F64(at % 2))
  @atoms.push(SketchAtom { element, position: [x, y, 0.0] })
  for other in bonded_to { @bonds.push((other, at)) }
  at
}

// Adds rings whose atoms are all bonded to the metal. Their surroundings don't show a ring's size.
pub fn Sketch.add_rings(edit self, metal: Int, sizes: [Size]) {
  for size in sizes {
    ring = List.filled_by(size, _ => @add("C", [metal]))
    for at, atom in ring { @bonds.push((atom, ring[(at + 1) % size])) }
  }
}

pub fn path_of(size: Int) -> List<(Int, Int)> { tree_of(size, branches: 1) }

// The bonds of a tree. The more branches its atoms have, the more symmetries there are.
pub fn tree_of(size: Int, branches: Int) -> List<(Int, Int)> {
  List.filled_by(size - 1, at => (at / branches, at + 1))
}

// Hydrogens bring each carbon up to four bonds.
pub fn alkane(carbons: Int, branches: Int = 1) -> Sketch {
  bonds = tree_of(carbons, branches)
  hydrogens = List.filled_by(carbons, at => 4 - bonds.count(((a, b)) => a == at or b == at))
  Sketch("C ".repeat(carbons), bonds, hydrogens)
}

// These are the positions of the first atoms, and any others go at the origin.
pub fn Sketch.placed_at(take self, positions: [[Angstroms; 3]]) -> Sketch {
  for at, edit atom in @atoms { atom.position = positions.get(at) else [0.0, 0.0, 0.0] }
  self
}

pub fn Sketch.scaled(self, factor: F64) -> Sketch {
  positions = @atoms.map(atom => atom.position)
  @placed_at(positions.map(at => [factor * at[0], factor * at[1], factor * at[2]]))
}

// A shape that's accepted as a measurement, as the zigzag may not be.
pub fn Sketch.packed(self) -> Sketch {
  @placed_at(packing.packed(@atoms.size, @bonds).map(at => [at[0], at[1], at[2]]))
}

fn Sketch.in_order(self, order: [Int]) -> Sketch {
  var places = List.filled(order.size, 0)
  for place, atom in order { places[atom] = place }
  Sketch {
    atoms: order.map(at => @atoms[at]),
    bonds: @bonds.map(((a, b)) => (places[a], places[b])),
  }
}

pub fn Sketch.reversed(self) -> Sketch {
  @in_order(List.filled_by(@atoms.size, at => @atoms.size - 1 - at))
}

// Reorders the atoms, the bonds and each bond's ends.
pub fn Sketch.shuffled(self, edit rng: random.Rng) -> Sketch {
  var order: List<Int> = List.filled_by(@atoms.size, at => at)
  rng.shuffle(edit order)
  var sketch = @in_order(order)
  sketch.bonds = sketch.bonds.map(((a, b)) => if rng.chance(0.5) { (a, b) } else { (b, a) })
  rng.shuffle(edit sketch.bonds)
  sketch
}

pub fn Sketch.file(self) -> Text {
  var text = "Sketch\n\n\n{wide(@atoms.size)}{wide(@bonds.size)}{"  0".repeat(8)}999 V2000\n"
  for atom in @atoms {
    text.add("{atom.position.map(x => x.to_fixed(4).pad_start(10)).join("")} {atom.element}\n")
  }

  for (from, to) in @bonds { text.add("{wide(from + 1)}{wide(to + 1)}  1\n") }
  text + "M  END\n$$$$\n"
}

fn wide(number: Int) -> Text { "{number}".pad_start(3) }
