// SDF files for tests. They're written without the program's code.
import random
import /test/packing
import ./geometry { Angstroms }

pub const ethanol_file = """
  Ethanol
    example 01082710303D

    9  8  0  0  0  0  0  0  0  0999 V2000
      1.5120    0.0000    0.0000 C   0  0  0  0  0  0  0  0  0  0  0  0
      0.0000    0.0000    0.0000 C   0  0  0  0  0  0  0  0  0  0  0  0
     -0.4370    1.3620    0.0000 O   0  0  0  0  0  0  0  0  0  0  0  0
      1.8850   -1.0240    0.0000 H   0  0  0  0  0  0  0  0  0  0  0  0
      1.8850    0.5120    0.8870 H   0  0  0  0  0  0  0  0  0  0  0  0
      1.8850    0.5120   -0.8870 H   0  0  0  0  0  0  0  0  0  0  0  0
     -0.3800   -0.5200    0.8800 H   0  0  0  0  0  0  0  0  0  0  0  0
     -0.3800   -0.5200   -0.8800 H   0  0  0  0  0  0  0  0  0  0  0  0
     -1.3970    1.3720    0.0000 H   0  0  0  0  0  0  0  0  0  0  0  0
    1  2  1  0
    2  3  1  0
    1  4  1  0
    1  5  1  0
    1  6  1  0
    2  7  1  0
    2  8  1  0
    3  9  1  0
  M  END
  $$$$

  """

// Its lines are shortened.
pub const nitromethane_file = """
  Nitromethane


    7  6  0  0  0  0  0  0  0  0999 V2000
      1.4900    0.0000    0.0000 C
      0.0000    0.0000    0.0000 N
     -0.5600    1.0700    0.0000 O
     -0.5800   -1.1000    0.0000 O
      1.8500   -1.0200    0.0000 H
      1.8500    0.5100    0.8900 H
      1.8500    0.5100   -0.8900 H
    1  2  1
    2  3  2
    2  4  1
    1  5  1
    1  6  1
    1  7  1
  M  CHG  2   2   1   4  -1
  M  END
  $$$$

  """

pub data SketchAtom { element: Text, position: [Angstroms; 3] }

// A whole molecule, with every hydrogen. Its atoms are numbered from 0.
pub data Sketch { atoms: List<SketchAtom> = [], bonds: List<(Int, Int)> = [] }

// The hydrogens come last. Atoms are placed along a zigzag, whatever their bonds.
pub fn Sketch.new(elements: Str, bonds: [(Int, Int)], hydrogens: [Int]) -> Sketch {
  var sketch = Sketch { bonds }
  for element in elements.words() { sketch.add(element) }
  for owner, count in hydrogens {
    for _ in 0..count {
      sketch.bonds.push((owner, sketch.atoms.size))
      sketch.add("H")
    }
  }

  sketch
}

fn Sketch.add(edit self, element: Str) {
  (x, y) = (F64(127 * @atoms.size) / 100.0, 0.85 * F64(@atoms.size % 2))
  @atoms.push(SketchAtom { element, position: [x, y, 0.0] })
}

pub fn path_of(size: Int) -> List<(Int, Int)> { List.filled_by(size - 1, at => (at, at + 1)) }

pub fn alkane(size: Int) -> Sketch {
  Sketch("C ".repeat(size), path_of(size), [3] + List.filled(size - 2, 2) + [3])
}

// The molecule in `ethanol_file`.
pub fn ethanol_sketch() -> Sketch {
  Sketch("C C O", path_of(3), [3, 2, 1]).placed_at([
    [1.512, 0.0, 0.0],
    [0.0, 0.0, 0.0],
    [-0.437, 1.362, 0.0],
    [1.885, -1.024, 0.0],
    [1.885, 0.512, 0.887],
    [1.885, 0.512, -0.887],
    [-0.38, -0.52, 0.88],
    [-0.38, -0.52, -0.88],
    [-1.397, 1.372, 0.0],
  ])
}

// These are the positions of the first atoms, and any others go at the origin.
pub fn Sketch.placed_at(take self, positions: [[Angstroms; 3]]) -> Sketch {
  for at, edit atom in @atoms { atom.position = positions.get(at) else [0.0, 0.0, 0.0] }
  self
}

// A shape that's accepted as a measurement, as the zigzag may not be.
pub fn Sketch.packed(self) -> Sketch {
  @placed_at(packing.packed(@atoms.size, @bonds).map(at => [at[0], at[1], at[2]]))
}

fn Sketch.in_order(self, order: [Int]) -> Sketch {
  var places = List.filled(order.size, 0)
  for place, atom in order { places[atom] = place }
  Sketch {
    atoms: order.map(at => @atoms[at]),
    bonds: @bonds.map(((a, b)) => (places[a], places[b])),
  }
}

pub fn Sketch.reversed(self) -> Sketch {
  @in_order(List.filled_by(@atoms.size, at => @atoms.size - 1 - at))
}

// Reorders the atoms, the bonds and each bond's ends.
pub fn Sketch.shuffled(self, edit rng: random.Rng) -> Sketch {
  var order: List<Int> = List.filled_by(@atoms.size, at => at)
  rng.shuffle(edit order)
  var sketch = @in_order(order)
  sketch.bonds = sketch.bonds.map(((a, b)) => if rng.chance(0.5) { (a, b) } else { (b, a) })
  rng.shuffle(edit sketch.bonds)
  sketch
}

// A tree with a few rings, and at least one hydrogen. `size` counts the other atoms.
pub fn random_sketch(edit rng: random.Rng, size: Int) -> Sketch {
  var bonds = List<(Int, Int)>()
  for b in 1..size {
    bonds.push((rng.below(b), b))
    if rng.chance(0.3) { bonds.push_unique((rng.below(b), b)) }
  }

  elements = List.filled_by(size, _ => Text(if rng.chance(0.1) { "N" } else { "C" }))
  var hydrogens: List<Int> = List.filled(size, rng.below(3))
  hydrogens[rng.below(size)] = rng.between(1, 3)
  Sketch(elements.join(" "), bonds, hydrogens)
}

// A plain version of matching. It tries each image of each atom, hydrogens and all.
pub fn Sketch.is_same_as(self, other: Sketch, images: List<Int> = []) -> Bool {
  next = images.size
  if next == @atoms.size {
    return other.atoms.size == next and other.bonds.size == @bonds.size
  }

  any image, atom in other.atoms {
    not images.has(image)
      and atom.element == @atoms[next].element
      and (every earlier, place in images { @joins(earlier, next) == other.joins(place, image) })
      and @is_same_as(other, images + [image])
  }
}

fn Sketch.joins(self, a: Int, b: Int) -> Bool { @bonds.has((a, b)) or @bonds.has((b, a)) }

pub fn Sketch.file(self) -> Text {
  var text = "Sketch\n\n\n{wide(@atoms.size)}{wide(@bonds.size)}{"  0".repeat(8)}999 V2000\n"
  for atom in @atoms {
    text.add("{atom.position.map(x => x.to_fixed(4).pad_start(10)).join("")} {atom.element}\n")
  }

  for (from, to) in @bonds { text.add("{wide(from + 1)}{wide(to + 1)}  1\n") }
  text + "M  END\n$$$$\n"
}

fn wide(number: Int) -> Text { "{number}".pad_start(3) }
