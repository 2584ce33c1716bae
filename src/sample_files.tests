// SDF files for tests. They're written without the program's code.
import random
import /test/sketches { path_of, Sketch }

pub const ethanol_file = """
  Ethanol
    example 01082710303D

    9  8  0  0  0  0  0  0  0  0999 V2000
      1.5120    0.0000    0.0000 C   0  0  0  0  0  0  0  0  0  0  0  0
      0.0000    0.0000    0.0000 C   0  0  0  0  0  0  0  0  0  0  0  0
     -0.4370    1.3620    0.0000 O   0  0  0  0  0  0  0  0  0  0  0  0
      1.8850   -1.0240    0.0000 H   0  0  0  0  0  0  0  0  0  0  0  0
      1.8850    0.5120    0.8870 H   0  0  0  0  0  0  0  0  0  0  0  0
      1.8850    0.5120   -0.8870 H   0  0  0  0  0  0  0  0  0  0  0  0
     -0.3800   -0.5200    0.8800 H   0  0  0  0  0  0  0  0  0  0  0  0
     -0.3800   -0.5200   -0.8800 H   0  0  0  0  0  0  0  0  0  0  0  0
     -1.3970    1.3720    0.0000 H   0  0  0  0  0  0  0  0  0  0  0  0
    1  2  1  0
    2  3  1  0
    1  4  1  0
    1  5  1  0
    1  6  1  0
    2  7  1  0
    2  8  1  0
    3  9  1  0
  M  END
  $$$$

  """

// Its lines are shortened.
pub const nitromethane_file = """
  Nitromethane


    7  6  0  0  0  0  0  0  0  0999 V2000
      1.4900    0.0000    0.0000 C
      0.0000    0.0000    0.0000 N
     -0.5600    1.0700    0.0000 O
     -0.5800   -1.1000    0.0000 O
      1.8500   -1.0200    0.0000 H
      1.8500    0.5100    0.8900 H
      1.8500    0.5100   -0.8900 H
    1  2  1
    2  3  2
    2  4  1
    1  5  1
    1  6  1
    1  7  1
  M  CHG  2   2   1   4  -1
  M  END
  $$$$

  """

// The molecule in `ethanol_file`.
pub fn ethanol_sketch() -> Sketch {
  Sketch("C C O", path_of(3), [3, 2, 1]).placed_at([
    [1.512, 0.0, 0.0],
    [0.0, 0.0, 0.0],
    [-0.437, 1.362, 0.0],
    [1.885, -1.024, 0.0],
    [1.885, 0.512, 0.887],
    [1.885, 0.512, -0.887],
    [-0.38, -0.52, 0.88],
    [-0.38, -0.52, -0.88],
    [-1.397, 1.372, 0.0],
  ])
}

// A tree with a few rings, and at least one hydrogen. `size` counts the other atoms.
pub fn random_sketch(edit rng: random.Rng, size: Int) -> Sketch {
  var bonds = List<(Int, Int)>()
  for b in 1..size {
    bonds.push((rng.below(b), b))
    if rng.chance(0.3) { bonds.push_unique((rng.below(b), b)) }
  }

  elements = List.filled_by(size, _ => Text(if rng.chance(0.1) { "N" } else { "C" }))
  var hydrogens: List<Int> = List.filled(size, rng.below(3))
  hydrogens[rng.below(size)] = rng.between(1, 3)
  Sketch(elements.join(" "), bonds, hydrogens)
}
