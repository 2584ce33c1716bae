// Gives any molecule a shape that the service accepts as a measurement.

// The atoms go on a grid of 0.5 Å, each as near as it can be to an earlier one that it's bonded to.
pub fn packed(atom_count: Size, bonds: [(Int, Int)]) -> List<[F64; 3]> {
  steps = List
    .filled_by(11 * 11 * 11, at => (at / 121 - 5, at / 11 % 11 - 5, at % 11 - 5))
    .sorted_by(((x, y, z)) => x * x + y * y + z * z)

  var cells = List<(Int, Int, Int)>()
  for atom in 0..atom_count {
    (x, y, z) = match bonds.first_where(((a, b)) => max(a, b) == atom) {
      some((a, b)) => cells[min(a, b)]
      none => (0, 0, 0)
    }

    step = steps.first_where(it => not cells.has((x + it.0, y + it.1, z + it.2)))
      else panic("there's room nearby")
    cells.push((x + step.0, y + step.1, z + step.2))
  }

  cells.map(((x, y, z)) => [0.5 * F64(x), 0.5 * F64(y), 0.5 * F64(z)])
}
