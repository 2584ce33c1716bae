// Positions and distances. They're whole millionths of an Å, so that their sums are exact in any
// order, and rounding stays out of sight even when it's added up over many overlaps.

pub const units_per_angstrom = 1_000_000

// A coordinate as clients write it.
pub type Angstroms = F64 where -10_000.0 <= it <= 10_000.0

pub type Coordinate = Int where -10_000_000_000 <= it <= 10_000_000_000
pub type Distance = Int where 0 <= it <= 40_000_000_000
pub data Point { x: Coordinate, y: Coordinate, z: Coordinate }

// A distance as clients are shown it, in Å.
pub type Length = Decimal(3)

// A position for each of a molecule's atoms, in the molecule's order.
pub type Shape = List<Point>

// Whether this is the position that a client wrote, to within rounding.
pub spec fn Point.is_at(self, position: [Angstroms; 3]) -> Bool {
  is_near(@x, position[0]) and is_near(@y, position[1]) and is_near(@z, position[2])
}

spec fn is_near(coordinate: Coordinate, angstroms: Angstroms) -> Bool {
  (F64(coordinate) - angstroms * 1e6).abs() <= 0.501
}

pub fn Point.from_angstroms(position: [Angstroms; 3]) -> Point {
  claim result.is_at(position)

  Point { x: to_units(position[0]), y: to_units(position[1]), z: to_units(position[2]) }
}

fn to_units(angstroms: Angstroms) -> Coordinate {
  claim is_near(result, angstroms)

  (angstroms * F64(units_per_angstrom)).round().to_int() else panic("a coordinate is finite")
}

pub fn Point.to_angstroms(self) -> [Angstroms; 3] {
  claim @is_at(result)

  scale = F64(units_per_angstrom)
  [F64(@x) / scale, F64(@y) / scale, F64(@z) / scale]
}

pub fn to_length(units: Int) -> Length {
  // It's the nearest 0.001 Å, and a half rounds up.
  claim if units >= 0 {
    Length(1) * (units - 500) < result * 1_000_000 <= Length(1) * (units + 500)
  }

  claim if units < 0 { result <= 0 }

  Length.from_ratio(units, units_per_angstrom, :half_up) else panic("a distance is small")
}

pub fn distance(a: Point, b: Point) -> Distance {
  // It's the straight-line distance in three dimensions, to the nearest unit.
  claim is_diagonal(result, (a.x - b.x).abs(), (a.y - b.y).abs(), (a.z - b.z).abs())

  length((a.x - b.x).abs(), (a.y - b.y).abs(), (a.z - b.z).abs())
}

// The distance between two of a shape's atoms, for claims.
pub spec fn span(shape: Shape, pair: (Size, Size)) -> Distance {
  if pair.0 < shape.size and pair.1 < shape.size {
    distance(shape[pair.0], shape[pair.1])
  } else {
    0
  }
}

spec fn is_diagonal(found: Distance, x: Int, y: Int, z: Int) -> Bool {
  (F64(found) - (F64(x) * F64(x) + F64(y) * F64(y) + F64(z) * F64(z)).sqrt()).abs() <= 0.501
}

// The squares may not fit in an Int. The result always fits, since Distance covers the diagonal of
// the space of coordinates.
fn length(x: Int, y: Int, z: Int) -> Distance {
  claim is_diagonal(result, x, y, z)

  squared = F64(x) * F64(x) + F64(y) * F64(y) + F64(z) * F64(z)
  squared.sqrt().round().to_int() else panic("a distance is finite")
}

expect Point.from_angstroms([1.2345678, -4e-7, -1e4]).to_angstroms() == [1.234568, 0.0, -1e4]
expect distance(Point { x: 1, y: 1, z: 1 }, Point { x: 3, y: -2, z: 7 }) == 7
expect distance(Point.from_angstroms([-1e4; 3]), Point.from_angstroms([1e4; 3])) == 34_641_016_151

test "a distance agrees with Pythagoras in whole numbers" (a: Point, b: Point) {
  sides = [a.x - b.x, a.y - b.y, a.z - b.z]
  (squared, found) = (sides.sum(side => i128(side) * i128(side)), i128(distance(a, b)))
  expect max(found - 1, 0) * (found - 1) <= squared <= (found + 1) * (found + 1)
}
