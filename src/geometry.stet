// Positions and distances. They're whole numbers of 0.0001 Å, the precision of a molfile, so that a
// score is exactly the same on every machine.

pub const units_per_angstrom = 10_000

// A coordinate as clients write it.
pub type Angstroms = F64 where -10_000.0 <= it <= 10_000.0

pub type Coordinate = Int where -100_000_000 <= it <= 100_000_000
pub type Distance = Int where 0 <= it <= 400_000_000
pub data Point { x: Coordinate, y: Coordinate, z: Coordinate }

// A position for each of a molecule's atoms, in the molecule's order.
pub type Shape = List<Point>

pub fn Point.from_angstroms(position: [Angstroms; 3]) -> Point {
  Point { x: to_units(position[0]), y: to_units(position[1]), z: to_units(position[2]) }
}

fn to_units(angstroms: Angstroms) -> Coordinate {
  (angstroms * F64(units_per_angstrom)).round().to_int() else panic("a coordinate is finite")
}

pub fn Point.to_angstroms(self) -> [Angstroms; 3] {
  scale = F64(units_per_angstrom)
  [F64(@x) / scale, F64(@y) / scale, F64(@z) / scale]
}

pub fn distance(a: Point, b: Point) -> Distance {
  (x, y, z) = (a.x - b.x, a.y - b.y, a.z - b.z)
  (x * x + y * y + z * z).isqrt()
}

expect Point.from_angstroms([1.23456, -0.00004, -1e4]).to_angstroms() == [1.2346, 0.0, -1e4]
expect distance(Point { x: 1, y: 1, z: 1 }, Point { x: 3, y: -2, z: 7 }) == 7
expect distance(Point.from_angstroms([-1e4; 3]), Point.from_angstroms([1e4; 3])) == 346_410_161
