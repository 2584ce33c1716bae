// Positions and distances. They're whole millionths of an Å, so that their sums are exact in any
// order, and rounding stays out of sight even when it's added up over many overlaps.

pub const units_per_angstrom = 1_000_000

// A coordinate as clients write it.
pub type Angstroms = F64 where -10_000.0 <= it <= 10_000.0

pub type Coordinate = Int where -10_000_000_000 <= it <= 10_000_000_000
pub type Distance = Int where 0 <= it <= 40_000_000_000
pub data Point { x: Coordinate, y: Coordinate, z: Coordinate }

// A position for each of a molecule's atoms, in the molecule's order.
pub type Shape = List<Point>

pub fn Point.from_angstroms(position: [Angstroms; 3]) -> Point {
  Point { x: to_units(position[0]), y: to_units(position[1]), z: to_units(position[2]) }
}

fn to_units(angstroms: Angstroms) -> Coordinate {
  (angstroms * F64(units_per_angstrom)).round().to_int() else panic("a coordinate is finite")
}

pub fn Point.to_angstroms(self) -> [Angstroms; 3] {
  scale = F64(units_per_angstrom)
  [F64(@x) / scale, F64(@y) / scale, F64(@z) / scale]
}

pub fn distance(a: Point, b: Point) -> Distance {
  length((a.x - b.x).abs(), (a.y - b.y).abs(), (a.z - b.z).abs())
}

// The squares may not fit in an Int. The result always fits, since Distance covers the diagonal of
// the space of coordinates.
fn length(x: Int, y: Int, z: Int) -> Distance {
  squared = F64(x) * F64(x) + F64(y) * F64(y) + F64(z) * F64(z)
  squared.sqrt().round().to_int() else panic("a distance is finite")
}

expect Point.from_angstroms([1.2345678, -4e-7, -1e4]).to_angstroms() == [1.234568, 0.0, -1e4]
expect distance(Point { x: 1, y: 1, z: 1 }, Point { x: 3, y: -2, z: 7 }) == 7
expect distance(Point.from_angstroms([-1e4; 3]), Point.from_angstroms([1e4; 3])) == 34_641_016_151
