// Draws shapes for tests, and moves them about. Each coordinate is one that's stored exactly.
import random
import vectors { Vec3 }
import extra/space { Quat }
import ./geometry { Angstroms, Point, Shape }
import ./model { Positions }
import ./molecule { Molecule }

pub fn shape_at(positions: Positions) -> Shape { positions.map(Point.from_angstroms) }

fn stored(x: F64) -> Angstroms { Angstroms((x * 1e6).round() / 1e6) }

// Moves each atom by about `spread` Å along each axis.
pub fn shaken(edit rng: random.Rng, positions: Positions, spread: F64) -> Positions {
  positions.map(at => {
    step = random_vector(edit rng, spread)
    [stored(at[0] + step[0]), stored(at[1] + step[1]), stored(at[2] + step[2])]
  })
}

// These are crowded, so that some atoms overlap.
pub fn scattered(edit rng: random.Rng, size: Size, spread: F64 = 1.5) -> Positions {
  shaken(edit rng, List.filled(size, [0.0, 0.0, 0.0]), spread)
}

// The same, but no two atoms are less than `gap` Å apart.
pub fn spaced(edit rng: random.Rng, size: Size, gap: F64, spread: F64 = 1.5) -> Positions {
  loop {
    positions = scattered(edit rng, size, spread)
    if model.distances(positions).all((_, length) => length >= gap) { return positions }
  }
}

// The same, but it can also be this molecule's measurement.
pub fn possible(edit rng: random.Rng, molecule: Molecule) -> Positions {
  loop {
    positions = spaced(edit rng, molecule.atoms.size, gap: 0.5)
    if not model.is_too_large(molecule, positions) { return positions }
  }
}

pub fn scaled(positions: Positions, factor: F64) -> Positions {
  positions.map(at => {
    [stored(factor * at[0]), stored(factor * at[1]), stored(factor * at[2])]
  })
}

// Rotates a shape about the origin, and then shifts it.
pub fn moved(positions: Positions, rotation: [F64; 3], shift: [F64; 3] = [0.0; 3]) -> Positions {
  turn = Quat.from_rotation_vector(vector(rotation))
  positions.map(at => {
    to = turn.rotate(vector([at[0], at[1], at[2]])) + vector(shift)
    [stored(to.x), stored(to.y), stored(to.z)]
  })
}

fn vector(parts: [F64; 3]) -> Vec3<F64> { Vec3 { x: parts[0], y: parts[1], z: parts[2] } }

// Rotates a shape at random, and shifts it by about `reach` Å along each axis.
pub fn tossed(edit rng: random.Rng, positions: Positions, reach: F64) -> Positions {
  rotation = random_vector(edit rng, 1.0)
  moved(positions, rotation, shift: random_vector(edit rng, reach))
}

fn random_vector(edit rng: random.Rng, spread: F64) -> [F64; 3] {
  [spread * rng.normal(), spread * rng.normal(), spread * rng.normal()]
}
