import random
import /test/sketches { Sketch }
import ./sample_files { random_sketch }

fn record_of(sketch: Sketch) -> Record { sdf.read(sketch.file(), 1)[0] }

test "a formula is in Hill order" {
  for (elements, expected) in [("Br H C H Br", "CH2Br2"), ("O H Cl", "ClHO"), ("O C C", "C2O")] {
    expect formula(record_of(Sketch(elements, [], []))) == expected
  }
}

// A plain version of matching. It tries each image of each atom, hydrogens and all.
fn Sketch.is_same_as(self, other: Sketch, images: List<Int> = []) -> Bool {
  next = images.size
  if next == @atoms.size {
    return other.atoms.size == next and other.bonds.size == @bonds.size
  }

  any image, atom in other.atoms {
    not images.has(image)
      and atom.element == @atoms[next].element
      and (every earlier, place in images { @joins(earlier, next) == other.joins(place, image) })
      and @is_same_as(other, images + [image])
  }
}

fn Sketch.joins(self, a: Int, b: Int) -> Bool { @bonds.has((a, b)) or @bonds.has((b, a)) }

// The result may be the same molecule, another, or not a molecule at all.
fn with_slip(edit rng: random.Rng, take sketch: Sketch) -> Sketch {
  (atom, other) = (rng.below(sketch.atoms.size), rng.below(sketch.atoms.size))
  bond = rng.below(sketch.bonds.size)
  match rng.below(6) {
    0 => sketch.atoms.swap(atom, other)
    1 => sketch.atoms[atom].element = "N"
    2 => sketch.bonds.push((atom, other))
    3 => _ = sketch.bonds.remove(bond)
    else => sketch.bonds[bond].0 = atom
  }

  sketch
}

test "a record matches just when the plain version says that it's the target's molecule" (
  seed: u32,
) {
  var rng = random.new(seed)
  size = rng.between(2, 6)
  sketch = random_sketch(edit rng, size)
  for hydrogens in Hydrogens.all {
    target = records.extract(record_of(sketch.shuffled(edit rng)), hydrogens).molecule
    expect hydrogens_of(target) == hydrogens
    for guess in [sketch, with_slip(edit rng, sketch)] {
      found = find_sources(target, record_of(guess.shuffled(edit rng)), hydrogens)
      expect (found is not none) == sketch.is_same_as(guess)
    }
  }
}

test "a record in the order of molecule.sdf keeps it, however its bonds are ordered" (seed: u32) {
  var rng = random.new(seed)
  size = rng.between(2, 12)
  sketch = random_sketch(edit rng, size)
  for hydrogens in Hydrogens.all {
    target = records.extract(record_of(sketch.shuffled(edit rng)), hydrogens).molecule
    var record = records.template("", target)
    rng.shuffle(edit record.bonds)
    expect find_sources(target, record, hydrogens)
      == List.filled_by(target.atoms.size, at => Size(at))
  }
}
