// Tells whether two measurements are the same, however they're moved, rotated or renumbered.
import ./elements { Element }
import ./geometry { distance, Distance, Shape, units_per_angstrom }
import ./molecule { max_atoms, Molecule }
import ./scoring
import ./symmetry { all_pairs, Pair }

part proofs/copies

const tolerance = 5 * units_per_angstrom / 1_000

// `formula` has each atom's element, and `keys` has each pair's `sort_key`. Both are sorted, so
// equal formulas have each pair of elements in the same places, from its shortest distance up.
pub type Fingerprint { formula: List<Element>, keys: List<Int> }

pub fn Fingerprint.new(molecule: Molecule, shape: Shape) -> Fingerprint {
  formula = formula_of(molecule)
  Fingerprint { keys: sorted_keys(kinds_of(molecule, formula), shape), formula }
}

pub fn Fingerprint.matches(self, molecule: Molecule, shape: Shape) -> Bool {
  if formula_of(molecule) != @formula { return false }

  others = sorted_keys(kinds_of(molecule, @formula), shape)
  every at, key in @keys { (key - others[at]).abs() <= tolerance }
}

fn formula_of(molecule: Molecule) -> List<Element> {
  claim result == elements_in(molecule).sorted()

  molecule.atoms.map(atom => atom.element).sorted()
}

// An atom's kind is where its element first comes in the formula.
fn kinds_of(molecule: Molecule, formula: [Element]) -> List<u8> {
  claim result.size == molecule.atoms.size
  claim every at, atom in molecule.atoms { formula.find(atom.element) == Int(result[at]) }

  molecule.atoms.map(atom => u8(formula.find(atom.element) else panic("it's in the formula")))
}

fn sorted_keys(kinds: [u8], shape: Shape) -> List<Int> {
  claim result == keys_in(all_pairs(kinds.size), kinds, shape).sorted()

  all_pairs(kinds.size)
    .map(((a, b)) => sort_key(kinds[a], kinds[b], distance(shape[a], shape[b])))
    .sorted()
}

// Orders pairs by their two kinds, and then by distance. One number sorts much faster than a tuple.
fn sort_key(a: u8, b: u8, apart: Distance) -> Int {
  (min(a, b) * max_atoms + max(a, b)) * 100_000_000_000 + apart
}
