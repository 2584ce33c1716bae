import random
import ./model { Positions }
import ./planted { Planted }
import ./samples { all_symmetries, answer_for, molecule_of, on_a_line, random_molecule }
import ./shapes { moved, scattered, shaken, shape_at, tossed }

const full_marks = Marks { score: 100, accuracy: 100, overlap_penalty: 0 }

test "each distance loses credit in proportion to its error, up to 2 Å" {
  answer = answer_for(molecule_of("H1-C1-N1"), on_a_line([0.0, 1.0, 2.2]))

  // Two of the three distances are out by 0.3 Å, and then by far too much.
  expect answer.marks(on_a_line([0.0, 1.0, 2.5])).score == 90
  expect answer.marks(on_a_line([0.0, 1.0, each(4.2, 9_000.0)])).score == 33.33
  expect answer.marks(on_a_line([-1e4, 0.0, 1e4])).score == 0
}

test "swapping atoms is free only if they're interchangeable" {
  (measured, swapped) = (on_a_line([-1.2, 0.0, 1.5]), on_a_line([1.5, 0.0, -1.2]))
  expect answer_for(molecule_of("O1-C1-O2"), measured).marks(swapped) == full_marks
  expect answer_for(molecule_of("O1-C1-S1"), measured).marks(swapped).score == 90
}

test "equivalent atoms can't be swapped without those that they're bonded to" {
  answer = answer_for(molecule_of("H1-C1-C2-H2"), on_a_line([0.0, 1.1, 2.3, 3.4]))
  expect answer.marks(on_a_line([3.4, 1.1, 2.3, 0.0])).accuracy == 60
}

test "overlapping atoms cost 10 points for each Å" {
  // Unbonded oxygens may come within 0.66 + 0.66 + 0.6 Å.
  dioxide = answer_for(molecule_of("O1-C1-O2"), on_a_line([-1.2, 0.0, 1.2]))
  expect dioxide.marks(on_a_line([-0.96, 0.0, 0.96])).overlap_penalty == 0
  expect dioxide.marks(on_a_line([1.2, 0.0, 1.2]))
    == Marks { score: 47.47, accuracy: 66.67, overlap_penalty: 19.2 }

  // Bonded carbons may come within 60% of 1.52 Å.
  carbons = answer_for(molecule_of("C1-C2"), on_a_line([0.0, 1.9]))
  expect carbons.marks(on_a_line([0.0, 0.812])).overlap_penalty == 1
  expect carbons.marks(on_a_line([0.0, 0.0]))
    == Marks { score: 0, accuracy: 5, overlap_penalty: 9.12 }
}

test "the measurement gets full marks, however crowded it is" (seed: u32) {
  var rng = random.new(seed)
  measured = shape_at(scattered(edit rng, 12))
  expect answer_for(random_molecule(edit rng, 12), measured).marks(measured) == full_marks
}

test "moving and rotating a guess changes its marks only by rounding" (seed: u32) {
  var rng = random.new(seed)
  size = 2 + rng.below(15)
  molecule = random_molecule(edit rng, size)
  answer = answer_for(molecule, shape_at(scattered(edit rng, size)))
  guess = scattered(edit rng, size)
  before = answer.marks(shape_at(guess))
  after = answer.marks(shape_at(tossed(edit rng, guess, reach: 1_000.0)))
  expect (after.accuracy - before.accuracy).abs() <= 0.01
  expect (after.overlap_penalty - before.overlap_penalty).abs() <= 0.01
}

test "rounding doesn't build up over hundreds of slight overlaps" {
  chain = molecule_of(List.filled_by(256, at => "C{at}").join("-"))
  answer = answer_for(chain, on_a_line(List.filled_by(256, at => 1.06 * F64(at))))
  guess: Positions = List.filled_by(256, at => [1.055 * F64(at), 0.0, 0.0])
  turned = moved(guess, rotation: [0.3, 0.5, 0.7])
  expect (answer.marks(shape_at(turned)).score - answer.marks(shape_at(guess)).score).abs() <= 0.01
}

test "renumbering equivalent atoms doesn't change a guess's marks at all" (seed: u32) {
  var rng = random.new(seed)
  size = 2 + rng.below(7)
  molecule = random_molecule(edit rng, size)
  answer = answer_for(molecule, shape_at(scattered(edit rng, size)))
  guess = shape_at(scattered(edit rng, size))
  for images in all_symmetries(molecule) {
    expect answer.marks(images.map(atom => guess[atom])) == answer.marks(guess)
  }
}

fn expect_renumbering_is_free(edit rng: random.Rng, sample: Planted) {
  size = sample.molecule.atoms.size
  measured = scattered(edit rng, size)
  answer = answer_for(sample.molecule, shape_at(measured))
  guess = shape_at(shaken(edit rng, measured, 0.3))
  images = sample.random_symmetry(edit rng)

  // These aren't rounded as marks are, so they show one pair in the wrong class among thousands.
  expect answer.totals(images.map(atom => guess[atom])) == answer.totals(guess)
  expect answer.totals(shape_at(images.map(atom => measured[atom]))) == (0, 0)
}

test "renumbering changes nothing in a larger molecule, with counted hydrogens" (seed: u32) {
  var rng = random.new(seed)
  size = rng.between(10, 100)
  sample = planted.draw(edit rng, size)
  expect_renumbering_is_free(edit rng, sample)
}

test "renumbering changes nothing in the largest molecules" {
  var rng = random.new(each(1, 2, 3, 4))
  var sample = planted.draw(edit rng, 256)
  while sample.molecule.atoms.size < 250 { sample = planted.draw(edit rng, 256) }
  expect_renumbering_is_free(edit rng, sample)
}

test "an entry's best guess counts, and is worth less the lower it was ranked" {
  expect entry_score([70]) == 70 and entry_score([90, 92]) == 90
  expect entry_score([100, 50]) == 100 and entry_score([50, 100]) == 95
  expect entry_score([0, 0, 100]) == 90 and entry_score([0, 0, 0, 100]) == 85
  expect entry_score([0, 0, 0, 0, 100]) == 80
}
