import random
import ./model { Positions }
import ./planted
import ./samples { answer_for, molecule_of, on_a_line, random_molecule }
import ./shapes { scattered, shaken, shape_at, tossed }

fn report_on(chains: Str, measured: Shape, guess: Shape) -> GuessReport {
  molecule = molecule_of(chains)
  report(molecule, answer_for(molecule, measured), guess)
}

fn evenly_spaced(size: Size) -> Shape { on_a_line(List.filled_by(size, at => 1.5 * F64(at))) }

test "a perfect guess has nothing to report" {
  found = report_on("C1-C2-O1", evenly_spaced(3), evenly_spaced(3))
  expect found.worst_regions.is_empty() and found.worst_overlaps.is_empty()
}

test "the worst region is around the misplaced atom, as the guess numbers it" {
  (hexane, guess) = ("C1-C2-C3-C4-C5-C6", on_a_line([-1.5, 1.5, 3.0, 4.5, 6.0, 7.5]))

  // Of the region's 15 distances, C1's five are out by 1.5 Å, and so is one each of C2's and C3's.
  worst = report_on(hexane, evenly_spaced(6), guess).worst_regions
  expect worst[0] == Region { center: "C2", atoms: ["C1", "C2", "C3"], mean_error: 0.7 }
  expect worst.map(region => region.center) == ["C2", "C4"]
  expect report_on(hexane, evenly_spaced(6), guess.reversed()).worst_regions[0].center == "C5"
}

test "two atoms make one region" {
  found = report_on("C1-O1", on_a_line([0.0, 1.1]), on_a_line([0.0, 1.4]))
  expect found.worst_regions == [Region { center: "C1", atoms: ["C1", "O1"], mean_error: 0.3 }]
}

test "the deepest overlap comes first" {
  found = report_on("C1-C2-C3", evenly_spaced(3), on_a_line([0.0, 0.8, -0.5]))
  expect found.worst_overlaps
    == [Overlap { atoms: ("C1", "C3"), depth: 1.62 }, Overlap { atoms: ("C1", "C2"), depth: 0.112 }]
}

test "a strained cage that's out only by rounding has no overlaps" {
  // The two ends of bicyclo[1.1.1]pentane are so close that their measured distance is their limit.
  bridges: Positions = [[1.243, 0.0, 0.0], [-0.621, 1.076, 0.0], [-0.621, -1.076, 0.0]]
  measured = shape_at([[0.0, 0.0, 0.937], [0.0, 0.0, -0.937]] + bridges)
  guess = shape_at([[0.0, 0.0, 0.936999], [0.0, 0.0, -0.937]] + bridges)
  expect report_on("C1 C2 C1-C3-C2 C1-C4-C2 C1-C5-C2", measured, guess).worst_overlaps.is_empty()
}

test "a hopeless guess gets a short report" {
  chain = List.filled_by(20, at => "C{at}").join("-")
  found = report_on(chain, evenly_spaced(20), on_a_line([0.0; 20]))
  expect found.marks.score == 0
    and found.worst_regions.size == 3
    and found.worst_overlaps.size == 10
}

test "a report agrees with the plain version, on rings, branches and cages" (seed: u32) {
  var rng = random.new(seed)
  size = rng.between(2, 7)
  molecule = if rng.chance(0.5) {
    random_molecule(edit rng, size)
  } else {
    planted.draw(edit rng, size + 5).molecule
  }

  measured = scattered(edit rng, molecule.atoms.size)
  spread = rng.choice([0.0005, 0.2, 2.0]) else panic("there are choices")
  guess = shaken(edit rng, measured, spread)
  found = report(molecule, answer_for(molecule, shape_at(measured)), shape_at(guess))
  model.judge(molecule, measured, guess).expect_agrees(found)
}

test "the measured shape has nothing to report, however it's turned and however crowded" (
  seed: u32,
) {
  var rng = random.new(seed)
  size = rng.between(2, 12)
  (molecule, measured) = (random_molecule(edit rng, size), scattered(edit rng, size))
  guess = shape_at(tossed(edit rng, measured, reach: 0.0))
  found = report(molecule, answer_for(molecule, shape_at(measured)), guess)
  expect found.worst_regions.is_empty() and found.worst_overlaps.is_empty()
}

// Reports on a flat molecule whose guess has one atom 2 Å above the rest.
fn regions_after_lifting(chains: Str, flat: Positions, atom: Size) -> List<Region> {
  var guess = copy flat
  guess[atom][2] = 2.0
  report_on(chains, shape_at(flat), shape_at(guess)).worst_regions
}

const ring = "C1-C2-C3-C4-C5-C6-C1"

const hexagon: Positions = [
  [1.5, 0.0, 0.0],
  [0.75, 1.299, 0.0],
  [-0.75, 1.299, 0.0],
  [-1.5, 0.0, 0.0],
  [-0.75, -1.299, 0.0],
  [0.75, -1.299, 0.0],
]

test "a region reaches across the bond that closes a ring" {
  // C1's distances are out by 1, 0.681, 0.606, 0.681 and 1 Å, and its neighbors' by 1 Å each.
  expect regions_after_lifting(ring, hexagon, 0)[0]
    == Region { center: "C1", atoms: ["C1", "C2", "C6"], mean_error: 0.398 }
}

test "a region has every branch of its center" {
  cross: Positions = [
    [1.5, 0.0, 0.0],
    [0.0, 0.0, 0.0],
    [-1.5, 0.0, 0.0],
    [0.0, 1.5, 0.0],
    [0.0, -1.5, 0.0],
  ]

  // Each bond is 1 Å too long, and counts for both of its atoms, which makes 8 Å in 20 distances.
  expect regions_after_lifting("C1-N1-C2 C3-N1-O1", cross, 1)
    == [Region { center: "N1", atoms: ["C1", "N1", "C2", "C3", "O1"], mean_error: 0.4 }]
}

test "the worst region has the misplaced atom, wherever it is on a ring with a forked branch" {
  flat = hexagon + [[3.0, 0.0, 0.0], [3.75, 1.299, 0.0], [3.75, -1.299, 0.0]]
  atom = each(0..9)
  expect regions_after_lifting("{ring} C1-C7-C8 C7-C9", flat, atom)[0].atoms.has("C{atom + 1}")
}
