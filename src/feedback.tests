import ./samples { answer_for, molecule_of, on_a_line }

fn report_on(chains: Str, measured: Shape, guess: Shape) -> GuessReport {
  molecule = molecule_of(chains)
  report(molecule, answer_for(molecule, measured), guess)
}

fn evenly_spaced(size: Size) -> Shape { on_a_line(List.filled_by(size, at => 1.5 * F64(at))) }

test "a perfect guess has nothing to report" {
  found = report_on("C1-C2-O1", evenly_spaced(3), evenly_spaced(3))
  expect found.worst_regions.is_empty() and found.worst_overlaps.is_empty()
}

test "the worst region is around the misplaced atom, as the guess numbers it" {
  (hexane, guess) = ("C1-C2-C3-C4-C5-C6", on_a_line([-1.5, 1.5, 3.0, 4.5, 6.0, 7.5]))

  // Of the region's 15 distances, C1's five are out by 1.5 Å, and so is one each of C2's and C3's.
  worst = report_on(hexane, evenly_spaced(6), guess).worst_regions
  expect worst[0] == Region { center: "C2", atoms: ["C1", "C2", "C3"], mean_error: 0.7 }
  expect worst.map(region => region.center) == ["C2", "C4"]
  expect report_on(hexane, evenly_spaced(6), guess.reversed()).worst_regions[0].center == "C5"
}

test "two atoms make one region" {
  found = report_on("C1-O1", on_a_line([0.0, 1.1]), on_a_line([0.0, 1.4]))
  expect found.worst_regions == [Region { center: "C1", atoms: ["C1", "O1"], mean_error: 0.3 }]
}

test "the deepest overlap comes first" {
  found = report_on("C1-C2-C3", evenly_spaced(3), on_a_line([0.0, 0.8, -0.5]))
  expect found.worst_overlaps
    == [Overlap { atoms: ("C1", "C3"), depth: 1.62 }, Overlap { atoms: ("C1", "C2"), depth: 0.112 }]
}

test "a hopeless guess gets a short report" {
  chain = List.filled_by(20, at => "C{at}").join("-")
  found = report_on(chain, evenly_spaced(20), on_a_line([0.0; 20]))
  expect found.marks.score == 0
    and found.worst_regions.size == 3
    and found.worst_overlaps.size == 10
}
