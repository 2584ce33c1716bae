import ./geometry { Angstroms }
import ./samples { molecule_of, on_a_line }

fn are_same(chains: Str, line: [Angstroms], other_chains: Str, other_line: [Angstroms]) -> Bool {
  Fingerprint(molecule_of(chains), on_a_line(line))
    .matches(molecule_of(other_chains), on_a_line(other_line))
}

test "the same measurement has as many atoms of each element" {
  line: List<Angstroms> = [0.0, 1.0, 2.0]
  expect are_same("O1-C1-O2", line, "C1-O1-O2", [1.0, 2.0, 0.0])
  expect not are_same("O1-C1-O2", line, each("S1-C1-S2", "C1-O1-C2"), line)
  expect not are_same("C1-C2", line[..2], "C1-C2-C3", line)
}

test "each pair of elements is matched by itself" {
  expect not are_same("C1-C2-O1", [0.0, 1.0, 3.0], "C1-C2-O1", [0.0, 2.0, 3.0])
}

test "distances are matched from the shortest up, even if a nudge changes which is shorter" {
  expect are_same("O1-C1-O2", [-1.2, 0.0, 1.208], "O1-C1-O2", [-1.206, 0.0, 1.202])
  expect are_same("N1-C1-O1", [-1.2, 0.0, 1.202], "N1-C1-O1", [-1.202, 0.0, 1.2])
}
