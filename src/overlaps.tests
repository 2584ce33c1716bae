import random
import ./feedback
import ./geometry { Angstroms }
import ./model { Positions }
import ./samples { answer_for, molecule_of, on_a_line, random_molecule }
import ./shapes { scattered, shaken, shape_at }

fn warning_on(chains: Str, guess: [Angstroms]) -> List<Overlap> {
  warnings(molecule_of(chains), [on_a_line(guess)])[0]
}

test "a pair is left out just when its depth rounds to 0.000 Å" {
  expect warning_on("C1-C2", [0.0, each(1.5, 0.912, 0.911501)]).is_empty()
  expect warning_on("C1-C2", [0.0, 0.9115]) == [Overlap { atoms: ("C1", "C2"), depth: 0.001 }]
}

test "only depths that are exactly equal go in the target's order" {
  (first, second) =
    (Overlap { atoms: ("C9", "C5"), depth: 0.112 }, Overlap { atoms: ("C5", "C1"), depth: 0.112 })
  expect warning_on("C9-C5-C1", [-0.8, 0.0, 0.8])[1..] == [first, second]
  expect warning_on("C9-C5-C1", [-0.8, 0.0, 0.799999])[1..] == [second, first]
}

test "a strained pair is warned of at its usual limit, though it costs less" {
  (molecule, guess) = (molecule_of("C1-C2-C3"), on_a_line([-0.95, 0.0, 0.95]))
  answer = answer_for(molecule, on_a_line([-1.0, 0.0, 1.0]))
  expect feedback.report(molecule, answer, guess).worst_overlaps
    == [Overlap { atoms: ("C1", "C3"), depth: 0.1 }]
  expect warnings(molecule, [guess]) == [[Overlap { atoms: ("C1", "C3"), depth: 0.22 }]]
}

// Atoms on a coarse grid make many ties.
fn on_a_grid(positions: Positions) -> Positions {
  positions.map(at => [Angstroms(at[0].round()), Angstroms(at[1].round()), 0.0])
}

test "warnings agree with the plain version, and miss nothing that costs points" (seed: u32) {
  var rng = random.new(seed)
  size = rng.between(2, 7)
  (molecule, measured) = (random_molecule(edit rng, size), scattered(edit rng, size))
  guesses = [
    measured,
    shaken(edit rng, measured, 0.0005),
    scattered(edit rng, size),
    on_a_grid(measured),
    scattered(edit rng, size, spread: 0.0005),
  ]

  warned = warnings(molecule, guesses.map(shape_at))
  expect warned == guesses.map(guess => model.warning(molecule, guess))
  for rank, guess in guesses {
    model.judge(molecule, measured, guess).expect_warned(warned[rank])
  }
}
