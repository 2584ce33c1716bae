// A measurement is refused if its atoms are too close, or its bonds too long.
import random
import server/scenarios { anonymous, checkpoint }
import ../model { Measured }
import ../shapes { scaled, scattered, shaken, spaced }
import ../sample_files { ethanol_file, ethanol_sketch }
import ../samples { random_molecule }
import ./clients {
  add_file, enter_file, enter_json, ethanol_guess, expect_refusal, log_in, new_round, post_file,
  sign_up, with_server,
}
import ./offers { ethanol, isobutene, Offer, OfferedAtom }

with scenarios

test "an impossible measurement is refused, and only its curator is told which atoms are too close" {
  with_server(() => {
    (curator, since) = (log_in("curator"), checkpoint())
    round = new_round(curator)
    var in_nanometres = ethanol()
    in_nanometres.positions = [[0.1512, 0.0, 0.0], [0.0, 0.0, 0.0], [-0.0437, 0.1362, 0.0]]
    expect in_nanometres.expect_impossible(curator, round)
      .starts_with("C1 and C2 are 0.1512 Å apart")
    expect since.places_reached("0.1512").is_empty()

    var collapsed = ethanol()
    collapsed.positions[2] = collapsed.positions[0]
    expect collapsed.expect_impossible(curator, round).starts_with("C1 and O1 are 0 Å apart")

    var hydrogen = Offer("H1-H2", [], [[0.0, 0.0, 0.0], [0.5, 0.0, 0.0]])
    _ = hydrogen.expect_added(curator, round)
    for length in [0.499, 0.499999] {
      hydrogen.positions[1][0] = length
      expect hydrogen.expect_impossible(curator, round)
        .starts_with("H1 and H2 are {length} Å apart")
    }
  })
}

test "a measurement in Å is accepted just when its atoms are at least 0.5 Å apart" (seed: u32) {
  with_server(() => {
    var rng = random.new(seed)
    (curator, size) = (log_in("curator"), rng.between(2, 12))
    round = new_round(curator)

    // Two atoms, which may or may not be bonded, are about 0.5 Å apart.
    elements = List.filled(size, Text("C"))
    var offer = offers.chain(edit rng, Measured { elements, positions: [] })
    while offer.positions.is_empty() or offer.is_too_large() {
      offer.positions = scattered(edit rng, size - 1)
      offer.positions += shaken(edit rng, [offer.positions[0]], 0.35)
      rng.shuffle(edit offer.positions)
    }

    var too_close = model.distances(offer.positions)
    too_close.retain((_, length) => length < 0.5)
    if too_close.is_empty() {
      _ = offer.expect_added(curator, round)
    } else {
      message = offer.expect_impossible(curator, round)
      expect too_close.any(((a, b), length) => message.starts_with("C{a} and C{b} are {length} Å"))
    }
  })
}

test "a measurement in bohrs or picometres is refused, but a guess isn't" {
  with_server(() => {
    (curator, since) = (log_in("curator"), checkpoint())
    round = new_round(curator)
    for (factor, length) in [(1.8897, "2.857"), (100.0, "151.2")] {
      offer = Offer { ..ethanol(), positions: scaled(ethanol().positions, factor) }
      message = offer.expect_impossible(curator, round)
      expect message.starts_with("C1 and C2 are {length}") and message.ends_with("are in Å")

      file = ethanol_sketch().scaled(factor).file()
      for hydrogens in ["counted", "listed"] {
        refusal = post_file(curator, round, file, hydrogens)
        expect_refusal(refusal, 422, "impossible_shape", "C1 and C2 are {length}")
      }

      expect since.places_reached(length).is_empty()
    }

    expect anonymous().get("{round}/targets").int_at("targets.size") == 0
    (target, ann) = (add_file(curator, round, ethanol_file), sign_up("ann"))
    huge = scaled(ethanol().positions, 100.0)
    expect enter_json(ann, target, [ethanol_guess(huge)]).status() == 200
    expect enter_file(ann, target, ethanol_sketch().placed_at(huge).file()).status() == 200
  })
}

test "half of a measurement's bonds may be too long, whatever its counted hydrogens" {
  with_server(() => {
    curator = log_in("curator")
    round = new_round(curator)
    var offer = Offer { ..ethanol(), positions: [[2.281, 0.0, 0.0], [0.0; 3], [0.0, 2.131, 0.0]] }
    expect offer.expect_impossible(curator, round).starts_with("C1 and C2 are 2.281 Å apart")
    far_hydrogens = ethanol_sketch().placed_at(ethanol().positions + List.filled(6, [9.0; 3]))
    _ = add_file(curator, round, far_hydrogens.file())
    near_hydrogens = ethanol_sketch().placed_at(offer.positions)
    expect_refusal(post_file(curator, round, near_hydrogens.file()), 422, "impossible_shape")

    offer.positions[0][0] = 2.28
    _ = offer.expect_added(curator, round)
  })
}

test "a measurement is too large just when the plain version says so" (seed: u32) {
  with_server(() => {
    var rng = random.new(seed)
    (curator, size) = (log_in("curator"), rng.between(2, 7))
    round = new_round(curator)
    molecule = random_molecule(edit rng, size)
    atoms = molecule.atoms.map(atom => {
      element = ["C", "C", "N", "O", "H", "Hg"][rng.below(6)]
      OfferedAtom { label: atom.label, element, hydrogens: rng.below(4) }
    })

    // It grows until it's refused.
    shape = spaced(edit rng, size, gap: 0.5, spread: 0.6)
    var offer = Offer { atoms, bonds: molecule.bonds, positions: shape }
    while not offer.is_too_large() {
      _ = offer.expect_added(curator, round)
      offer.positions = scaled(offer.positions, 1.1)
    }

    message = offer.expect_impossible(curator, round)
    expect model.long_bonds(offer.molecule(), offer.positions).any(((a, b), length) => {
      message.starts_with("{atoms[a].label} and {atoms[b].label} are {length} Å")
    })
  })
}

test "an ordinary molecule is accepted in Å, and not in nanometres, bohrs or picometres" {
  offer = each(
    ethanol(),
    isobutene([2, 0, 3, 3]),
    Offer("H1-H2", [], [[0.0; 3], [0.741, 0.0, 0.0]]),
    Offer("F1-F2", [0], [[0.0; 3], [1.412, 0.0, 0.0]]),
    Offer("H1-O1-H2", [], [[0.958, 0.0, 0.0], [0.0; 3], [-0.24, 0.927, 0.0]]),
    Offer("Cl1-Hg1-Cl2", [0], [[-2.25, 0.0, 0.0], [0.0; 3], [2.25, 0.0, 0.0]]),
  )
  with_server(() => {
    curator = log_in("curator")
    round = new_round(curator)
    for factor in [0.1, 1.8897, 100.0] {
      wrong = Offer { ..offer, positions: scaled(offer.positions, factor) }
      _ = wrong.expect_impossible(curator, round)
    }

    _ = offer.expect_added(curator, round)
  })
}
