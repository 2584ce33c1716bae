// Entering guesses from an SDF file.
import json
import random
import tasks
import server/scenarios { anonymous, hour, kill, minute, start, wait }
import /test/sketches { alkane, path_of, Sketch }
import ../molecule { PlacedAtom }
import ../sample_files { ethanol_file, ethanol_sketch, nitromethane_file, random_sketch }
import ./clients {
  add_file, disclose, enter, enter_file, enter_json, expect_refusal, log_in, new_round,
  open_ethanol, open_target, post_file, ranking_of, sign_up, table_in, with_server,
}
import ./offers { ethanol, measured, Offer }

with scenarios

// Two guesses at ethanol. The first has its atoms in reverse order.
fn two_ethanols() -> Text {
  first = ethanol_sketch().placed_at([[0.0, 0.0, 0.0], [0.0, 0.0, 1.54], [1.3, 0.0, 2.1]])
  first.reversed().file()
    + ethanol_file.replace("Ethanol", "").replace("$$$$\n", "> <energy>\n-11.39\n\n")
}

test "a round is played with files" {
  with_server(() => {
    (curator, ann) = (log_in("curator"), sign_up("ann"))
    round = new_round(curator)
    counted = add_file(curator, round, ethanol_file)
    expect enter_file(ann, counted, two_ethanols()).json_at("labels")
      == `[[null,null,null,null,null,null,"O3","C2","C1"],["C1","C2","O3",null,null,null,null,null,null]]`
    expect ann.get("{counted}/entry").json_at("guesses.0.2")
      == `{"label":"O3","element":"O","position":[1.3,0,2.1]}`

    listed = add_file(curator, round, ethanol_file, "listed")
    expect enter_file(ann, listed, ethanol_sketch().reversed().file()).status() == 200

    nitromethane = add_file(curator, round, nitromethane_file)
    redrawn = nitromethane_file
      .replace("  2  3  2\n  2  4  1", "  2  3  1\n  2  4  2")
      .replace("M  CHG  2   2   1   4  -1\n", "")
    expect enter_file(ann, nitromethane, redrawn).status() == 200

    var rng = random.new(1)
    chain = add_file(curator, round, alkane(256).file())
    expect table_in("{chain}/molecule.sdf")[0].starts_with("770769")
    copies = List.filled_by(5, _ => alkane(256).shuffled(edit rng).file())
    expect enter_file(ann, chain, copies.join("")).status() == 200

    template = anonymous().get("{counted}/molecule.sdf").body
    kill()
    start([])
    wait(hour + minute)
    expect_refusal(enter_file(ann, counted, ethanol_file), 409, "closed")
    expect anonymous().get("{counted}/molecule.sdf").body == template

    scored = ann.get("{counted}/score")
    expect scored.json_at("score") == "97.75"
    for rank, score in ["97.75", "100.00"] {
      expect scored.json_at("guesses.{rank}.marks.score") == score
      expect scored.json_at("guesses.{rank}.worst_overlaps") == "[]"
    }

    for target in [listed, nitromethane, chain] {
      expect ann.get("{target}/score").json_at("score") == "100.00"
    }

    expect ann.get("{nitromethane}/score").json_at("interchangeable") == `[["O3","O4"]]`
    expect ranking_of(round) == ["1 ann 397.75"]
  })
}

test "a refused file leaves the earlier entry standing" {
  with_server(() => {
    (curator, ann) = (log_in("curator"), sign_up("ann"))
    target = add_file(curator, new_round(curator), ethanol_file)
    expect enter_file(ann, target, two_ethanols()).status() == 200
    earlier = ann.get("{target}/entry").body

    expect enter_file(anonymous(), target, ethanol_file).status() == 401
    expect_refusal(enter_file(curator, target, ethanol_file), 403, "curator")
    expect enter_file(ann, "{target}0", ethanol_file).status() == 404

    (ether, bare) = (Sketch("C O C", path_of(3), [3, 0, 3]), Sketch("C C O", path_of(3), []))
    refused: List<(Text, Str, Str)> = [
      (ethanol_file + ether.file(), "wrong_atoms", "record 2's bonds differ"),
      (bare.file(), "wrong_atoms", "record 1 is C2O, but the target is C2H6O"),
      (Sketch {}.file(), "wrong_atoms", "record 1 is empty"),
      (ethanol_file.replace("1.5120", "1.5x20"), "bad_file", "line 5: "),
      (ethanol_file.replace("V2000", "V3000"), "bad_file", "line 4: "),
      (ethanol_file.replace("3D", "2D"), "bad_file", "line 2: "),
      (ethanol_file.repeat(6), "bad_file", "only 5 records"),
      ("", "bad_file", "line 1: "),
    ]
    for (file, code, words) in refused {
      expect_refusal(enter_file(ann, target, file), 400, code, words)
    }

    no_oxygen = copy ethanol().lines()[..2]
    expect_refusal(enter_json(ann, target, [no_oxygen]), 400, "wrong_atoms", "O3 is missing")

    _ = disclose(curator, target, "2027-02-01T00:00:00Z")
    expect_refusal(enter_file(ann, target, ethanol_file), 409, "dropped")
    expect ann.get("{target}/entry").body == earlier
  })
}

test "a file with no `$$$$` between its two records is refused" {
  with_server(() => {
    (curator, ann) = (log_in("curator"), sign_up("ann"))
    round = new_round(curator)
    target = add_file(curator, round, ethanol_file)
    expect enter_file(ann, target, ethanol_file).status() == 200
    earlier = ann.get("{target}/entry").body

    first = ethanol_file.replace("$$$$\n", "")
    second = ethanol_file.replace("3D\n\n", "3D\ncomment\n")
    for (file, line) in [
      ("{first}> <e>\n1.0\n{second}", "line 46: "),
      (first + second.replace("Ethanol", "> b"), "line 44: "),
    ] {
      expect_refusal(enter_file(ann, target, file), 400, "bad_file", line)
      expect ann.get("{target}/entry").body == earlier
      expect_refusal(post_file(curator, round, file, "listed"), 400, "bad_file", line)
    }

    expect enter_file(ann, target, "{first}> <e>\n1.0\n\n$$$$\n{second}").status() == 200
    expect ann.get("{target}/entry").int_at("guesses.size") == 2
  })
}

test "bicyclopentyl isn't taken for decalin" {
  hydrogens = each("counted", "listed")
  with_server(() => {
    (curator, counts) = (log_in("curator"), [1, 2, 2, 2, 2, 1, 2, 2, 2, 2])
    decalin = Sketch("C ".repeat(10), path_of(10) + [(9, 0), (0, 5)], counts)
    target = add_file(curator, new_round(curator), decalin.packed().file(), hydrogens)

    rings = List.filled_by(10, at => (at, at / 5 * 5 + (at + 1) % 5))
    bicyclopentyl = Sketch("C ".repeat(10), rings + [(0, 5)], counts).file()
    expect_refusal(enter_file(sign_up("ann"), target, bicyclopentyl), 400, "wrong_atoms", "bonds")
  })
}

test "a target that both lists and counts hydrogens needs labels" {
  with_server(() => {
    curator = log_in("curator")
    offer = Offer("C1-O1-H1", [3], [[1.43, 0.0, 0.0], [0.0, 0.0, 0.0], [-0.3, 0.9, 0.0]])
    target = offer.expect_added(curator, new_round(curator))
    methanol = Sketch("C O", path_of(2), [3, 1]).file()
    expect_refusal(enter_file(sign_up("ann"), target, methanol), 422, "needs_labels")
  })
}

test "a molecule.sdf that's sent back keeps its order, even if it has no hydrogens" {
  with_server(() => {
    (target, ann) = (open_target(), sign_up("ann"))
    reply = enter_file(ann, target, ann.get("{target}/molecule.sdf").body)
    expect reply.json_at("labels") == `[["O1","C1","O2"]]`
    expect not enter(ann, target, [measured]).contains("labels")
  })
}

// A guess in JSON, which leaves out the atoms that have no label.
fn labelled(sketch: Sketch, labels: [Text?]) -> List<PlacedAtom> {
  var lines = List<PlacedAtom>()
  for at, atom in sketch.atoms {
    label = labels[at] else continue
    lines.push(PlacedAtom { label, element: atom.element, position: atom.position })
  }

  lines
}

test "a record scores exactly as the same shape does in JSON, however it's ordered" (seed: u32) {
  with_server(() => {
    var rng = random.new(seed)
    (curator, ann, bo) = (log_in("curator"), sign_up("ann"), sign_up("bo"))
    (size, hydrogens) = (rng.between(2, 12), if rng.chance(0.5) { "listed" } else { "counted" })
    in_order = random_sketch(edit rng, size).packed()
    var sketch = in_order.shuffled(edit rng), labels = List<Text?>()
    target = add_file(curator, new_round(curator), sketch.file(), hydrogens)
    for at, edit atom in sketch.atoms {
      atom.position[rng.below(3)] = F64(rng.between(-20_000, 20_000)) / 1e4
      is_listed = hydrogens == "listed" or atom.element != "H"
      labels.push(if is_listed { "{atom.element}{at + 1}" } else { none })
    }

    _ = enter_json(bo, target, [labelled(sketch, labels)])
    shuffled = sketch.shuffled(edit rng)
    given = json.decode<List<Text?>>(enter_file(ann, target, shuffled.file()).json_at("labels.0"))
    sealed = json.decode<List<PlacedAtom>>(ann.get("{target}/entry").json_at("guesses.0"))
    expect sealed.sorted_by(line => line.label[..])
      == labelled(shuffled, given).sorted_by(line => line.label[..])

    wait(hour + minute)
    expect ann.get("{target}/score").json_at("guesses.0.marks")
      == bo.get("{target}/score").json_at("guesses.0.marks")
  })
}

test "whatever fails while a team sends two files at once, its entry is all of one of them" {
  with_server(() => {
    (target, ann) = (open_ethanol(), sign_up("ann"))
    sent = [two_ethanols(), ethanol_file.repeat(3)]
    alone = sent.map(file => {
      _ = enter_file(ann, target, file)
      ann.get("{target}/entry").json_at("guesses")
    })

    _ = simulate(() => tasks.map_index(2, at => enter_file(ann, target, sent[at])))
    expect alone.has(ann.get("{target}/entry").json_at("guesses"))
  })
}
