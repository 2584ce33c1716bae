// The warnings of overlaps that a team gets with its entry.
import json
import server/scenarios { hour, kill, minute, Reply, start, wait }
import /test/sketches { alkane, path_of, Sketch }
import ../model { Positions }
import ../overlaps { Overlap }
import ../sample_files { ethanol_sketch }
import ./clients {
  enter, enter_file, enter_json, ethanol_guess, expect_refusal, log_in, new_round, new_target,
  open_ethanol, sign_up, with_server,
}
import ./offers { Line, measured, Offer }

with scenarios

// Each line has two atoms and their depth.
fn warnings_in(reply: Reply) -> List<List<Text>> {
  expect reply.status() == 200
  json.decode<List<List<Overlap>>>(reply.json_at("overlaps"))
    .map(list => list.map(overlap => "{overlap.atoms.0} {overlap.atoms.1} {overlap.depth}"))
}

const sound: Positions = [[0.0, 0.0, 0.0], [0.0, 0.0, 1.54], [1.3, 0.0, 2.1]]
const bent: Positions = [[1.5, 0.0, 0.0], [0.0, 0.0, 0.0], [0.6, 1.2, 0.0]]

// Its records are `bent` and `sound`, each with its atoms in reverse order.
fn bent_and_sound() -> Text {
  [bent, sound].map(guess => ethanol_sketch().placed_at(guess).reversed().file()).join("")
}

test "a sound guess gets a receipt with an empty warning" {
  with_server(() => {
    (target, ann) = (open_ethanol(), sign_up("ann"))
    receipt = enter_json(ann, target, [ethanol_guess(sound)])
    expect receipt.status() == 200 and receipt.json_at("overlaps") == "[[]]"
    expect receipt.text_at("submitted_at") == ann.get("{target}/entry").text_at("submitted_at")
  })
}

test "each guess has its own warning, without the pairs whose depth rounds to 0.000 Å" {
  with_server(() => {
    (target, ann) = (open_ethanol(), sign_up("ann"))
    squeezed =
      [0.912, 0.9116, 0.911].map(c1 => ethanol_guess([[c1, 0.0, 0.0], [0.0; 3], [-1.43, 0.0, 0.0]]))
    expect enter_json(ann, target, squeezed).json_at("overlaps")
      == `[[],[],[{"atoms":["C1","C2"],"depth":0.001}]]`
  })
}

test "hydrogens that were set aside are in no pair" {
  with_server(() => {
    (target, ann) = (open_ethanol(), sign_up("ann"))
    blank = enter_file(ann, target, ann.get("{target}/molecule.sdf").body)
    expect blank.json_at("labels") == `[["C1","C2","O3",null,null,null,null,null,null]]`
    expect warnings_in(blank) == [["C1 O3 2.020", "C1 C2 0.912", "C2 O3 0.852"]]
  })
}

test "a warning has the ten deepest pairs, listed hydrogens and all" {
  with_server(() => {
    (target, ann) = (open_ethanol("listed"), sign_up("ann"))
    expect warnings_in(enter_file(ann, target, ann.get("{target}/molecule.sdf").body)) == [
      [
        "C1 O3 2.020", "C1 H7 1.670", "C1 H8 1.670", "C1 H9 1.670", "C2 H4 1.670",
        "C2 H5 1.670", "C2 H6 1.670", "C2 H9 1.670", "O3 H4 1.570", "O3 H5 1.570",
      ],
    ]
  })
}

test "the largest entry is warned of and scored, even if every pair overlaps" {
  with_server(() => {
    (curator, ann) = (log_in("curator"), sign_up("ann"))
    chain = List.filled_by(256, at => "C{at + 1}").join("-")
    zigzag = alkane(256).atoms[..256].map(atom => atom.position)
    offer = Offer(chain, [3] + List.filled(254, 2) + [3], zigzag)
    target = offer.expect_added(curator, new_round(curator))
    collapsed = offer.lines_at(List.filled(256, [0.0; 3]))
    expect warnings_in(enter_json(ann, target, List.filled(5, collapsed)))
      == List.filled(5, List.filled_by(10, at => "C1 C{at + 3} 2.120"))

    wait(hour + minute)
    expect ann.get("{target}/score").json_at("score") == "0.00"
  })
}

test "a refused entry gets no warning, and leaves the earlier one's" {
  with_server(() => {
    (target, ann) = (open_ethanol(), sign_up("ann"))
    warned = warnings_in(enter_file(ann, target, bent_and_sound()))
    refusal = enter_json(ann, target, [copy ethanol_guess(bent)[..2]])
    expect_refusal(refusal, 400, "wrong_atoms")
    expect not refusal.contains("overlaps")
    expect warnings_in(ann.get("{target}/entry")) == warned
  })
}

test "an entry shows its warning after a restart, and after closing" {
  with_server(() => {
    (target, ann) = (open_ethanol(), sign_up("ann"))
    warned = `[[{"atoms":["C1","O3"],"depth":0.520}],[]]`
    expect enter_file(ann, target, bent_and_sound()).json_at("overlaps") == warned

    kill()
    start([])
    stored = ann.get("{target}/entry")
    expect stored.json_at("overlaps") == warned
    expect stored.json_at("guesses") == json.encode([bent, sound].map(ethanol_guess))

    wait(hour + minute)
    expect ann.get("{target}/entry").body == stored.body
  })
}

test "an entry with a warning is scored all the same" {
  with_server(() => {
    (target, ann) = (open_ethanol(), sign_up("ann"))
    expect warnings_in(enter_file(ann, target, bent_and_sound())) == [["C1 O3 0.520"], []]

    wait(hour + minute)
    scored = ann.get("{target}/score")
    expect scored.json_at("guesses.0.marks")
      == `{"score":78.49,"accuracy":83.69,"overlap_penalty":5.20}`
    expect scored.json_at("guesses.0.worst_overlaps") == `[{"atoms":["C1","O3"],"depth":0.520}]`
    expect scored.json_at("guesses.1.marks.score") == "97.75" and scored.json_at("score") == "92.86"
  })
}

test "a warning doesn't give away a measured distance that's inside the usual limit" {
  // Unbonded oxygens usually overlap under 1.92 Å. For the score, these do under 1.8 Å or 1.6 Å.
  cases: List<(Line, Str)> = [
    (measured, `[{"atoms":["O1","O2"],"depth":0.200}]`),
    ([-0.9, 0.0, 0.9], `[{"atoms":["O1","O2"],"depth":0.080}]`),
    ([-0.8, 0.0, 0.8], "[]"),
  ]
  with_server(() => {
    (curator, ann) = (log_in("curator"), sign_up("ann"))
    round = new_round(curator)
    targets = cases.map(((line, _)) => new_target(curator, round, line))
    file = Sketch("O C O", path_of(3), [])
      .placed_at([[0.0; 3], [0.86, 0.0, 0.0], [1.72, 0.0, 0.0]])
      .file()

    for target in targets {
      expect warnings_in(enter_file(ann, target, file)) == [["O1 O2 0.200"]]
      expect warnings_in(enter(ann, target, [[0.0, 0.86, 1.72]])) == [["O1 O2 0.200"]]
      expect warnings_in(ann.get("{target}/entry")) == [["O1 O2 0.200"]]
    }

    wait(hour + minute)
    for at, target in targets {
      expect warnings_in(ann.get("{target}/entry")) == [["O1 O2 0.200"]]
      expect ann.get("{target}/score").json_at("guesses.0.worst_overlaps") == cases[at].1
    }
  })
}
