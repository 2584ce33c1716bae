// Adding a target from an SDF file.
import json
import server/scenarios { anonymous, hour, stored_rows, wait }
import /test/sketches { alkane, path_of, Sketch }
import ../sample_files { ethanol_file, nitromethane_file }
import ./clients {
  add_file, expect_refusal, log_in, new_round, post_file, sign_up, table_in, with_sdf, with_server,
}
import ./offers { ethanol, Offer }

with scenarios

test "a curator adds a target from a file, with its hydrogens counted or listed" {
  with_server(() => {
    curator = log_in("curator")
    round = new_round(curator)
    target = add_file(curator, round, ethanol_file)
    counted = anonymous().get(target)
    expect counted.text_at("name") == "Ethanol" and counted.int_at("bonds.size") == 2
    expect counted.json_at("atoms") == json.encode(Offer("C1-C2-O3", [3, 2, 1], []).atoms)
    ethanol().expect_copy_of(curator, round, target)

    listed = anonymous().get(add_file(curator, round, ethanol_file, "listed"))
    expect listed.json_at("atoms")
      == json.encode(Offer("C1-C2-O3-H4-H5-H6-H7-H8-H9", [0; 9], []).atoms)
    expect listed.json_at("bonds.7") == `{"from":"O3","to":"H9","order":"single"}`

    charged = anonymous().get(add_file(curator, round, nitromethane_file))
    var atoms = Offer("C1-N2-O3-O4", [3, 0, 0, 0], []).atoms
    atoms[1].charge = 1
    atoms[3].charge = -1
    expect charged.json_at("atoms") == json.encode(atoms)
    expect charged.json_at("bonds.1") == `{"from":"N2","to":"O3","order":"double"}`

    peroxide = anonymous().get(add_file(curator, round, Sketch("H O O H", path_of(4), []).file()))
    expect peroxide.json_at("atoms") == json.encode(Offer("O2-O3", [1, 1], []).atoms)
  })
}

test "a target from a file gets every check, and a refusal changes nothing" {
  hydrogens = each("counted", "listed")
  with_server(() => {
    (curator, ann) = (log_in("curator"), sign_up("ann"))
    round = new_round(curator)
    _ = add_file(curator, round, nitromethane_file, hydrogens)
    before = stored_rows()

    expect post_file(anonymous(), round, ethanol_file, hydrogens).status() == 401
    expect post_file(ann, round, ethanol_file, hydrogens).status() == 403
    expect post_file(curator, "/rounds/none", ethanol_file, hydrogens).status() == 404
    expect post_file(curator, round, ethanol_file, "some").status() == 400
    expect curator.post("{round}/targets.sdf", ethanol_file, :text).status() == 400

    refused: List<(Text, Int, Str, Str)> = [
      (ethanol_file.repeat(2), 400, "bad_file", "line 24: "),
      (ethanol_file.replace("Ethanol", " \u{a0}"), 400, "bad_file", "line 1: "),
      (ethanol_file.replace("Ethanol", "é".repeat(201)), 400, "bad_file", "line 1: "),
      (alkane(257).file(), 400, "bad_molecule", "2 to 256"),
      (Sketch {}.file(), 400, "bad_molecule", "2 to 256"),
      (Sketch("C C", [], [4, 4]).file(), 400, "bad_molecule", "one molecule"),
      (Sketch("C C", [(0, 1), (1, 0)], [3, 3]).file(), 400, "bad_molecule", "same atoms"),
      (Sketch("C C", [(0, 1), (1, 1)], [3, 3]).file(), 400, "bad_molecule", "itself"),
      (Sketch("O C O", path_of(3), []).file(), 422, "no_hydrogens", ""),
      (ethanol_file.replace("1.5120", "0.1512"), 422, "impossible_shape", "C1 and C2"),
      (nitromethane_file, 409, "already_measured", ""),
    ]
    for (file, status, code, words) in refused {
      expect_refusal(post_file(curator, round, file, hydrogens), status, code, words)
    }

    expect stored_rows() == before
    wait(hour)
    expect_refusal(post_file(curator, round, ethanol_file, hydrogens), 409, "closed")
  })
}

test "hydrogens that can't be counted can still be listed" {
  with_server(() => {
    curator = log_in("curator")
    round = new_round(curator)
    for (sketch, words) in [
      (Sketch("B H B", path_of(3), [3, 0, 3]), "H2 must have exactly one bond"),
      (Sketch("H H", path_of(2), []), "H1 must have exactly one bond, to another element"),
      (Sketch("C Re", path_of(2), [3, 10]), "atom 2 has more than 9"),
      (Sketch("C", [], [4]), "2 to 256"),
    ] {
      expect_refusal(post_file(curator, round, sketch.file()), 400, "bad_molecule", words)
      _ = add_file(curator, round, sketch.packed().file(), "listed")
    }

    stray = Sketch("C C H", path_of(2), [3, 2]).file()
    expect_refusal(post_file(curator, round, stray), 400, "bad_molecule", "H3")
  })
}

test "a target's title has to be UTF-8, but an entry's needn't be, whatever its content type" {
  e_acute: [u8; 1] = [0xc9]  // In Latin-1.
  file = concat([e_acute, ethanol_file.replace("1.5120", "1.5300").trim_prefix("E")])
  with_server(() => {
    (curator, ann) = (log_in("curator"), sign_up("ann"))
    round = new_round(curator)
    target = add_file(curator, round, ethanol_file)
    refusal =
      with_sdf(curator).call_with_bytes("POST", "{round}/targets.sdf?hydrogens=counted", file)
    expect_refusal(refusal, 400, "bad_file", "line 1: the title must be UTF-8")

    as_text = ann.with_header("content-type", "text/plain")
    expect as_text.call_with_bytes("PUT", "{target}/entry.sdf", file).status() == 200
  })
}

test "an atom keeps the last of its charges, and a counted hydrogen's is dropped" {
  file = ethanol_file
    .replace("1.5120", "1.5300")
    .replace("M  END", "M  CHG  2   3   1   9   1\nM  CHG  1   3  -1\nM  END")
  with_server(() => {
    curator = log_in("curator")
    round = new_round(curator)
    _ = add_file(curator, round, ethanol_file)
    target = add_file(curator, round, file)

    var atoms = Offer("C1-C2-O3", [3, 2, 1], []).atoms
    atoms[2].charge = -1
    expect anonymous().get(target).json_at("atoms") == json.encode(atoms)
    expect table_in("{target}/molecule.sdf").filter(line => line.starts_with("M  CHG"))
      == ["M  CHG  1   3  -1"]
  })
}
