// Adding a target in JSON, with its hydrogens and charges.
import random
import server/scenarios { anonymous, hour, kill, minute, start, wait }
import ../model { Measured }
import ../shapes { possible }
import ./clients { enter_json, log_in, new_round, new_target, sign_up, with_server }
import ./offers { dioxide, isobutene, Offer }

with scenarios

test "a target's atoms and bonds are public" {
  with_server(() => {
    curator = log_in("curator")
    round = new_round(curator)
    shown = anonymous().get(new_target(curator, round))
    expect shown.json_at("atoms.1") == `{"label":"C1","element":"C","hydrogens":0}`
    expect shown.json_at("bonds.0") == `{"from":"O1","to":"C1","order":"single"}`
    expect anonymous().get("{round}/targets").text_at("targets.0.id") == shown.text_at("id")
    expect anonymous().get("{new_round(curator)}/targets/{shown.text_at("id")}").status() == 404
  })
}

test "a target needs a curator, a sound molecule and an open round with room" {
  with_server(() => {
    curator = log_in("curator")
    round = new_round(curator)
    (path, good) = ("{round}/targets", dioxide().body())
    expect sign_up("ann").post(path, good).status() == 403
    expect curator.post("/rounds/none/targets", good).status() == 404
    expect curator.post(path, good.replace(`"C"`, `"Xx"`)).status() == 400
    expect curator.post(path, good.replace(`"to":"O2"`, `"to":"O3"`)).text_at("field") == "bonds[1]"
    mismeasured = good.replace(`"C","position"`, `"N","position"`)
    expect curator.post(path, mismeasured).text_at("field") == "measurement[1]"

    for step in 1..=100 {
      _ = new_target(curator, round, [-1.2, 0.0, 1.2 + 0.01 * F64(step)])
    }

    expect curator.post(path, good).text_at("error") == "round_full"
    wait(hour)
    expect curator.post(path, good).text_at("error") == "closed"
  })
}

test "isobutene needs its hydrogens, and then its CH2 isn't interchangeable with its methyls" {
  with_server(() => {
    (curator, ann) = (log_in("curator"), sign_up("ann"))
    round = new_round(curator)
    _ = isobutene([]).expect_refused(curator, round, 422, "no_hydrogens")

    var offer = isobutene([2, 0, 3, 3])
    target = offer.expect_added(curator, round)
    offer.positions.swap(0, 2)
    _ = enter_json(ann, target, [offer.lines()])

    wait(hour + minute)
    scored = ann.get("{target}/score")
    expect scored.json_at("score") == "95.76"
    expect scored.json_at("interchangeable") == `[["C3","C4"]]`
  })
}

test "a molecule with no hydrogens is told how to say so" {
  with_server(() => {
    curator = log_in("curator")
    round = new_round(curator)
    var offer = Offer("O1-C1-O2", [], [[-1.16, 0.0, 0.0], [0.0, 0.0, 0.0], [1.16, 0.0, 0.0]])
    expect offer.expect_refused(curator, round, 422, "no_hydrogens").contains(`"hydrogens": 0`)

    offer.atoms[1].hydrogens = 0
    for count in ["null", "-1", "10"] {
      body = offer.body().replace(`"hydrogens":0`, `"hydrogens":` + count)
      expect curator.post("{round}/targets", body).status() == 400
    }

    _ = offer.expect_added(curator, round)
  })
}

test "a target is accepted just when it says something about its hydrogens" (seed: u32) {
  with_server(() => {
    var rng = random.new(seed)
    (curator, size) = (log_in("curator"), rng.between(2, 5))
    round = new_round(curator)
    elements = List.filled_by(size, _ => Text(["C", "N", "O", "H", "He", "Hg"][rng.below(6)]))
    var offer = offers.chain(edit rng, Measured { elements, positions: [] })
    offer.positions = possible(edit rng, offer.molecule())
    for edit atom in offer.atoms {
      if rng.chance(0.8) { atom.hydrogens = none }
    }

    if elements.has("H") or offer.body().contains("hydrogens") {
      shown = anonymous().get(offer.expect_added(curator, round))
      for at, atom in offer.atoms {
        expect shown.int_at("atoms.{at}.hydrogens") == (atom.hydrogens else 0)
      }
    } else {
      _ = offer.expect_refused(curator, round, 422, "no_hydrogens")
    }
  })
}

test "a charge is published unless it's 0, and doesn't tell atoms apart" {
  with_server(() => {
    (curator, ann) = (log_in("curator"), sign_up("ann"))
    round = new_round(curator)
    var offer = Offer("O1-N1-O2", [0], [[-0.56, 1.07, 0.0], [0.0, 0.0, 0.0], [-0.58, -1.3, 0.0]])
    for charge in [-16, 16] {
      offer.atoms[0].charge = charge
      _ = offer.expect_refused(curator, round, 400, "bad_request")
    }

    for at, charge in [0, 15, -15] { offer.atoms[at].charge = charge }
    target = offer.expect_added(curator, round)
    offer.positions.swap(0, 2)
    _ = enter_json(ann, target, [offer.lines()])

    kill()
    start([])
    shown = anonymous().get(target)
    expect shown.json_at("atoms.0") == `{"label":"O1","element":"O","hydrogens":0}`
    expect shown.int_at("atoms.1.charge") == 15 and shown.int_at("atoms.2.charge") == -15

    wait(hour + minute)
    scored = ann.get("{target}/score")
    expect scored.json_at("score") == "100.00"
    expect scored.json_at("interchangeable") == `[["O1","O2"]]`
  })
}
