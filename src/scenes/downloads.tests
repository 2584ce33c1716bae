// Downloading a target as an SDF file.
import server/scenarios { anonymous, hour, minute, wait }
import /test/sketches { alkane }
import ../sample_files { ethanol_file, nitromethane_file }
import ./clients { add_file, expect_refusal, log_in, new_round, sign_up, table_in, with_server }
import ./offers { ethanol, Offer }

with scenarios

test "anyone can download a molecule, and after closing its measurement" {
  with_server(() => {
    curator = log_in("curator")
    round = new_round(curator)
    target = add_file(curator, round, ethanol_file)
    sent = ethanol_file.lines()[3..].map(line => Text(line))
    var blanked = copy sent
    for at in 1..=9 { blanked[at] = "    0.0000".repeat(3) + sent[at][30..] }
    expect table_in("{target}/molecule.sdf") == blanked
    for client in [anonymous(), sign_up("ann"), curator] {
      expect_refusal(client.get("{target}/measurement.sdf"), 409, "not_closed")
    }

    charged = add_file(curator, round, nitromethane_file)
    wait(hour + minute)
    expect table_in("{target}/molecule.sdf") == blanked
    counts: List<Text> = [sent[0].replace("  9  8", "  3  2")]
    expect table_in("{target}/measurement.sdf") == counts + sent[1..4] + sent[10..12] + sent[18..]
    for name in ["molecule.sdf", "measurement.sdf"] {
      expect table_in("{charged}/{name}").has("M  CHG  2   2   1   4  -1")
      expect anonymous().get("{round}/targets/none/{name}").status() == 404
    }
  })
}

test "a download's title is the target's name, on one line" {
  with_server(() => {
    curator = log_in("curator")
    offer = Offer { ..ethanol(), name: "Éthanol\r\nat\n100\rK" }
    target = offer.expect_added(curator, new_round(curator))
    expect anonymous().get("{target}/molecule.sdf").body.starts_with("Éthanol at 100 K\n")
  })
}

test "a download is refused if its numbers don't fit, which gives nothing away before closing" {
  with_server(() => {
    curator = log_in("curator")
    round = new_round(curator)
    far = ethanol(-1e4).expect_added(curator, round)
    expect anonymous().get("{far}/molecule.sdf").status() == 200
    expect_refusal(anonymous().get("{far}/measurement.sdf"), 409, "not_closed")

    chain = List.filled_by(100, at => "C{at}").join("-")
    positions = alkane(100).atoms[..100].map(atom => atom.position)
    crowded = Offer(chain, [9; 100], positions).expect_added(curator, round)
    expect_refusal(anonymous().get("{crowded}/molecule.sdf"), 422, "not_writable")

    wait(hour + minute)
    expect_refusal(anonymous().get("{far}/measurement.sdf"), 422, "not_writable")
    expect anonymous().get("{crowded}/measurement.sdf").status() == 200
  })
}
