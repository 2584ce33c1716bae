// Announcing and listing rounds.
import server/scenarios { anonymous, kill, Reply, start }
import ./clients { log_in, post_round, sign_up, with_server }

with scenarios

test "a curator announces a round, which anyone can list and which survives a crash" {
  with_server(() => {
    curator = log_in("curator")
    expect post_round(anonymous()).status() == 401
    expect post_round(sign_up("ann")).status() == 403
    expect post_round(curator, "2027-03-01T08:00:00Z").status() == 400
    id = post_round(curator).text_at("id")

    kill()
    start([])
    listed = anonymous().get("/rounds")
    expect listed.int_at("rounds.size") == 1 and listed.text_at("rounds.0.id") == id
  })
}

fn names_in(page: Reply) -> List<Text> {
  List.filled_by(page.int_at("rounds.size"), at => page.text_at("rounds.{at}.name"))
}

test "rounds are listed newest first, in pages of 1 to 200" {
  with_server(() => {
    curator = log_in("curator")
    for name in ["A", "B", "C"] { expect post_round(curator, name: name).status() == 201 }

    first = anonymous().get("/rounds?limit=2")
    expect names_in(first) == ["C", "B"]
    last = anonymous().get("/rounds?limit=2&from={first.text_at("next").percent_encode()}")
    expect names_in(last) == ["A"] and not last.body.contains("next")

    for (limit, status) in [(0, 400), (200, 200), (201, 400)] {
      expect anonymous().get("/rounds?limit={limit}").status() == status
    }
  })
}
