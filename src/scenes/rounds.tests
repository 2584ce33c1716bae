// Announcing and listing rounds.
import server/scenarios { anonymous, kill, start }
import ./clients { log_in, post_round, sign_up, with_server }

with scenarios

test "a curator announces a round, which anyone can list and which survives a crash" {
  with_server(() => {
    curator = log_in("curator")
    expect post_round(anonymous()).status() == 401
    expect post_round(sign_up("ann")).status() == 403
    expect post_round(curator, "2027-03-01T08:00:00Z").status() == 400
    id = post_round(curator).text_at("id")

    kill()
    start([])
    listed = anonymous().get("/rounds")
    expect listed.int_at("rounds.size") == 1 and listed.text_at("rounds.0.id") == id
  })
}
