// An entry in which every pair of 256 atoms overlaps gets its warnings within a second. The time
// only shows in the built server.
import exec
import json { Json }
import web
import ./built { announce, chain, Made, sign_in, start, zigzag }

data Overlap is Json { atoms: (Text, Text), depth: F64 }
data Warned is Json { overlaps: List<List<Overlap>> }

fn main() {
  server = start()
  (curator, ann) = (sign_in("/login", "curator"), sign_in("/join", "ann"))
  round = announce(curator, 1h)
  id = curator.post_json<Made>("/rounds/{round}/targets", chain()).id

  entry = json.object().put("guesses", List.filled(5, zigzag(0.0))).finish()
  warning = List.filled_by(10, at => Overlap { atoms: ("C1", "C{at + 3}"), depth: 2.12 })
  for request in [web.Request { method: "PUT", body: :json(entry) }, web.Request {}] {
    sent_at = Clock.monotonic()
    reply = ann.request("/rounds/{round}/targets/{id}/entry", request)
    if Clock.monotonic() - sent_at > 1s { panic("the reply took over a second") }
    if reply.json().root().decode<Warned>().overlaps != List.filled(5, warning) {
      panic("the warnings are wrong")
    }
  }

  _ = exec.stop(server, :kill, 0s)
}
