// An entry in which every pair of 256 atoms overlaps gets its warnings within a second. The time
// only shows in the built server.
import exec
import json { Json }
import web
import ./built { add_target, announce, entry_body, lines, put_json, sign_in, start }
import ./sketches { alkane }

data Overlap is Json { atoms: (Text, Text), depth: F64 }
data Warned is Json { overlaps: List<List<Overlap>> }

fn main() {
  server = start()
  (curator, ann) = (sign_in("/login", "curator"), sign_in("/join", "ann"))
  round = announce(curator, 1h)
  chain = alkane(256)
  id = add_target(curator, round, chain)

  entry = entry_body(List.filled(5, lines(chain.scaled(0.0))))
  warning = List.filled_by(10, at => Overlap { atoms: ("C1", "C{at + 3}"), depth: 2.12 })
  for request in [put_json(entry), web.Request {}] {
    sent_at = Clock.monotonic()
    reply = ann.request("/rounds/{round}/targets/{id}/entry", request)
    if Clock.monotonic() - sent_at > 1s { panic("the reply took over a second") }
    if reply.json().root().decode<Warned>().overlaps != List.filled(5, warning) {
      panic("the warnings are wrong")
    }
  }

  _ = exec.stop(server, :kill, 0s)
}
