// A large file doesn't replace an entry that its team sent just after it. Only the built server
// takes real time to match a file.
import exec
import net
import random
import settings
import tasks
import web
import ./built {
  add_target, announce, await_ranking, entry_body, lines, new_token, put_json, reply_to, sign_in,
  start,
}
import ./sketches { alkane }

// Returns 30 ms after the file's last byte, with the reply still to be read.
fn send_file(token: Str, path: Str, file: Str) -> net.Conn {
  connection = net.connect("127.0.0.1", settings.port("PORT") else panic("PORT isn't set"))
  headers = "host: 127.0.0.1\r\nauthorization: Bearer {token}\r\nconnection: close"
  connection.add(
    "PUT {path}.sdf HTTP/1.1\r\n{headers}\r\ncontent-length: {file.size}\r\n\r\n{file}"
  )
  _ = tasks.sleep(30ms)
  connection
}

fn reply_on(connection: net.Conn) -> Text {
  var reply = List<u8>()
  while connection.next() is some(bytes) { reply.extend(bytes) }
  reply.utf8_lossy()
}

fn guess_count(team: web.Client, path: Url) -> Int {
  team.get(path).json().at("guesses").items().count()
}

fn main() {
  var server = start(), rng = random.new(1)
  (curator, ann, bob) =
    (sign_in("/login", "curator"), sign_in("/join", "ann"), sign_in("/join", "bob"))
  (anns_token, bobs_token) = (new_token("/login", "ann"), new_token("/login", "bob"))
  chain = alkane(256)
  (right, half_size) = (entry_body([lines(chain)]), chain.scaled(0.5))  // These score 100 and 0.
  file = List.filled_by(5, _ => half_size.shuffled(edit rng).file()).join("")
  round = announce(curator, 30s)
  id = add_target(curator, round, chain)
  path: Url = "/rounds/{round}/targets/{id}/entry"

  _ = send_file(anns_token, path, file)  // She hangs up.
  if reply_to(ann, path, put_json(right)).status != 200 { panic("Ann's JSON was refused") }
  _ = tasks.sleep(2s)
  if guess_count(ann, path) != 1 { panic("the file that Ann gave up on replaced her entry") }

  // It's sealed only if the server was done with it before the JSON.
  overtaken = send_file(bobs_token, path, file)
  if reply_to(bob, path, put_json(right)).status != 200 { panic("Bob's JSON was refused") }
  reply = reply_on(overtaken)
  is_superseded = reply.starts_with("HTTP/1.1 409") and reply.contains(`"error":"superseded"`)
  if not is_superseded and not reply.starts_with("HTTP/1.1 200") { panic("Bob got a wrong reply") }
  if guess_count(bob, path) != 1 { panic("Bob's file replaced his later entry") }

  incomplete = entry_body([copy lines(chain)[1..]])
  last = send_file(bobs_token, path, file)
  refusal = reply_to(bob, path, put_json(incomplete))
  if refusal.status != 400 or refusal.json().at("error").text() != "wrong_atoms" {
    panic("a guess that lacks an atom got the wrong reply")
  }

  if not reply_on(last).starts_with("HTTP/1.1 200") or guess_count(bob, path) != 5 {
    panic("a refused entry overtook Bob's file")
  }

  _ = exec.stop(server, :kill, 0s)
  server = start()
  if guess_count(ann, path) != 1 { panic("Ann's entry changed at a restart") }
  if await_ranking(ann, round).map(row => "{row.team} {row.total}") != ["ann 100", "bob 0"] {
    panic("the ranking is wrong")
  }

  _ = exec.stop(server, :kill, 0s)
}
