// Sends the built server the largest SDF files, and one that's too hard to match. The limit on CPU
// time for matching only shows there.
import exec
import random
import web
import ./built { announce, Made, reply_to, sign_in, start }
import ./sketches { alkane, Sketch }

// A metal with ten sets of these rings, and the one hydrogen that a file needs.
fn sandwich(sizes: [Size]) -> Sketch {
  var sketch = Sketch("Cr", [], [1])
  for _ in 0..10 { sketch.add_rings(0, sizes) }
  sketch
}

fn shuffled_records(edit rng: random.Rng, sketch: Sketch, count: Size) -> Text {
  packed = sketch.packed()
  List.filled_by(count, _ => packed.shuffled(edit rng).file()).join("")
}

// Blank lines fill the file up to the limit.
fn padded(file: Str) -> List<u8> { file.pad_end(1 << 20, '\n').into_bytes() }

const content_type = "chemical/x-mdl-sdfile"

fn main() {
  server = start()
  (curator, ann) = (sign_in("/login", "curator"), sign_in("/join", "ann"))
  round = announce(curator, 1h)
  var rng = random.new(1)
  cases: List<(Sketch, Sketch, Str, Str?)> = [
    (alkane(256, 1), alkane(256, 1), "counted", none),
    (alkane(255, 3), alkane(255, 3), "counted", none),
    (alkane(84, 1), alkane(84, 1), "listed", none),
    (alkane(83, 3), alkane(83, 2), "listed", "wrong_atoms"),
    (sandwich([6, 6, 6, 6]), sandwich([6, 6, 5, 7]), "counted", "too_hard"),
  ]
  for (target, guess, hydrogens, refusal) in cases {
    id = curator.request("/rounds/{round}/targets.sdf?hydrogens={hydrogens}", web.Request {
      method: "POST",
      body: :bytes(content_type, padded(shuffled_records(edit rng, target, 1))),
    })
      .json()
      .root().decode<Made>().id

    file = padded(shuffled_records(edit rng, guess, 5))
    reply = reply_to(ann, "/rounds/{round}/targets/{id}/entry.sdf", web.Request {
      method: "PUT",
      body: :bytes(content_type, file),
    })

    if reply.json().at("error").opt_text() != refusal { panic("an entry got the wrong reply") }
  }

  _ = exec.stop(server, :kill, 0s)
}
