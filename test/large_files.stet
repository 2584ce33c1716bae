// Sends the built server the largest SDF files, and one that's too hard to match. The limit on CPU
// time for matching only shows there.
import exec
import random
import web
import ./built { announce, Made, sign_in, start }
import ./packing { packed }

data Molecule { elements: List<Text> = [], bonds: List<(Int, Int)> = [] }

fn Molecule.add(edit self, element: Str, bonded_to: [Int]) -> Int {
  for other in bonded_to { @bonds.push((other, @elements.size)) }
  @elements.push(element)
  @elements.size - 1
}

fn alkane(carbons: Int, branches: Int) -> Molecule {
  var molecule = Molecule { elements: ["C"] }
  for at in 0..carbons - 1 { _ = molecule.add("C", [at / branches]) }
  for carbon in 0..carbons {
    spare = 4 - molecule.bonds.count(((a, b)) => a == carbon or b == carbon)
    for _ in 0..spare { _ = molecule.add("H", [carbon]) }
  }

  molecule
}

// A metal that's bonded to every atom of many rings. Their surroundings don't show a ring's size.
fn sandwich(sizes: [Size]) -> Molecule {
  var molecule = Molecule { elements: ["Cr", "H"], bonds: [(0, 1)] }
  for _ in 0..10 {
    for size in sizes {
      ring = List.filled_by(size, _ => molecule.add("C", [0]))
      for at, atom in ring { molecule.bonds.push((atom, ring[(at + 1) % size])) }
    }
  }

  molecule
}

fn Molecule.shuffled_record(self, edit rng: random.Rng) -> Text {
  var order: List<Int> = List.filled_by(@elements.size, at => at)
  rng.shuffle(edit order)
  var numbers = List.filled(order.size, 0)
  positions = packed(order.size, @bonds)
  var text = "Large\n\n\n{wide(order.size)}{wide(@bonds.size)}\n"
  for at, atom in order {
    numbers[atom] = at + 1
    text.add("{positions[atom].map(x => x.to_fixed(4).pad_start(10)).join("")} {@elements[atom]}\n")
  }

  for (a, b) in @bonds { text.add("{wide(numbers[a])}{wide(numbers[b])}  1\n") }
  text + "M  END\n$$$$\n"
}

fn wide(number: Int) -> Text { "{number}".pad_start(3) }

// Blank lines fill the file up to the limit.
fn padded(file: Str) -> List<u8> { file.pad_end(1 << 20, '\n').into_bytes() }

const content_type = "chemical/x-mdl-sdfile"

fn main() {
  server = start()
  (curator, ann) = (sign_in("/login", "curator"), sign_in("/join", "ann"))
  round = announce(curator, 1h)
  var rng = random.new(1)
  cases: List<(Molecule, Molecule, Str, Str?)> = [
    (alkane(256, 1), alkane(256, 1), "counted", none),
    (alkane(255, 3), alkane(255, 3), "counted", none),
    (alkane(84, 1), alkane(84, 1), "listed", none),
    (alkane(83, 3), alkane(83, 2), "listed", "wrong_atoms"),
    (sandwich([6, 6, 6, 6]), sandwich([6, 6, 5, 7]), "counted", "too_hard"),
  ]
  for (target, guess, hydrogens, refusal) in cases {
    id = curator.request("/rounds/{round}/targets.sdf?hydrogens={hydrogens}", web.Request {
      method: "POST",
      body: :bytes(content_type, padded(target.shuffled_record(edit rng))),
    })
      .json()
      .root().decode<Made>().id

    file = padded(List.filled_by(5, _ => guess.shuffled_record(edit rng)).join(""))
    sent = ann.send("/rounds/{round}/targets/{id}/entry.sdf", web.Request {
      method: "PUT",
      body: :bytes(content_type, file),
    })

    :response(reply) = sent else panic("there was no reply")
    if reply.json().at("error").opt_text() != refusal { panic("an entry got the wrong reply") }
  }

  _ = exec.stop(server, :kill, 0s)
}
