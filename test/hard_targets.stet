// A round whose targets were accepted has to get its ranking. The scoring job's limit on CPU time
// only shows in the built server.
import exec
import random
import web
import ./built { announce, await_ranking, reply_to, sign_in, start, target_body }
import ./sketches { Sketch }

// Eight metals around one atom. Half have two rings of six, and half have rings of five and seven.
fn sandwiches() -> Sketch {
  var molecule = Sketch {}
  hub = molecule.add("C", [])
  metals = List.filled_by(8, _ => molecule.add("Cr", [hub]))
  for at, metal in metals {
    molecule.add_rings(metal, if at % 2 == 0 { [6, 6] } else { [5, 7] })
  }

  molecule
}

// Adds a tree with this many branches at each level, whose tips are metals with twelve ring atoms.
fn add_tree(edit molecule: Sketch, edit rng: random.Rng, parents: [Int], branches: [Int]) {
  if branches.first() is some(count) {
    fork = molecule.add("C", parents)
    for _ in 0..count { add_tree(edit molecule, edit rng, [fork], branches[1..]) }
  } else {
    size = rng.between(5, 6)
    metal = molecule.add("Cr", parents)
    molecule.add_rings(metal, [size, 12 - size])
  }
}

fn tree(edit rng: random.Rng, branches: [Int]) -> Sketch {
  var molecule = Sketch {}
  add_tree(edit molecule, edit rng, [], branches)
  molecule
}

// The cells of a drawn Latin square, bonded if they share a row, a column or a symbol. Every cell
// and every bond has the same surroundings, though there are few symmetries.
fn latin_square(edit rng: random.Rng) -> Sketch {
  var symbols = List.filled_by(256, cell => (cell / 16) ^ (cell % 16))
  for _ in 0..500 {
    (top, bottom, left, right) =
      (16 * rng.below(16), 16 * rng.below(16), rng.below(16), rng.below(16))
    if symbols[top + left] == symbols[bottom + right]
        and symbols[top + right] == symbols[bottom + left] {
      for row in [top, bottom] { symbols.swap(row + left, row + right) }
    }
  }

  with_bonds((a, b) => a / 16 == b / 16 or a % 16 == b % 16 or symbols[a] == symbols[b])
}

fn with_bonds(are_bonded: fn(Int, Int) -> Bool) -> Sketch {
  var molecule = Sketch {}
  for atom in 0..256 {
    _ = molecule.add("C", List.filled_by(atom, at => at).filter(other => are_bonded(other, atom)))
  }

  molecule
}

fn offer(curator: web.Client, round: Str, molecule: Sketch) {
  body = target_body(molecule.packed())
  request = web.Request { method: "POST", body: :json(body) }
  reply = reply_to(curator, "/rounds/{round}/targets", request)
  is_too_hard = reply.status == 422 and reply.json().at("error").text() == "too_hard"
  if reply.status != 201 and not is_too_hard { panic("it wasn't accepted, or found too hard") }
}

fn main() {
  server = start()
  curator = sign_in("/login", "curator")
  var rng = random.new(1)
  molecules = [
    sandwiches(),
    tree(edit rng, [4]),
    tree(edit rng, [2, 3]),
    tree(edit rng, [4, 4]),
    latin_square(edit rng),
    with_bonds((_, _) => rng.chance(0.95)),
  ]

  var rounds = List<Text>()
  for molecule in molecules {
    round = announce(curator, 20s)
    offer(curator, round, molecule)
    rounds.push(round)
  }

  for round in rounds { _ = await_ranking(curator, round) }
  _ = exec.stop(server, :kill, 0s)
}
