// A round whose targets were accepted has to get its ranking. The scoring job's limit on CPU time
// only shows in the built server.
import exec
import json
import web
import ./built { announce, Atom, await_ranking, Bond, sign_in, start }

data Molecule { atoms: List<Atom> = [], bonds: List<Bond> = [] }

fn Molecule.add(edit self, element: Str, bonded_to: [Int]) -> Int {
  at = @atoms.size
  @atoms.push(Atom { label: "{at}", element })
  for other in bonded_to { @bond(other, at) }
  at
}

fn Molecule.bond(edit self, a: Int, b: Int) { @bonds.push(Bond { from: "{a}", to: "{b}" }) }

// Adds rings whose atoms are all bonded to the metal. Their surroundings don't show a ring's size.
fn Molecule.add_rings(edit self, metal: Int, sizes: [Size]) {
  for size in sizes {
    ring = List.filled_by(size, _ => @add("C", [metal]))
    for at, atom in ring { @bond(atom, ring[(at + 1) % size]) }
  }
}

// Eight metals around one atom. Half have two rings of six, and half have rings of five and seven.
fn sandwiches() -> Molecule {
  var molecule = Molecule {}
  hub = molecule.add("C", [])
  metals = List.filled_by(8, _ => molecule.add("Cr", [hub]))
  for at, metal in metals {
    molecule.add_rings(metal, if at % 2 == 0 { [6, 6] } else { [5, 7] })
  }

  molecule
}

fn offer(curator: web.Client, round: Str, molecule: Molecule) {
  body = json.object()
    .put("name", "hard")
    .put("atoms", molecule.atoms)
    .put("bonds", molecule.bonds)
    .put("measurement", molecule.atoms.map(atom => Atom { ..atom, position: [0.0, 0.0, 0.0] }))
    .finish()

  sent = curator.send("/rounds/{round}/targets", web.Request { method: "POST", body: :json(body) })
  if sent.status() is not (some(201) | some(422)) { panic("it wasn't accepted, or found too hard") }
}

fn main() {
  server = start()
  curator = sign_in("/login", "curator")
  round = announce(curator, 15s)
  offer(curator, round, sandwiches())
  _ = await_ranking(curator, round)
  _ = exec.stop(server, :kill, 0s)
}
