// Takes the built server through a round of the largest molecules, with real sockets and files.
import exec
import json
import unix
import web
import ./built { PlacedAtom, announce, Atom, await_ranking, Bond, Made, sign_in, Standing, start }
import ./packing { packed }

const atom_count = 256

fn placed(positions: [[F64; 3]]) -> List<PlacedAtom> {
  List.filled_by(atom_count, at => PlacedAtom { label: "C{at}", position: positions[at] })
}

fn line(spacing: F64) -> List<PlacedAtom> {
  placed(List.filled_by(atom_count, at => [spacing * F64(at), 0.0, 0.0]))
}

// A tree whose atoms have this many branches. The more they have, the more symmetries there are.
fn tree(branches: Int) -> List<(Int, Int)> {
  List.filled_by(atom_count - 1, at => (at / branches, at + 1))
}

fn target(links: [(Int, Int)], measurement: List<PlacedAtom>) -> Text {
  atoms = List.filled_by(atom_count, at => Atom { label: "C{at}" })
  bonds = links.map(((a, b)) => Bond { from: "C{a}", to: "C{b}" })
  json.object()
    .put("name", "tree")
    .put("atoms", atoms)
    .put("bonds", bonds)
    .put("measurement", measurement)
    .finish()
}

fn main() {
  var server = start()
  (curator, ann) = (sign_in("/login", "curator"), sign_in("/join", "ann"))
  round = announce(curator, 15s)
  for bonds in [1, 3, atom_count].map(tree) {
    measured = placed(packed(atom_count, bonds))
    guesses = [line(0.0), measured, line(1.0), line(2.0), line(39.0)]
    entry = json.object().put("guesses", guesses).finish()
    id = curator.post_json<Made>("/rounds/{round}/targets", target(bonds, measured)).id
    _ = ann.request("/rounds/{round}/targets/{id}/entry", web.Request {
      method: "PUT",
      body: :json(entry),
    })
  }

  // The entries are really on the disk, and each one's second guess is exactly right.
  _ = exec.stop(server, :kill, 0s)
  server = start()
  if await_ranking(ann, round) != [Standing { rank: 1, team: "ann", total: 3.0 * 95.0 }] {
    panic("the ranking is wrong")
  }

  // On Windows, :term is a kill.
  stopped = exec.stop(server, :term, 10s)
  if stopped is not :exited(0) and Process.system() is not :windows {
    panic("the server didn't stop cleanly")
  }
}
