// Takes the built server through a round of the largest molecules, with real sockets and files.
import exec
import json
import unix
import web
import ./built { PlacedAtom, announce, Atom, await_ranking, Bond, Made, sign_in, Standing, start }

const atom_count = 256

fn shape(spacing: F64) -> List<PlacedAtom> {
  List.filled_by(atom_count, at => PlacedAtom {
    label: "C{at}",
    position: [spacing * F64(at), 0.0, 0.0],
  })
}

// A tree whose atoms have this many branches. The more they have, the more symmetries there are.
fn target(branches: Int, spacing: F64) -> Text {
  atoms = List.filled_by(atom_count, at => Atom { label: "C{at}" })
  bonds = List.filled_by(atom_count - 1, at => Bond { from: "C{at / branches}", to: "C{at + 1}" })
  json.object()
    .put("name", "tree")
    .put("atoms", atoms)
    .put("bonds", bonds)
    .put("measurement", shape(spacing))
    .finish()
}

fn main() {
  var server = start()
  (curator, ann) = (sign_in("/login", "curator"), sign_in("/join", "ann"))
  round = announce(curator, 15s)
  for (branches, spacing) in [(1, 1.5), (3, 1.51), (atom_count, 1.52)] {
    entry = json.object().put("guesses", [0.0, spacing, 1.0, 2.0, 39.0].map(shape)).finish()
    id = curator.post_json<Made>("/rounds/{round}/targets", target(branches, spacing)).id
    _ = ann.request("/rounds/{round}/targets/{id}/entry", web.Request {
      method: "PUT",
      body: :json(entry),
    })
  }

  // The entries are really on the disk, and each one's second guess is exactly right.
  _ = exec.stop(server, :kill, 0s)
  server = start()
  if await_ranking(ann, round) != [Standing { rank: 1, team: "ann", total: 3.0 * 95.0 }] {
    panic("the ranking is wrong")
  }

  // On Windows, :term is a kill.
  stopped = exec.stop(server, :term, 10s)
  if stopped is not :exited(0) and Process.system() is not :windows {
    panic("the server didn't stop cleanly")
  }
}
