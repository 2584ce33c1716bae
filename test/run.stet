// Takes the built server through a round of the largest molecules, with real sockets and files.
import exec
import unix
import ./built {
  add_target, announce, await_ranking, entry_body, lines, put_json, sign_in, Standing, start,
}
import ./sketches { Sketch, tree_of }

const atom_count = 256

fn on_a_line(tree: Sketch, spacing: F64) -> Sketch {
  tree.placed_at(List.filled_by(atom_count, at => [spacing * F64(at), 0.0, 0.0]))
}

fn main() {
  var server = start()
  (curator, ann) = (sign_in("/login", "curator"), sign_in("/join", "ann"))
  round = announce(curator, 15s)
  for branches in [1, 3, atom_count] {
    tree = Sketch("C ".repeat(atom_count), tree_of(atom_count, branches), []).packed()
    id = add_target(curator, round, tree)
    var guesses = [0.0, 1.0, 2.0, 39.0].map(spacing => lines(on_a_line(tree, spacing)))
    guesses.insert(1, lines(tree))
    _ = ann.request("/rounds/{round}/targets/{id}/entry", put_json(entry_body(guesses)))
  }

  // The entries are really on the disk, and each one's second guess is exactly right.
  _ = exec.stop(server, :kill, 0s)
  server = start()
  if await_ranking(ann, round) != [Standing { rank: 1, team: "ann", total: 3.0 * 95.0 }] {
    panic("the ranking is wrong")
  }

  // On Windows, :term is a kill.
  stopped = exec.stop(server, :term, 10s)
  if stopped is not :exited(0) and Process.system() is not :windows {
    panic("the server didn't stop cleanly")
  }
}
