// Proves that the replies which are made from sealed rows give nothing away, even in a refusal.
// Nothing calls this code.
import error
import server/http { SignedIn }
import server/private_rows { Private }
import ../downloads
import ../entries { EntryView }
import ../geometry { Shape }
import ../results { ScoreView }
import ../state { Entry, EntryKey, Scorecard, State, Structure, TargetKey }
import ../targets { TargetList, TargetView }

type Outcome<T> = replied(T) | refused(error.Error)

fn outcome<T>(reply: fn() -> T fails error.Error) -> Outcome<T> {
  :replied(reply() catch refusal { return :refused(refusal) })
}

// What each GET about a target says, apart from the curators' own. Add a field for each new one.
data Replies {
  list: Outcome<TargetList>,
  target: Outcome<TargetView>,
  molecule_file: Outcome<List<u8>>,
  measurement_file: Outcome<List<u8>>,
  entry: Outcome<EntryView>,
  score: Outcome<ScoreView>,
}

fn replies(state: State, viewer: SignedIn<Text>, asked: TargetKey) -> Replies {
  Replies {
    list: outcome(() => targets.target_list(state, asked.0)),
    target: outcome(() => targets.target_view(state, asked)),
    molecule_file: outcome(() => downloads.molecule_file(state, asked)),
    measurement_file: outcome(() => downloads.measurement_file(state, asked)),
    entry: outcome(() => entries.entry_view(state, viewer, asked)),
    score: outcome(() => results.score_view(state, viewer, asked)),
  }
}

// Until its round closes, a measurement makes no difference, even if its target was dropped.
pub fn measurement_changes_no_reply(
  edit state: State,
  viewer: SignedIn<Text>,
  asked: TargetKey,
  hidden: TargetKey,
  other: Private<Shape>,
) -> ProofOnly<Bool> fails nothing {
  claim result

  if state.rounds.get(hidden.0)?.is_closed == true { return proof_only(true) }
  structure = state.structures.get(hidden) else return proof_only(true)

  before = replies(state, viewer, asked)
  state.structures.put(hidden, Structure { ..structure, measurement: other })
  after = replies(state, viewer, asked)
  proof_only(identical(before, after))
}

// Another team's entry and reports make no difference, before closing or after it.
pub fn guesses_change_no_reply(
  edit state: State,
  viewer: SignedIn<Text>,
  asked: TargetKey,
  hidden: EntryKey,
  entry: Private<Entry>,
  scorecard: Scorecard?,
) -> ProofOnly<Bool> fails nothing {
  claim result

  if hidden.2 == viewer.id { return proof_only(true) }

  before = replies(state, viewer, asked)
  state.entries.put(hidden, entry)
  if scorecard is some(card) { state.scorecards.put(hidden, card) }
  after = replies(state, viewer, asked)
  proof_only(identical(before, after))
}
