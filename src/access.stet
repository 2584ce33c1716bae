// Who may look inside sealed rows. A claim in main.stet says that no other code can, apart
// from the rules of the stored data.
import error
import server/http { SignedIn, Staff }
import server/private_rows { Private }
import ./geometry { Shape }
import ./state { Entry, EntryKey, State, Structure, TargetKey }

// Lets a claim say what a sealed row holds. Code can't call this.
pub spec fn holds<T: Copy + Owned>(sealed: Private<T>?, contents: T) -> Bool {
  sealed is some(row)
    and row.read(private_rows.read_as(row.owner)) is some(opened)
    and identical(opened, contents)
}

// Curators supply the measurements, and may read them back at any time.
pub fn measurement_for_curator(_: Staff<Text>, structure: Structure) -> Shape {
  sealed = structure.measurement
  sealed.read(private_rows.read_as(sealed.owner)) else panic("its owner can read it")
}

// Anyone may see a measurement once its round has closed.
pub fn revealed_measurement(state: State, key: TargetKey) -> Shape? {
  claim if result is not none { state.rounds.row(key.0)?.is_closed == true }
  claim if result is some(shape) { holds(state.structures.row(key)?.measurement, shape) }

  if not (try state.rounds.get(key.0)).is_closed { return none }
  (try state.structures.get(key)).measurement.read(private_rows.read_as(key.0))
}

// Another team's row gets 404, as if it didn't exist.
pub fn own<T: Copy + Owned>(team: SignedIn<Text>, sealed: Private<T>) -> T {
  claim succeeds == (sealed.owner == team.id)

  error.found(sealed.read(private_rows.read_as(team.id)))
}

// Once a round has closed, this returns a target's next entries, with their teams' ids. Only
// closing.stet may call it (see package.stet).
pub fn entries_to_score(
  state: State,
  target: TargetKey,
  after_team: Str,
  limit: Size,
) -> List<(Text, Entry)>? {
  claim if result is not none { state.rounds.row(target.0)?.is_closed == true }
  claim if result is some(found) {
    every (team, entry) in found { holds(state.entries.row((target.0, target.1, team)), entry) }
  }

  if not (try state.rounds.get(target.0)).is_closed { return none }
  last_scored: EntryKey = (target.0, target.1, after_team)
  state.entries.all()
    .under(target)
    .after(last_scored)
    .limit(limit)
    .to_list()
    .map(((key, sealed)) => {
      (key.2, sealed.read(private_rows.read_as(sealed.owner)) else panic("its owner can read it"))
    })
}
