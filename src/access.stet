// Who may look inside sealed rows. A claim in main.stet says that no other code can.
import error
import server/http { SignedIn, Staff }
import server/private_rows { Private }
import ./geometry { Shape }
import ./state { State, Structure, TargetKey }

// Curators supply the measurements, and may read them back at any time.
pub fn measurement_for_curator(_: Staff<Text>, structure: Structure) -> Shape {
  sealed = structure.measurement
  sealed.read(private_rows.read_as(sealed.owner)) else panic("its owner can read it")
}

// Anyone may see a measurement once its round has closed.
pub fn revealed_measurement(state: State, key: TargetKey) -> Shape? {
  claim if result is not none { state.rounds.row(key.0)?.is_closed == true }

  if not (try state.rounds.get(key.0)).is_closed { return none }
  (try state.structures.get(key)).measurement.read(private_rows.read_as(key.0))
}

// Another team's row gets 404, as if it didn't exist.
pub fn own<T: Copy + Owned>(team: SignedIn<Text>, sealed: Private<T>) -> T {
  claim succeeds == (sealed.owner == team.id)

  error.found(sealed.read(private_rows.read_as(team.id)))
}
