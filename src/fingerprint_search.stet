// Searches the stored targets for one that already has a new target's measurement.
import error
import server/http { Staff }
import ./access
import ./fingerprint { Fingerprint }
import ./refusals
import ./state { State, TargetKey }

pub fn targets_unlike(
  state: State,
  curator: Staff<Text>,
  fingerprint: Fingerprint,
) -> Set<TargetKey> {
  claim every key in result {
    state.structures.row(key) is not none and not has_measurement(state, curator, key, fingerprint)
  }

  Set.of(
    state.structures.all()
      .keys()
      .filter(key => not has_measurement(state, curator, key, fingerprint))
  )
}

// Fails if any target has this measurement. Those in `different` are known not to.
pub fn check_is_new(
  state: State,
  curator: Staff<Text>,
  fingerprint: Fingerprint,
  different: Set<TargetKey>,
) {
  claim succeeds == every key: TargetKey {
    different.has(key) or not has_measurement(state, curator, key, fingerprint)
  }

  for key in state.structures.all().keys() {
    if not different.has(key) and has_measurement(state, curator, key, fingerprint) {
      fail refusals.with_message(
        error.conflict(code: "already_measured"),
        "target {key.1} in round {key.0} already has this measurement",
      )
    }
  }
}

fn has_measurement(
  state: State,
  curator: Staff<Text>,
  key: TargetKey,
  fingerprint: Fingerprint,
) -> Bool {
  claim result
    == (state.structures.row(key) is some(stored)
      and fingerprint.matches(stored.molecule, access.measurement_for_curator(curator, stored)))

  state.structures.read(key, stored => {
    fingerprint.matches(stored.molecule, access.measurement_for_curator(curator, stored))
  }) == true
}
