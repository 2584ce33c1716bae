// These tests break each rule in `State.rules` on purpose. The routes never do, so nothing else
// would notice if a rule were weakened or removed.
import ./geometry { Angstroms }
import ./samples { molecule_of, on_a_line }

const early = Moment.epoch()
const deadline = early + 1h

fn structure_with(line: [Angstroms]) -> Structure {
  Structure { molecule: molecule_of("C1-O1"), measurement: Private("r", on_a_line(line)) }
}

fn open_round() -> State {
  var state = State {}
  state.rounds.insert("r", Round { name: "Spring", deadline })
  state.targets.insert(("r", "t"), Target { name: "T1" })
  state.structures.insert(("r", "t"), structure_with([0.0, 1.1]))
  state
}

fn allows(before: State, user_id: Str, now: Moment, make_edit: fn(edit State)) -> Bool {
  role = if user_id == "curator" { curator_role } else { 0 }
  var after = copy before, tx = saved_state.fake_tx(user_id, now, role)
  make_edit(edit after)
  saved_state.run_rules(before, after, edit tx)
  tx.broken_rule is none
}

fn State.edit_round(edit self, change: fn(edit Round)) { _ = @rounds.update("r", change) }

test "a curator sets a round's deadline, once" {
  round = Round { name: "Autumn", deadline }
  expect allows(open_round(), "curator", early, state => state.rounds.insert("new", round))
  expect not allows(open_round(), "ann", early, state => state.rounds.insert("new", round))
  expect not allows(
    open_round(),
    "curator",
    early,
    state => state.edit_round(it => it.deadline += 1h),
  )
  expect not allows(open_round(), "curator", early, state => state.rounds.remove("r"))
}

fn close(edit state: State) { state.edit_round(it => it.is_closed = true) }

fn closed_round() -> State {
  var state = open_round()
  close(edit state)
  state
}

test "a round doesn't close early, and never reopens" {
  expect allows(open_round(), "", deadline, close)
  expect not allows(open_round(), "curator", deadline - 1ms, close)
  expect not allows(
    closed_round(),
    "curator",
    early,
    state => state.edit_round(it => it.is_closed = false),
  )
}

fn add_target(edit state: State) { state.targets.insert(("r", "new"), Target { name: "T2" }) }

test "only a curator adds a target, and only to an open round" {
  expect allows(open_round(), "curator", early, add_target)
  expect not allows(open_round(), "ann", early, add_target)
  expect not allows(open_round(), "curator", deadline, add_target)
}

test "a target's atoms and measurement never change" {
  other = structure_with([0.0, 1.2])
  expect not allows(
    open_round(),
    "curator",
    early,
    state => state.structures.put(("r", "t"), other),
  )
}

test "a measurement has one position for each of its target's atoms" {
  size = each(0..=3)
  is_allowed = allows(open_round(), "curator", early, state => {
    add_target(edit state)
    state.structures.insert(("r", "new"), structure_with(List.filled(size, 0.0)))
  })

  expect is_allowed == (size == 2)
}

fn State.put_entry(edit self, key: EntryKey, take entry: Private<Entry>, arrival: Arrival = 1) {
  @entries.put(key, entry)
  @arrivals.put(key, arrival)
}

fn put_anns_entry(edit state: State, reader: Str = "ann") {
  entry = Entry { guesses: [on_a_line([0.0, 1.0])], submitted_at: early }
  state.put_entry(("r", "t", "ann"), Private(reader, entry))
}

test "only its team can change an entry, and none is removed" {
  expect allows(open_round(), "ann", early, state => put_anns_entry(edit state))
  expect not allows(
    open_round(),
    each("bo", "curator", ""),
    early,
    state => put_anns_entry(edit state),
  )
  expect not allows(open_round(), "ann", early, state => put_anns_entry(edit state, reader: "bo"))

  var entered = open_round()
  put_anns_entry(edit entered)
  expect not allows(entered, "ann", early, state => state.entries.remove(("r", "t", "ann")))
}

test "no entry changes once the deadline has come" {
  expect allows(open_round(), "ann", deadline - 1ms, state => put_anns_entry(edit state))
  expect not allows(open_round(), "ann", deadline, state => put_anns_entry(edit state))
  expect not allows(closed_round(), "ann", early, state => put_anns_entry(edit state))
}

test "an entry is replaced only by one that was received later" {
  key: EntryKey = ("r", "t", "ann")
  other = Private("ann", Entry { guesses: [on_a_line([0.0, 1.2])], submitted_at: early })
  var entered = open_round()
  put_anns_entry(edit entered)
  entered.arrivals.put(key, 5)

  arrival = each(4, 5, 6)
  expect allows(entered, "ann", early, state => state.put_entry(key, other, arrival))
    == (arrival > 5)
  expect not allows(entered, "ann", early, state => state.arrivals.remove(key))

  entered.arrivals.remove(key)  // as at a restart
  expect allows(entered, "ann", early, state => state.put_entry(key, other, arrival))
  expect not allows(entered, "ann", early, state => state.entries.put(key, other))
}

fn allows_guesses(target_id: Str, sizes: [Size]) -> Bool {
  entry = Entry {
    guesses: sizes.map(size => on_a_line(List.filled(size, 0.0))),
    submitted_at: early,
  }

  allows(open_round(), "ann", early, state => {
    state.put_entry(("r", target_id, "ann"), Private("ann", entry))
  })
}

test "each guess has one position for each of its target's atoms" {
  expect allows_guesses("t", [2, 2]) and not allows_guesses("unknown", [2])

  wrong = each(0, 1, 3)
  expect not allows_guesses("t", [wrong, 2]) and not allows_guesses("t", [2, wrong])
}

fn score_anns_entry(edit state: State, score: Score = 50, reader: Str = "ann") {
  state.scorecards.put(("r", "t", "ann"), Scorecard { score, reports: Private(reader, []) })
}

test "an entry is scored once, after its round has closed" {
  expect not allows(closed_round(), "", deadline, state => score_anns_entry(edit state))

  var entered = open_round()
  put_anns_entry(edit entered)
  expect not allows(entered, "", deadline, state => score_anns_entry(edit state))
  close(edit entered)
  expect allows(entered, "", deadline, state => score_anns_entry(edit state))
  score_anns_entry(edit entered)
  expect not allows(entered, "", deadline, state => score_anns_entry(edit state, 99))
}

test "the reports on an entry are sealed for its team" {
  var entered = closed_round()
  put_anns_entry(edit entered)
  reader = each("ann", "bo")
  expect allows(entered, "", deadline, state => score_anns_entry(edit state, 50, reader))
    == (reader == "ann")
}

fn mark_scored(edit state: State) {
  _ = state.targets.update(("r", "t"), it => it.is_scored = true)
}

test "a target isn't scored until all of its entries are" {
  var entered = closed_round()
  put_anns_entry(edit entered)
  expect not allows(entered, "", deadline, mark_scored)
  score_anns_entry(edit entered)
  expect allows(entered, "", deadline, mark_scored)
}

test "a target is never removed, and once scored stays so" {
  expect not allows(open_round(), "curator", early, state => state.targets.remove(("r", "t")))

  var scored = closed_round()
  mark_scored(edit scored)
  expect not allows(scored, "", deadline, state => state.targets.put(("r", "t"), Target {
    name: "T1",
  }))
}

fn set_dropped(edit state: State, public_at: Moment?) {
  dropped = public_at.map(at => Disclosure { public_at: at, source: "a preprint" })
  _ = state.targets.update(("r", "t"), it => it.dropped = dropped)
}

test "a curator drops a target that went public early, for good" {
  expect allows(closed_round(), "curator", deadline, state => set_dropped(edit state, early))
  expect not allows(closed_round(), "ann", deadline, state => set_dropped(edit state, early))
  expect not allows(closed_round(), "curator", deadline, state => set_dropped(edit state, deadline))

  var dropped = open_round()
  set_dropped(edit dropped, early)
  expect not allows(dropped, "curator", early, state => set_dropped(edit state, none))
}

test "a dropped target takes no entries" {
  var dropped = open_round()
  set_dropped(edit dropped, early)
  expect not allows(dropped, "ann", early, state => put_anns_entry(edit state))
}

test "curators can't enter" {
  entry = Entry { guesses: [on_a_line([0.0, 1.1])], submitted_at: early }
  member = each("ann", "curator")
  is_allowed = allows(open_round(), member, early, state => {
    state.put_entry(("r", "t", member), Private(member, entry))
  })

  expect is_allowed == (member == "ann")
}
