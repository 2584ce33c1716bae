// The stored data, and the rules that every change to it follows.
import error
import json { Json }
import server/private_rows { Private }
import server/saved_state { Tx }
import server/store
import ./arrivals { Arrival }
import ./feedback { GuessReport }
import ./geometry { Shape }
import ./molecule { Label, Molecule }
import ./scoring { max_guesses, Score }

// Curators work for the archive. Every other member is a team.
pub const curator_role = 1

pub type Name = Text where 1 <= it.char_count() <= 200

// A set of targets that share a deadline and a ranking. Closing reveals the measurements, so it's
// saved, and setting the clock back doesn't undo it.
pub data Round { name: Name, deadline: Moment, is_closed: Bool = false }

pub data RoundIndexes { closes: store.Due }

pub RoundIndexes is store.Indexes<Text, Round> {
  fn add_keys(edit self, _id: Text, round: Round) {
    if not round.is_closed { @closes.add(round.deadline) }
  }
}

pub fn Round.is_open(self, now: Moment) -> Bool { not @is_closed and now < @deadline }

pub fn Round.check_open(self, now: Moment) {
  if not @is_open(now) {
    fail error.conflict("the round's deadline has passed", code: "closed")
  }
}

// The ids of a round and of a target.
pub type TargetKey = (Text, Text)

// When and where a target's shape became public.
pub data Disclosure is Json { public_at: Moment, source: Source }
pub type Source = Text where 1 <= it.char_count() <= 2_000

// `interchangeable` has the groups of equivalent atoms, once the target is scored.
pub data Target {
  name: Name,
  dropped: Disclosure? = none,
  is_scored: Bool = false,
  interchangeable: List<List<Label>> = [],
}

pub fn Target.check_not_dropped(self) {
  if @dropped is not none {
    fail error.conflict("the target's shape became public before the deadline", code: "dropped")
  }
}

// The large part of a target. Its measurement belongs to its round.
pub data Structure { molecule: Molecule, measurement: Private<Shape> }

// The ids of a round, a target and a team.
pub type EntryKey = (Text, Text, Text)

// The team's first choice comes first.
pub data Entry { guesses: List<Shape>, submitted_at: Moment } where 1 <= guesses.size <= max_guesses

// An entry's score is public, and the report on each of its guesses is for its team.
pub data Scorecard { score: Score, reports: Private<List<GuessReport>> }

pub type State {
  pub rounds: store.Table<Text, Round, store.InMemory, RoundIndexes> = store.Table(),
  pub targets: store.Table<TargetKey, Target> = store.Table(),
  pub structures: store.Table<TargetKey, Structure> = store.Table(),
  pub entries: store.Table<EntryKey, Private<Entry>> = store.Table(),
  pub scorecards: store.Table<EntryKey, Scorecard> = store.Table(),

  // When each entry that was sealed since the start was received. No request outlives a restart, so
  // any other entry is older than all that are still to come.
  pub arrivals: store.Table<EntryKey, Arrival, store.Unsaved> = store.Table(),
}

pub State is store.Tables

pub const database = saved_state.Database<State>.new()

// These lookups fail with 404.
pub fn State.round(self, id: Str) -> Round { error.found(@rounds.get(id)) }
pub fn State.target(self, key: TargetKey) -> Target { error.found(@targets.get(key)) }
pub fn State.structure(self, key: TargetKey) -> Structure { error.found(@structures.get(key)) }

pub State is saved_state.Stored {
  keeps_members = true
  keeps_jobs = true

  fn rules(before: State, after: State, edit tx: Tx) {
    // A new table won't compile until it's listed here.
    State { rounds, targets, structures, entries, scorecards, arrivals } = after

    deadline_is_fixed = rounds.all_changes(before.rounds, (_, old_round, new_round) => {
      if old_round is none {
        tx.role >= curator_role
      } else {
        new_round?.deadline == old_round?.deadline
      }
    })

    kept_deadline_is_fixed =
      tx.keeps_rule("a curator sets a round's deadline, once", deadline_is_fixed)
    proved require kept_deadline_is_fixed

    closes_once = rounds.all_changes(before.rounds, (_, old_round, new_round) => {
      new_round is some(round)
        and if old_round?.is_closed == true {
          round.is_closed
        } else {
          not round.is_closed or round.deadline <= tx.now
        }
    })

    kept_closes_once = tx.keeps_rule("a round doesn't close early, and never reopens", closes_once)
    proved require kept_closes_once

    added_in_time = targets.all_changes(before.targets, ((round_id, _), old_target, _) => {
      old_target is not none
        or (tx.role >= curator_role
          and rounds.get(round_id) is some(round)
          and round.is_open(tx.now))
    })

    kept_added_in_time =
      tx.keeps_rule("only a curator adds a target, and only to an open round", added_in_time)
    proved require kept_added_in_time

    target_stays = targets.all_changes(before.targets, (_, old_target, new_target) => {
      new_target is some(target) and (target.is_scored or old_target?.is_scored != true)
    })

    kept_target_stays =
      tx.keeps_rule("a target is never removed, and once scored stays so", target_stays)
    proved require kept_target_stays

    drop_is_final = targets.all_changes(before.targets, ((round_id, _), old_target, target) => {
      match (old_target?.dropped, target?.dropped) {
        (none, some(disclosure)) => tx.role >= curator_role
          and rounds.get(round_id) is some(round)
          and disclosure.public_at < round.deadline
        (earlier, later) => earlier == later
      }
    })

    kept_drop_is_final =
      tx.keeps_rule("a curator drops a target that went public early, for good", drop_is_final)
    proved require kept_drop_is_final

    structure_is_fixed = structures.all_old_rows(before.structures, _ => false)
    kept_structure_is_fixed =
      tx.keeps_rule("a target's atoms and measurement never change", structure_is_fixed)
    proved require kept_structure_is_fixed

    // Routes read shapes before their change begins, where a rule's proof can't see. So the rules
    // about shapes are guards.
    is_measured = structures.all_changes(before.structures, ((round_id, _), _, row) => {
      row is some(structure)
        and structure.measurement.read(private_rows.read_as(round_id)) is some(shape)
        and shape.size == structure.molecule.atoms.size
    })

    tx.guard_rule("a measurement has one position for each of its target's atoms", is_measured)

    own_entry = entries.all_changes(before.entries, ((_, _, team), _, entry) => {
      team == tx.user_id and entry is some(sealed) and sealed.owner == team
    })

    kept_own_entry =
      tx.keeps_rule("only its team can change an entry, and none is removed", own_entry)
    proved require kept_own_entry

    entered_in_time = entries.all_changes(before.entries, ((round_id, _, _), _, _) => {
      before.rounds.get(round_id) is some(round) and tx.now < round.deadline and not round.is_closed
    })

    kept_entered_in_time =
      tx.keeps_rule("no entry changes once the deadline has come", entered_in_time)
    proved require kept_entered_in_time

    has_new_arrival = entries.all_changes(before.entries, (key, _, _) => {
      arrivals.has(key) and arrivals.get(key) != before.arrivals.get(key)
    })

    in_order = has_new_arrival and arrivals.all_changes(before.arrivals, (_, replaced, arrival) => {
      arrival is some(later) and if replaced is some(earlier) { earlier < later } else { true }
    })

    kept_in_order =
      tx.keeps_rule("an entry is replaced only by one that was received later", in_order)
    proved require kept_in_order

    not_dropped = entries.all_changes(before.entries, ((round_id, target_id, _), _, _) => {
      targets.get((round_id, target_id)) is some(target) and target.dropped is none
    })

    kept_not_dropped = tx.keeps_rule("a dropped target takes no entries", not_dropped)
    proved require kept_not_dropped

    by_a_team = entries.all_changes(before.entries, (_, _, _) => tx.role < curator_role)
    tx.guard_rule("curators can't enter", by_a_team)

    has_all_atoms = entries.all_changes(before.entries, ((round_id, target_id, _), _, entry) => {
      structures.get((round_id, target_id)) is some(structure)
        and entry is some(sealed)
        and sealed.read(private_rows.read_as(sealed.owner)) is some(opened)
        and opened.guesses.all(guess => guess.size == structure.molecule.atoms.size)
    })

    tx.guard_rule("each guess has one position for each of its target's atoms", has_all_atoms)

    scored_once = scorecards.all_changes(before.scorecards, (key, old_card, _) => {
      old_card is none and entries.has(key) and rounds.get(key.0)?.is_closed == true
    })

    tx.guard_rule("an entry is scored once, after its round has closed", scored_once)

    own_reports = scorecards.all_changes(before.scorecards, ((_, _, team), _, card) => {
      card is some(scored) and scored.reports.owner == team
    })

    kept_own_reports = tx.keeps_rule("the reports on an entry are sealed for its team", own_reports)
    proved require kept_own_reports

    none_missed = targets.all_changes(before.targets, (key, _, target) => {
      target?.is_scored != true or scorecards.count_under(key) == entries.count_under(key)
    })

    tx.guard_rule("a target isn't scored until all of its entries are", none_missed)
  }
}
