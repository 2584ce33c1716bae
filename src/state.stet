// The stored data, and the rules that every change to it follows.
import server/saved_state { Tx }
import server/store

// Curators work for the archive. Every other member is a team.
pub const curator_role = 1

pub type Name = Text where 1 <= it.char_count() <= 200

// A set of targets that share a deadline and a ranking.
pub data Round { name: Name, deadline: Moment }

pub type State { pub rounds: store.Table<Text, Round> = store.Table() }
pub State is store.Tables

pub const database = saved_state.Database<State>.new()

pub State is saved_state.Stored {
  keeps_members = true

  fn rules(before: State, after: State, edit tx: Tx) {
    // A new table won't compile until it's listed here.
    State { rounds } = after

    deadline_is_fixed = rounds.all_changes(before.rounds, (_, old_round, new_round) => {
      if old_round is none {
        tx.role >= curator_role
      } else {
        new_round?.deadline == old_round?.deadline
      }
    })

    kept_deadline_is_fixed =
      tx.keeps_rule("a curator sets a round's deadline, once", deadline_is_fixed)
    proved require kept_deadline_is_fixed
  }
}
