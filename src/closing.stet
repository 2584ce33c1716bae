// Closes each round at its deadline, and then scores its entries.
import cores
import error
import json { Json }
import tasks
import server/http
import server/jobs
import server/private_rows { Private }
import server/saved_state { Tx }
import ./access
import ./cpu_limit
import ./feedback
import ./geometry { Shape }
import ./molecule { Label, Molecule }
import ./scoring { Answer }
import ./state { database, Entry, Scorecard, State, TargetKey }
import ./symmetry

// This bounds a job's time and the size of its change, however many teams have entered.
const entries_per_batch = 25

// A batch gets far more CPU time than its target's trial did, since it has entries to score too,
// and may run on a slower machine.
const trial_cpu = 3s
const batch_cpu = 60s

// A target's next entries, in the order of their teams' ids.
data Batch { target: TargetKey, after_team: Text = "" }
Batch is Json { is_saved = true }

data Batches {}

Batches is jobs.Queue {
  name = "scoring"
  Value = Batch
}

pub fn add_jobs(edit router: http.Router<Text>) {
  router.background(() => {
    jobs.when_due(database, state => state.rounds.times(it => it.closes), close)
  })

  router.background(() => {
    options = jobs.Options {
      give_up: :not_ever,
      max_concurrent: 4,
      limits: tasks.Limits { cpu: :total(batch_cpu) },
      try_timeout: 10m,
    }

    Batches {}.run(database, :exact, score_batch, save, options)
  })
}

fn close(edit state: State, edit tx: Tx, round_id: Str) {
  if tx.now < state.round(round_id).deadline { fail error.unavailable("the clock was set back") }

  _ = state.rounds.update(round_id, round => { round.is_closed = true })
  for target in state.targets.all().under(round_id).keys() {
    if state.target(target).dropped is none { Batches {}.add(edit tx, round_id, Batch { target }) }
  }
}

// Each scorecard is for the team that owns its reports.
data Scored { interchangeable: List<List<Label>>, scorecards: List<Scorecard> }

fn score_batch(job: jobs.Job<Batch>) -> Scored {
  score_on_helper(read_work(database.state(), job.value))
}

// Scores a new target with no entries, and fails if that takes too long. The search for symmetries
// can take exponential time, and one target that's never scored would block its round's ranking.
pub fn check_can_be_scored(molecule: Molecule, measurement: Shape) {
  work = Work { molecule, measurement, entries: [] }
  _ = cpu_limit.run(
    trial_cpu,
    activity: "scoring",
    too_hard: "this molecule takes too long to score",
    () => score_on_helper(work),
  )
}

fn score_on_helper(work: Work) -> Scored {
  cores.compute(() => score(work)) else fail error.unavailable("scoring was interrupted")
}

// The entries go with their teams' ids.
data Work { molecule: Molecule, measurement: Shape, entries: List<(Text, Entry)> }

fn read_work(state: State, batch: Batch) -> Work {
  // The molecule and the measurement are this target's own, and so is each team's entry.
  claim if succeeds {
    state.structures.row(batch.target) is some(structure)
      and identical(result.molecule, structure.molecule)
      and access.holds(structure.measurement, result.measurement)
      and every (team, entry) in result.entries {
        access.holds(state.entries.row((batch.target.0, batch.target.1, team)), entry)
      }
  }

  molecule = state.structure(batch.target).molecule
  measurement = access.revealed_measurement(state, batch.target) else panic("the round has closed")
  entries = access.entries_to_score(state, batch.target, batch.after_team, entries_per_batch)
    else panic("the round has closed")

  Work { molecule, measurement, entries }
}

fn score(work: Work) -> Scored {
  // Each entry gets a scorecard for its team, from its own guesses and this measurement.
  claim result.scorecards.size == work.entries.size
  claim if Answer(
    work.molecule,
    symmetry.classes_of(work.molecule).pairs,
    work.measurement,
  ) returns answer {
    every at, (team, entry) in work.entries {
      identical(result.scorecards[at], scorecard(work.molecule, answer, team, entry))
    }
  }

  Work { molecule, measurement, entries } = work
  classes = symmetry.classes_of(molecule)
  answer = Answer(molecule, classes.pairs, measurement)
  scorecards = entries.map(((team, entry)) => scorecard(molecule, answer, team, entry))
  interchangeable = classes.atoms
    .filter(class => class.size > 1)
    .map(class => class.map(atom => molecule.atoms[atom].label))

  Scored { interchangeable, scorecards }
}

fn scorecard(molecule: Molecule, answer: Answer, team: Str, entry: Entry) -> Scorecard {
  claim result.reports.owner == team
  claim result.score == scoring.entry_score(entry.guesses.map(guess => answer.marks(guess).score))

  reports = entry.guesses.map(guess => feedback.report(molecule, answer, guess))
  best = scoring.entry_score(reports.map(report => report.marks.score))
  prove reports.map(report => report.marks.score)
    == entry.guesses.map(guess => answer.marks(guess).score)
  Scorecard { score: best, reports: Private(team, reports) }
}

fn save(edit state: State, edit tx: Tx, batch: Batch, scored: Scored) {
  // Each scorecard is stored under this target and its own team.
  claim if succeeds {
    every card in scored.scorecards {
      state.scorecards.row((batch.target.0, batch.target.1, card.reports.owner)) is some(stored)
        and identical(stored, card)
    }
  }

  (round_id, target_id) = batch.target
  for card in scored.scorecards {
    state.scorecards.insert((round_id, target_id, card.reports.owner), card)
  }

  if scored.scorecards.get(entries_per_batch - 1) is some(last) {
    Batches {}.add(edit tx, round_id, Batch {
      target: batch.target,
      after_team: last.reports.owner,
    })
  } else {
    _ = state.targets.update(batch.target, target => {
      target.is_scored = true
      target.interchangeable = scored.interchangeable
    })
  }
}
