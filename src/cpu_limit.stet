// Runs work that can take exponential time, such as a search for symmetries.
import error { Sentence }
import tasks

// Fails with 422 `too_hard` and that sentence if the work takes over `cpu`. `activity` names the
// work in other failures.
pub fn run<R: Copy + Owned>(
  cpu: Duration,
  activity: Sentence,
  too_hard: Sentence,
  work: concurrent fn() -> R fails error.Error,
) -> R {
  tasks.isolated(tasks.Limits { cpu: :total(cpu) }, work) catch tasks.StopReport(stop) {
    fail match stop.reason {
      :cpu => error.new(422, too_hard, code: "too_hard")
      :memory | :canceled | :shutdown => error.unavailable("{activity} was interrupted")
      :panic => error.new(500, "{activity} panicked")
    }
  }
}
