// How every script in test/ times a run.
import tasks

// Does the work and prints how long it took. If it fails, panics or passes the limit, the script
// ends. The limit is on processor time, so a busy machine doesn't count against it.
pub fn timed<E: Shown + Copy>(name: Str, limit: Duration, work: fn() fails E) {
  began = Clock.monotonic()
  tasks.isolated(limits: tasks.Limits { cpu: :total(limit) }, () => work()) catch e {
    Console.print("{name}: {e}")
    panic("the run failed")
  }

  Console.print("{name}: {Clock.monotonic() - began} of {limit}")
}
