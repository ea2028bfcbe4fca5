// The limit on states should stop a huge machine in seconds. This projects descriptions whose
// machines are at or far beyond the default limit.
import conversation { Branch, Protocol, Rejection, Step, TooManyStates }
import ./common/timing { timed }
import ./common/workloads { Steps, recheck }

fn expect_logger_over(
  limit: Size,
  project: fn() -> Protocol<Text, Text> fails Rejection<Text, Text>,
) {
  _ = project() catch e {
    if e == :too_many_states(TooManyStates { role: "logger", limit }) { return }
    panic("{e}")
  }

  panic("it was accepted")
}

fn logger_states(steps: Steps, max_states: Size) -> Size {
  conversation.project(steps, max_states).machine("logger").states.size
}

fn main() {
  for readings in [20, 40] {
    timed("a recheck of {readings} readings", 20s, () => {
      expect_logger_over(1_000_000, () => conversation.project(recheck(readings)))
    })
  }

  timed("a higher limit", 30s, () => {
    states = logger_states(recheck(20), max_states: 2_000_000)
    if states != 1_048_576 { panic("the logger has {states} states") }
  })

  timed("a recheck beside another part", 1s, () => {
    steps: Steps = [:side_by_side([recheck(40), [:message("x", "logger", "hello")]])]
    expect_logger_over(10_000, () => conversation.project(steps, max_states: 10_000))
  })
}
