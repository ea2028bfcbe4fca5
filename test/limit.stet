// Projects descriptions whose machines are at or far beyond the default limit on states.
import conversation { Branch, Step }
import tasks

type Steps = List<Step<Text, Text>>

// The logger hears of every reading, but not that a recheck has begun, so it has 2^readings states.
fn recheck(readings: Size) -> Steps {
  relays = ["ok", "bad"].map(label => Branch<Text, Text> {
    to: "hub",
    label,
    steps: [:message("hub", "logger", label)],
  })

  var again: Steps = [:message("hub", "logger", "bad")]
  again.grow_by(readings, :choice("sensor", relays))
  branches = relays + [Branch { to: "hub", label: "recheck", steps: again }]
  [:loop("read", [:choice("sensor", branches), :repeat("read")])]
}

fn timed(name: Str, time_limit: Duration, work: fn()) {
  began = Clock.monotonic()
  tasks.isolated(
    limits: tasks.Limits { cpu: :total(time_limit) },
    () => work(),
  ) catch tasks.StopReport(report) {
    panic("{name} was stopped: {report}")
  }

  Console.print("{name}: {Clock.monotonic() - began}")
}

fn expect_rejected(steps: Steps) {
  _ = conversation.project(steps) catch _ { return }
  panic("it was accepted")
}

fn main() {
  timed("a recheck of 40 readings", 20s, () => expect_rejected(recheck(40)))
}
