// Projects production lines with about 1,000 roles, each of which should take a few seconds.
import conversation { Branch, Protocol, Step }
import tasks

type Steps = List<Step<Text, Text>>

// One of the workers makes a part, and each inspector in turn passes it on or scraps it.
fn inspection(workers: Size, details: Size, is_bad_first: Bool) -> Steps {
  jobs = List.filled_by(workers, n => {
    worker: Text = "w{n + 1}"
    briefing: Steps = List.filled(details, :message("boss", worker, "detail"))
    Branch<Text, Text> {
      to: worker,
      label: "work",
      steps: briefing + [:message(worker, "s1", "part")],
    }
  })

  var line: Steps = [
    :message("s{workers + 1}", "boss", "good"),
    :message("boss", "log", "shipped"),
    :repeat("job"),
  ]

  for n in reverse 1..=workers {
    var verdicts: List<Branch<Text, Text>> = [
      Branch { to: "s{n + 1}", label: "part", steps: line },
      Branch {
        to: "boss",
        label: "bad",
        steps: [:message("boss", "log", "scrapped"), :repeat("job")],
      },
    ]

    if is_bad_first { verdicts.reverse() }
    line = [:choice("s{n}", verdicts)]
  }

  [:loop("job", [Step.choice("boss", jobs)] + line)]
}

fn timed(name: Str, work: fn()) {
  began = Clock.monotonic()
  tasks.isolated(
    limits: tasks.Limits { cpu: :total(10s) },
    () => work(),
  ) catch tasks.StopReport(report) {
    panic("{name} was stopped: {report}")
  }

  Console.print("{name}: {Clock.monotonic() - began}")
}

fn expect_accepted(steps: Steps, roles: Size, states: Size) {
  protocol = conversation.project(steps) catch e { panic("{e}") }
  found = (protocol.roles().size, state_count(protocol) catch e { panic("{e}") })
  if found != (roles, states) {
    panic("it has {found} roles and states, not {(roles, states)}")
  }
}

fn state_count(protocol: Protocol<Text, Text>) -> Int {
  protocol.roles().sum(role => protocol.machine(role).states.size)
}

fn main() {
  for is_bad_first in [true, false] {
    order = if is_bad_first { "bad first" } else { "part first" }
    timed("500 inspectors, {order}", () => {
      expect_accepted(inspection(500, details: 9, is_bad_first), roles: 1_003, states: 11_506)
    })

    timed("1,000 inspectors, {order}", () => {
      expect_accepted(inspection(1_000, details: 0, is_bad_first), roles: 2_003, states: 5_006)
    })
  }
}
