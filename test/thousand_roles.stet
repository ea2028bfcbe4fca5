// Projects production lines with about 1,000 roles, each of which should take a few seconds.
import conversation { Branch, Protocol, Step }
import ./common/timing { timed }
import ./common/workloads { Steps, pick_a_worker, work_or_skip }

const time_limit = 10s

// One of the workers makes a part, and each inspector in turn passes it on or scraps it.
fn inspection(workers: Size, details: Size, is_bad_first: Bool) -> Steps {
  job = pick_a_worker(List.filled_by(workers, n => "w{n + 1}"), worker => {
    briefing: Steps = List.filled(details, :message("boss", worker, "detail"))
    briefing + [:message(worker, "s1", "part")]
  })

  var line: Steps = [
    :message("s{workers + 1}", "boss", "good"),
    :message("boss", "log", "shipped"),
    :repeat("job"),
  ]

  for n in reverse 1..=workers {
    var verdicts: List<Branch<Text, Text>> = [
      Branch { to: "s{n + 1}", label: "part", steps: line },
      Branch {
        to: "boss",
        label: "bad",
        steps: [:message("boss", "log", "scrapped"), :repeat("job")],
      },
    ]

    if is_bad_first { verdicts.reverse() }
    line = [:choice("s{n}", verdicts)]
  }

  [:loop("job", [job] + line)]
}

// Each station in turn works or is skipped. When the line closes, an auditor writes to the checker.
fn shift(stations: Size, is_auditor_told: Bool) -> Steps {
  names: List<Text> = List.filled_by(stations, n => "s{n + 1}")
  var steps = work_or_skip(names)
  var closing: Steps = names.map(station => :message("boss", station, "close"))
  if is_auditor_told { closing.push(:message("boss", "auditor", "close")) }
  closing.push(:message("auditor", "checker", "audit"))

  steps.append([
    :message("boss", "checker", "end"),
    :message("checker", "boss", "ok"),
    :choice("boss", [
      Branch { to: "log", label: "again", steps: [:repeat("shift")] },
      Branch { to: "log", label: "close", steps: closing },
    ]),
  ])

  [:loop("shift", steps)]
}

fn expect_accepted(steps: Steps, roles: Size, states: Size) {
  protocol = conversation.project(steps)
  found = (protocol.roles().size, state_count(protocol))
  if found != (roles, states) {
    panic("it has {found} roles and states, not {(roles, states)}")
  }
}

fn state_count(protocol: Protocol<Text, Text>) -> Int {
  protocol.roles().sum(role => protocol.machine(role).states.size)
}

fn main() {
  for is_bad_first in [true, false] {
    order = if is_bad_first { "bad first" } else { "part first" }
    timed("500 inspectors, {order}", time_limit, () => {
      expect_accepted(inspection(500, details: 9, is_bad_first), roles: 1_003, states: 11_506)
    })

    timed("1,000 inspectors, {order}", time_limit, () => {
      expect_accepted(inspection(1_000, details: 0, is_bad_first), roles: 2_003, states: 5_006)
    })
  }

  timed("1,000 stations and an auditor", time_limit, () => {
    expect_accepted(shift(1_000, is_auditor_told: true), roles: 1_004, states: 9_014)
  })

  timed("1,000 stations and an auditor who isn't told", time_limit, () => {
    _ = conversation.project(shift(1_000, is_auditor_told: false)) catch e {
      :unseen_choice(unseen) = e else panic("{e}")
      if unseen.role != "checker" or unseen.chooser != "boss" { panic("{e}") }
      if unseen.place != [0, 1_002] { panic("{e}") }
      if (unseen.first.branch, unseen.second.branch) != (0, 1) { panic("{e}") }
      return
    }

    panic("the race was missed")
  })
}
