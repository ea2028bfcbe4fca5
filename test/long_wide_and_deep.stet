// Descriptions that are far longer, wider or deeper than anyone would write by hand should each
// take a few seconds at most, and give a machine of the right size.
import conversation { Branch, Name, Step }
import ./common/timing { timed }
import ./common/workloads { names, pick_a_worker, work_or_skip }

type Steps = List<Step<Int, Int>>

// Messages that go back and forth between two roles.
fn long(count: Size) -> Steps { List.filled_by(count, n => :message(n % 2, 1 - n % 2, n)) }

// A part that's handed around a ring of robots, forever.
fn ring(roles: Size) -> Steps {
  handovers: Steps = List.filled_by(roles, role => :message(role, (role + 1) % roles, 0))
  [:loop("ring", handovers + [:repeat("ring")])]
}

// A menu of requests, each of which is passed on to a third role.
fn wide(count: Size) -> Steps {
  requests = List.filled_by(count, label => Branch<Int, Int> {
    to: 1,
    label,
    steps: [:message(1, 2, label), :repeat("menu")],
  })

  [:loop("menu", [:choice(0, requests)])]
}

// A menu of requests that get no reply, and then a long job that the client doesn't see.
fn fire_and_forget(count: Size) -> Steps {
  requests = List.filled_by(count, label => Branch<Int, Int> {
    to: 1,
    label,
    steps: [:message(1, 2, label)],
  })

  job: Steps = List.filled_by(count, label => :message(2, 1, label))
  [:loop("menu", [Step.choice(0, requests)] + job + [:repeat("menu")])]
}

// Choices in a row, which allow 2^count runs. A third role only hears that they're over.
fn choices_in_a_row(count: Size) -> Steps {
  choice: Step<Int, Int> = :choice(0, [Branch { to: 1, label: 0 }, Branch { to: 1, label: 1 }])
  List.filled(count, choice) + [:message(1, 2, 0)]
}

// Each choice is inside a branch of the one before.
fn deep(levels: Size) -> Steps {
  var steps: Steps = []
  for _ in 0..levels {
    steps = [:choice(0, [Branch { to: 1, label: 0, steps }, Branch { to: 1, label: 1 }])]
  }

  steps
}

// The checker takes each job's result from whichever worker the boss gave it to.
fn farm(workers: Size) -> workloads.Steps {
  job = pick_a_worker(names("worker", workers), worker => [:message(worker, "checker", "done")])
  [:loop("job", [job, :message("checker", "boss", "ok"), :repeat("job")])]
}

fn assembly_line(stations: Size) -> workloads.Steps {
  work_or_skip(names("station", stations)) + [:message("boss", "checker", "end")]
}

// Role 2 can't tell which 0 began the last stretch, so it has to remember that many labels.
fn guessing(stretch: Size) -> Steps {
  relays = [0, 1].map(label => Branch<Int, Int> { to: 1, label, steps: [:message(1, 2, label)] })
  last: Steps =
    [:message(1, 2, 0)] + List.filled(stretch, Step.choice(0, relays)) + [:message(1, 2, 2)]
  again = relays.map(relay => Branch { ..relay, steps: relay.steps + [:repeat("guess")] })
  [:loop("guess", [:choice(0, again + [Branch { to: 1, label: 2, steps: last }])])]
}

fn expect_states<Role: Name + Shown>(
  name: Str,
  steps: [Step<Role, Role>],
  role: Role,
  states: Size,
) {
  timed(name, 10s, () => {
    found = conversation.project(steps).machine(role).states.size
    if found != states { panic("{role} has {found} states, not {states}") }
  })
}

fn main() {
  expect_states("100,000 messages", long(100_000), role: 0, states: 100_001)
  expect_states("1,000 roles", ring(1_000), role: 0, states: 2)
  expect_states("1,000 branches", wide(1_000), role: 2, states: 1)
  expect_states("1,500 requests with no reply", fire_and_forget(1_500), role: 0, states: 1)
  expect_states("10,000 choices in a row", choices_in_a_row(10_000), role: 2, states: 2)
  expect_states("10,000 nested choices", deep(10_000), role: 1, states: 10_001)
  expect_states("300 workers", farm(300), role: "checker", states: 2)
  expect_states("600 stations", assembly_line(600), role: "checker", states: 1_202)
  expect_states("a machine that has to be huge", guessing(14), role: 2, states: (1 << 15) + 1)
}
