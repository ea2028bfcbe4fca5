// The time to find a race, or to rule out what only looks like one, should grow no faster than the
// square of a description's size. This draws descriptions in which a checker awaits each station's
// message in hundreds of states, beside different crews, whose later messages may overtake it.
import conversation { Branch, Step }
import random { Rng }
import ./common/timing { timed }
import ./common/workloads { Steps, names, work_or_skip }

const shapes = 24
const stations = 400

// About five times what the slowest shape needs.
const time_limit = 5s

// Whether a crew writes to the checker again at the end.
type Report =
  | silent
  // It waits for the checker, but not in the same way in every run.
  | prompted
  // Nothing makes it wait, so that's a race.
  | unprompted

// The checker comes to a crew's states after `delay` more messages, and so finds them later.
data Crew { name: Text, members: List<Text>, report: Report, delay: Size }

fn draw_crew(edit rng: Rng, name: Str) -> Crew {
  Crew {
    name,
    members: names(name, if rng.chance(0.3) { 1 } else { stations / 2 }),
    report: if rng.chance(0.5) { :prompted } else { Report.all[rng.below(3)] },
    delay: if rng.chance(0.5) { 0 } else { 5 },
  }
}

fn description(crews: [Crew]) -> Steps {
  line = names("station", stations)
  mornings = crews.map(crew => Branch<Text, Text> {
    to: "checker",
    label: crew.name,
    steps: List.filled(crew.delay, Step<Text, Text>.message("boss", "checker", "wait"))
      + work_or_skip(crew.members),
  })

  // The checker is mentioned first, so that no other role's doubt can cut the work short.
  var steps: Steps = [:message("checker", "boss", "ready"), :choice("boss", mornings)]
  steps.append(work_or_skip(line))
  steps.push(:message("boss", "checker", "end"))
  for crew in crews { steps.append(evening(crew, line)) }
  steps
}

fn evening(crew: Crew, line: [Text]) -> Steps {
  reports: Steps = crew.members.map(member => :message(member, "checker", "report"))
  match crew.report {
    :silent => []
    :unprompted => reports
    :prompted => {
      foreman: Text = "foreman of {crew.name}"
      prompt: Steps = [
        :message("checker", "boss", "closing"),
        :choice("boss", [
          Branch { to: "log", label: "everyone", steps: to_each("boss", crew.members + line) },
          Branch { to: foreman, label: "go" },
        ]),
      ]

      prompt + to_each(foreman, crew.members) + reports
    }
  }
}

fn to_each(from: Text, roles: [Text]) -> Steps { roles.map(role => :message(from, role, "go")) }

fn is_checker_in_doubt(steps: Steps) -> Bool {
  _ = conversation.project(steps) catch e {
    :unseen_choice(unseen) = e else panic("{e}")
    return unseen.role == "checker"
  }

  false
}

fn main() {
  for seed in 0..shapes {
    var rng = random.new(u64(seed))
    crews = names("crew", rng.between(2, 3)).map(name => draw_crew(edit rng, name))
    steps = description(crews)
    has_race = crews.any(crew => crew.report == :unprompted)
    timed("shape {seed}, {crews.map(crew => crew.report)}", time_limit, () => {
      if is_checker_in_doubt(steps) != has_race { panic("the verdict is wrong") }
    })
  }
}
