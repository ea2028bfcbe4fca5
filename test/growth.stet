// The time to project should grow no faster than the square of a description's size, unless its
// machines do. This tries every mix of some ordinary parts, at a size where the square takes about
// a second and the cube takes far longer.
import conversation { Branch, Step }
import tasks

const jobs = 1_000
const time_limit = 10s

type Steps = List<Step<Text, Text>>

// How the boss gets through the jobs, in each round.
type Order =
  | any_one
  // Skipping a job takes more messages than doing it, or fewer.
  | each_or_long_skip
  | each_or_short_skip
  // After a job, it may go back any number of jobs.
  | back_and_forth

// What follows the jobs.
type Ending = nothing | broadcast

fn description(order: Order, ending: Ending) -> Steps {
  [:loop("round", work(order) + last_steps(ending) + [:repeat("round")])]
}

fn work(order: Order) -> Steps {
  match order {
    :any_one => [:choice("boss", List.filled_by(jobs, n => job(n)))]
    :each_or_long_skip => List.filled_by(jobs, n => :choice("boss", [job(n), skip(n, notes: 3)]))
    :each_or_short_skip => List.filled_by(jobs, n => :choice("boss", [job(n), skip(n, notes: 0)]))
    :back_and_forth => {
      var later: Steps = []
      for n in reverse 0..jobs {
        var forth = job(n)
        forth.steps.append(later)
        back = Branch<Text, Text> {
          to: "log",
          label: "back {n}",
          steps: [:repeat("job {max(n - 1, 0)}")],
        }

        later = [:loop("job {n}", [:choice("boss", [forth, back])])]
      }

      later
    }
  }
}

// The checker hears from whichever worker had a job.
fn job(n: Int) -> Branch<Text, Text> {
  Branch {
    to: "worker {n}",
    label: "work",
    steps: [:message("worker {n}", "checker", "done"), :message("checker", "boss", "good")],
  }
}

fn skip(n: Int, notes: Size) -> Branch<Text, Text> {
  Branch {
    to: "log",
    label: "skip {n}",
    steps: List.filled(notes, :message("boss", "log", "note")),
  }
}

fn last_steps(ending: Ending) -> Steps {
  match ending {
    :nothing => []
    :broadcast => List.filled_by(jobs, n => :message("boss", "worker {n}", "rest"))
  }
}

fn is_quick(name: Str, steps: Steps) -> Bool {
  began = Clock.monotonic()
  tasks.isolated(limits: tasks.Limits { cpu: :total(time_limit) }, () => {
    _ = conversation.project(steps)
  }) catch tasks.StopReport(report) {
    Console.print("{name}: {report}")
    return false
  }

  Console.print("{name}: {Clock.monotonic() - began}")
  true
}

fn main() {
  var slow = 0
  for order in Order.all {
    for ending in Ending.all {
      if not is_quick("{order}, {ending}", description(order, ending)) { slow += 1 }
    }
  }

  if slow > 0 { panic("{slow} descriptions took too long") }
}
