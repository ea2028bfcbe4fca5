// The time to project should grow no faster than the square of a description's size, unless its
// machines do. This tries every mix of some ordinary parts, at a size where the square takes about
// a second and the cube takes far longer.
import conversation { Branch, Step }
import ./common/timing { timed }
import ./common/workloads { Steps, checked }

// About five times what the slowest mix needs.
const time_per_pair_of_messages = 1us

// How a job is done.
type Style =
  // It has its own worker, and a checker hears from whichever worker that was.
  | checked
  // It's passed to a queue, and the boss hears no more of it.
  | queued

// How the boss gets through the jobs, in each round.
type Order =
  | any_one
  // Skipping a job takes more messages than doing it, or fewer.
  | each_or_long_skip
  | each_or_short_skip
  // After a job, it may go back any number of jobs.
  | back_and_forth

// What follows the jobs.
type Ending = nothing | broadcast | bookkeeping

fn description(style: Style, order: Order, ending: Ending, jobs: Size) -> Steps {
  [:loop("round", work(style, order, jobs) + last_steps(ending, jobs) + [:repeat("round")])]
}

fn work(style: Style, order: Order, jobs: Size) -> Steps {
  match order {
    :any_one => [:choice("boss", List.filled_by(jobs, n => job(style, n)))]
    :each_or_long_skip =>
      List.filled_by(jobs, n => :choice("boss", [job(style, n), skip(n, notes: 3)]))
    :each_or_short_skip =>
      List.filled_by(jobs, n => :choice("boss", [job(style, n), skip(n, notes: 0)]))
    :back_and_forth => {
      var later: Steps = []
      for n in reverse 0..jobs {
        var forth = job(style, n)
        forth.steps.append(later)
        back = Branch<Text, Text> {
          to: "log",
          label: "back {n}",
          steps: [:repeat("job {max(n - 1, 0)}")],
        }

        later = [:loop("job {n}", [:choice("boss", [forth, back])])]
      }

      later
    }
  }
}

fn job(style: Style, n: Int) -> Branch<Text, Text> {
  match style {
    :checked => workloads.job("worker {n}", checked("worker {n}"))
    :queued => Branch {
      to: "queue",
      label: "job {n}",
      steps: [:message("queue", "store", "job {n}")],
    }
  }
}

fn skip(n: Int, notes: Size) -> Branch<Text, Text> {
  Branch {
    to: "log",
    label: "skip {n}",
    steps: List.filled(notes, :message("boss", "log", "note")),
  }
}

fn last_steps(ending: Ending, jobs: Size) -> Steps {
  match ending {
    :nothing => []
    :broadcast => List.filled_by(jobs, n => :message("boss", "worker {n}", "rest"))
    :bookkeeping => List.filled_by(jobs, n => :message("clerk", "archive", "entry {n}"))
  }
}

fn message_count(steps: Steps) -> Int {
  steps.sum(step => match step {
    :message(_, _, _) => 1
    :choice(_, branches) => branches.sum(branch => 1 + message_count(branch.steps))
    :loop(_, body) => message_count(body)
    :repeat(_) => 0
    :side_by_side(parts) => parts.sum(each => message_count(each))
  })
}

fn main() {
  for style in Style.all {
    for order in Order.all {
      for ending in Ending.all {
        steps = description(style, order, ending, jobs: 600)
        time_limit = time_per_pair_of_messages * message_count(steps).pow(2)
        timed("{style}, {order}, {ending}", time_limit, () => { _ = conversation.project(steps) })
      }
    }
  }

  // Copying a set of roles is quick enough that its cost only stands out with more of them.
  crowd = description(:checked, :any_one, :broadcast, jobs: 1_000)
  timed("a broadcast to 1,000 workers", 10s, () => { _ = conversation.project(crowd) })
}
