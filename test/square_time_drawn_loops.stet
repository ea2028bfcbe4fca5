// The time to project should grow no faster than the square of a description's size, however its
// branches and loops are arranged. This draws one stage at random, and makes a long line of them.
// Somewhere in the line a checker waits for any of many workers, so the search for a race has to go
// through all of it for each of them.
import conversation { Branch, Step }
import random { Rng }
import ./common/timing { timed }
import ./common/workloads { Steps, checked, names, pick_a_worker }

const shapes = 60
const stages = 400
const workers = 300

// About five times what the slowest shape needs.
const time_limit = 5s

fn description(seed: u64) -> Steps {
  var rng = random.new(seed), line: Steps = []
  farm_at = rng.below(3) * stages / 2
  stage_seed = rng.next()
  for n in reverse 0..=stages {
    if n == farm_at {
      line.insert(0, pick_a_worker(names("worker", workers), checked))
    }

    var author = Author { rng: random.new(stage_seed), n }
    if n > 0 { line = author.stage(line) }
  }

  // The checker is mentioned first, so that no other role's doubt can cut the work short.
  [:message("checker", "boss", "ready"), :loop("stage 0", line + [:repeat("stage 0")])]
}

// Every stage gets the same random numbers, so only its roles and loops are its own.
type Author { rng: Rng, n: Int }

// A choice between going on and some other ways out. The later stages are in a branch, or follow.
fn Author.stage(edit self, take later: Steps) -> Steps {
  chooser = @sender()
  var branches = List.filled_by(@rng.between(2, 3), index => Branch<Text, Text> {
    to: @receiver(chooser),
    label: "way {index} at {@n}",
    steps: @messages(),
  })

  for edit branch in branches[1..] {
    if @rng.chance(0.8) { branch.steps.push(:repeat("stage {@earlier_stage()}")) }
  }

  var after = @messages()
  if @rng.chance(0.7) { branches[0].steps.append(later) } else { after.append(later) }
  @rng.shuffle(edit branches)

  var steps = @messages()
  steps.push(:choice(chooser, branches))
  steps.append(after)
  [:loop("stage {@n}", steps)]
}

fn Author.earlier_stage(edit self) -> Int {
  match @rng.below(7) {
    0 | 1 => 0
    2 => @n
    3 => @n - 1
    4 => @n / 2
    5 => min(@n, stages - @n)
    else => if @n % 2 == 0 { @n } else { max(@n - 3, 0) }
  }
}

fn Author.messages(edit self) -> Steps {
  List.filled_by(@rng.below(3), _ => {
    from = @sender()
    :message(from, @receiver(from), "note {@n}")
  })
}

// The boss waits for the checker, so whoever it writes to is held up too.
fn Author.sender(edit self) -> Text {
  if @rng.chance(0.7) { "boss" } else { "operator {@n}" }
}

fn Author.receiver(edit self, sender: Text) -> Text {
  roles: List<Text> = ["boss", "operator {@n}", "operator {@n + 1}", "helper {@n}", "log"]
  @rng.choice(roles.filter(role => role != sender)) else panic("there are other roles")
}

// Most of these have some other role in doubt.
fn project_for_checker(steps: Steps) {
  _ = conversation.project(steps) catch e {
    if e is :unseen_choice(unseen) and unseen.role != "checker" { return }
    panic("{e}")
  }
}

fn main() {
  for seed in 0..shapes {
    steps = description(u64(seed))
    timed("shape {seed}", time_limit, () => project_for_checker(steps))
  }
}
