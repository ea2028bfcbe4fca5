// The pieces that several scripts build their descriptions from.
import conversation { Branch, Step }

pub type Steps = List<Step<Text, Text>>

pub fn names(kind: Str, count: Size) -> List<Text> { List.filled_by(count, n => "{kind} {n}") }

// The branch in which the boss gives a job to this worker.
pub fn job(take worker: Text, take steps: Steps) -> Branch<Text, Text> {
  Branch { to: worker, label: "work", steps }
}

// The worker reports to the checker, who answers the boss.
pub fn checked(worker: Text) -> Steps {
  [:message(worker, "checker", "done"), :message("checker", "boss", "ok")]
}

// The boss gives a job to any one of the workers.
pub fn pick_a_worker(workers: [Text], steps_of: fn(Text) -> Steps) -> Step<Text, Text> {
  :choice("boss", workers.map(worker => job(worker, steps_of(worker))))
}

// The boss tells each station in turn to work or to skip. Those that work are checked.
pub fn work_or_skip(stations: [Text]) -> Steps {
  stations.map(station => :choice("boss", [
    job(station, checked(station)),
    Branch { to: station, label: "skip" },
  ]))
}

// The logger hears of every reading, and `announcement` when a recheck begins. Unless that differs
// from a reading, the logger has 2^readings states.
pub fn recheck(readings: Size, announcement: Text = "bad") -> Steps {
  relays = ["ok", "bad"].map(label => Branch<Text, Text> {
    to: "hub",
    label,
    steps: [:message("hub", "logger", label)],
  })

  var again: Steps = [:message("hub", "logger", announcement)]
  again.grow_by(readings, :choice("sensor", relays))
  branches = relays + [Branch { to: "hub", label: "recheck", steps: again }]
  [:loop("read", [:choice("sensor", branches), :repeat("read")])]
}
