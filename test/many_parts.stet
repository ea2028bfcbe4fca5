// Descriptions with very many parts should take a few seconds at most, and a cast far less.
import conversation { Branch, Event, Protocol, Step }
import ./common/timing { timed }
import ./common/workloads { Steps, names, pick_a_worker }

const time_limit = 10s

// The chair asks all the voters at once, and then tells each in turn whether there's another round.
fn voting(voters: [Text]) -> Steps {
  ballots: List<Steps> = voters.map(voter => [
    :message("chair", voter, "prepare"),
    :choice(voter, [Branch { to: "chair", label: "yes" }, Branch { to: "chair", label: "no" }]),
  ])

  var again = announcement(voters, "again")
  again.steps.push(:repeat("round"))
  [
    :loop("round", [
      :side_by_side(ballots),
      :choice("chair", [again, announcement(voters, "done")]),
    ]),
  ]
}

fn announcement(voters: [Text], label: Text) -> Branch<Text, Text> {
  Branch { to: voters[0], label, steps: voters[1..].map(voter => :message("chair", voter, label)) }
}

fn take_a_round(protocol: Protocol<Text, Text>, voters: [Text]) {
  var chair = protocol.monitor("chair")
  for voter in voters { chair.send(voter, "prepare") }
  for voter in reverse voters[1..] { chair.receive(voter, "yes") }
  if chair.waiting_for() != [voters[0]] {
    panic("the chair should wait for the missing vote alone")
  }

  is_refused = {
    chair.send(voters[0], "again")
    false
  } catch _ {
    true
  }

  if not is_refused { panic("the chair went on without a vote") }

  chair.receive(voters[0], "no")
  for voter in voters { chair.send(voter, "again") }
  prepares: List<Event<Text, Text>> = voters.map(voter => :send(voter, "prepare"))
  if chair.expected() != prepares { panic("the chair should expect just the prepares") }
}

// Each step has one client's request beside a step for the rest.
fn nested(clients: [Text]) -> Steps {
  var steps: Steps = []
  for client in clients {
    steps = [:side_by_side([[:message(client, "server", "ask")], steps])]
  }

  steps + [:message("server", "log", "served")]
}

// Steps in a row, any of which may be skipped.
fn optional_steps(count: Size) -> Steps {
  exchange: Step<Text, Text> = :side_by_side([[:message("a", "b", "x")], [:message("b", "a", "y")]])
  List.filled(count, Step.choice("a", [
    Branch { to: "b", label: "trade", steps: [exchange] },
    Branch { to: "b", label: "skip" },
  ]))
}

// The checker hears from whichever worker got the job. The search for a race comes round to the
// broadcast twice for each of them, since the boss may have been held up or not.
fn farm(workers: [Text]) -> Steps {
  broadcast: List<Steps> = workers.map(worker => [:message("boss", worker, "stand by")])
  job = pick_a_worker(workers, worker => [:message(worker, "checker", "done")])
  verdict: Step<Text, Text> = :choice("checker", [
    Branch { to: "boss", label: "bad", steps: [:message("checker", "log", "bad"), :repeat("job")] },
    Branch {
      to: "boss",
      label: "good",
      steps: [:message("boss", "clerk", "good"), :repeat("job")],
    },
  ])

  [:loop("job", [:side_by_side(broadcast), job, verdict])]
}

// The chair can't tell whether the last voter has anything to say.
fn doubtful_voting(voters: [Text]) -> Steps {
  votes: List<Steps> = voters.map(voter => [:message(voter, "chair", "yes")])
  maybe: Steps = [
    :choice("coin", [
      Branch { to: "last", label: "heads", steps: [:message("last", "chair", "yes")] },
      Branch { to: "last", label: "tails" },
    ]),
  ]

  [:side_by_side(votes + [maybe]), :message("chair", "log", "counted")]
}

fn accepted(steps: Steps, role: Text, states: Size) -> Protocol<Text, Text> {
  protocol = conversation.project(steps)
  found = protocol.machine(role).states.size
  if found != states { panic("{role} has {found} states, not {states}") }
  protocol
}

// Casts each vN as nodeN.
fn cast_voters(count: Size) {
  voters: List<Text> = List.filled_by(count, n => "v{n + 1}")
  nodes: List<Text> = List.filled_by(count, n => "node{n + 1}")
  players = Map.of_pairs(List.filled_by(count, n => (voters[n], nodes[n])))

  began = Clock.monotonic()
  protocol = conversation.project(voting(voters))
  projected = Clock.monotonic()
  cast = protocol.cast(players)
  (projecting, casting) = (projected - began, Clock.monotonic() - projected)
  Console.print("projected in {projecting}, and cast in {casting}")
  if casting > projecting / 10 { panic("casting should take a small fraction of the time") }

  if cast.machine("chair").states.size != 4 * count + 2 { panic("the chair's states have changed") }
  prepares: List<Event<Text, Text>> = nodes.map(node => :send(node, "prepare"))
  if cast.monitor("chair").expected() != prepares { panic("the chair should ask just the nodes") }
  take_a_round(cast, nodes)
}

fn main() {
  voters = names("voter", 1_000)
  timed("1,000 voters", time_limit, () => {
    take_a_round(accepted(voting(voters), "chair", states: 4_002), voters)
  })

  timed("a cast of 1,000 voters", time_limit, () => cast_voters(1_000))

  timed("1,000 nested steps", time_limit, () => {
    _ = accepted(nested(names("client", 1_000)), "server", states: 3_000)
  })

  timed("10,000 optional steps", time_limit, () => {
    _ = accepted(optional_steps(10_000), "a", states: 50_000)
  })

  timed("600 workers", time_limit, () => {
    _ = accepted(farm(names("worker", 600)), "checker", states: 3)
  })

  timed("a doubt beside 1,000 voters", time_limit, () => {
    _ = conversation.project(doubtful_voting(voters)) catch e {
      if e is :unseen_choice(unseen) and unseen.second.run.size == 1_001 { return }
      panic("{e}")
    }

    panic("the doubt was missed")
  })
}
