// The limit on how many states a machine may have.
import conversation { Branch, Malformed, Protocol, Rejection, Step, TooManyStates }
import random
import ../test/common/workloads { recheck }
import ./examples { Steps, relay, turn }
import ./helpers { printed, rejection }
import ./parted_samples
import ./samples

fn sizes(protocol: Protocol<Text, Text>) -> List<Size> {
  protocol.roles().map(role => protocol.machine(role).states.size)
}

test "a machine of exactly the limit is fine" {
  protocol = conversation.project(recheck(10), max_states: 1_024)
  expect sizes(protocol) == [11, 34, 1_024]
  expect printed(protocol) == printed(conversation.project(recheck(10)))
}

test "the first role that would pass the limit is reported" {
  (max_states, role) =
    each((1_023, "logger"), (34, "logger"), (33, "hub"), (11, "hub"), (10, "sensor"))
  expect conversation.project(recheck(10), max_states) fails :too_many_states(TooManyStates {
    role: role,
    limit: max_states,
  })
}

test "the rejection can be printed" {
  rejection: Rejection<Text, Text> =
    :too_many_states(TooManyStates { role: "logger", limit: 1_023 })
  expect "{rejection}" == "logger's machine would have more states than the limit of 1023"
}

test "telling the logger that a recheck begins is the cure" {
  expect conversation.project(recheck(40, "recheck")).machine("logger").states.size == 41
}

test "a machine with gates has the same limit, and its gates count" {
  steps: Steps = [:side_by_side([recheck(10), [:message("x", "logger", "hello")]])]
  protocol = conversation.project(steps, max_states: each(1_027, 10_000))
  expect protocol.machine("logger").states.size == 1_027
  expect conversation.project(steps, max_states: 1_026) fails :too_many_states(TooManyStates {
    role: "logger",
    limit: 1_026,
  })
}

test "with a limit of none, only a description with no roles is accepted" {
  expect conversation.project<Text, Text>([], max_states: 0).roles().is_empty()
  expect conversation.project(examples.haggling(), max_states: 0) fails :too_many_states(
    TooManyStates { role: "seller", limit: 0 }
  )
}

test "a malformed step is reported before any machine's size" {
  steps: Steps = [:message("a", "b", "x"), :message("c", "c", "y")]
  expect conversation.project(steps, max_states: 0) fails :malformed(Malformed {
    place: [1],
    flaw: :message_to_self(_),
  })
}

test "an earlier role's unseen choice is reported before a later one's size, and the reverse" {
  doubt: Steps = [
    :choice("a", [
      Branch { to: "b", label: "yes", steps: [:message("c", "b", "yes")] },
      Branch { to: "b", label: "no", steps: [:message("c", "b", "no")] },
    ]),
  ]

  expect conversation.project(doubt + recheck(10), max_states: 100) fails :unseen_choice(_)
  expect conversation.project<Text, Text>(
    [:side_by_side([recheck(10), doubt])],
    max_states: 100,
  ) fails :too_many_states(TooManyStates { role: "logger", limit: 100 })
}

test "a role's size is reported before a race between its peers" {
  steps =
    relay() + [:message("a", "c", "bye"), :message("c", "d", "one"), :message("c", "d", "two")]
  unseen = rejection(steps, max_states: 5)
  expect unseen.role == "c" and unseen.chooser == "a" and unseen.place == [0]
  expect "{unseen}".ends_with("and a later message may arrive first")

  (max_states, role) = each((4, "c"), (3, "a"))
  expect conversation.project(steps, max_states) fails :too_many_states(TooManyStates {
    role: role,
    limit: max_states,
  })
}

test "states that behave alike all count" {
  onward: Step<Text, Text> = :message("c", "d", "z")
  steps: Steps = [Step.message("c", "a", "go")]
    + turn.either([:message("b", "c", "x"), onward], [:message("b", "c", "y"), onward])
  expect "{conversation.project(steps, max_states: 5).machine("c")}" == """
    0: send go to a -> 1
    1: receive x from b -> 2
    1: receive y from b -> 3
    2: send z to d -> 4
    3: send z to d -> 4
    4: finished
    """
  expect conversation.project(steps, max_states: 4) fails :too_many_states(TooManyStates {
    role: "c",
    limit: 4,
  })
}

test "a limit rejects just the protocols that pass it, and changes no other" (seed: u64) {
  var rng = random.new(seed)
  (steps, protocol) = if rng.chance(0.7) {
    samples.accepted(edit rng, samples.Kind.all[rng.below(3)])
  } else {
    parted_samples.accepted(edit rng, parted_samples.Kind.all[rng.below(2)])
  }

  for limit in 0..=protocol.roles().sum(role => protocol.machine(role).states.size) {
    if protocol.roles().first_where(role => protocol.machine(role).states.size > limit)
        is some(role) {
      expect conversation.project(steps, limit) fails :too_many_states(TooManyStates {
        role: role,
        limit: limit,
      })
    } else {
      expect printed(conversation.project(steps, limit)) == printed(protocol)
    }
  }
}
