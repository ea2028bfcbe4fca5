// Descriptions in which a role learns of a choice from whichever peer it hears from.
import conversation { Branch, Step }
import ./helpers { branch }
import ./shop { Party, Steps, Word }

// The bank hears from the seller if the buyer accepts, and from the courier if the buyer declines.
// `later` is what follows the seller's message.
fn two_informants(take later: Steps) -> Steps {
  [
    :choice(:buyer, [
      branch(
        :seller,
        :accept,
        [:message(:seller, :courier, :ship), :message(:seller, :bank, :charge)] + later,
      ),
      branch(:seller, :decline, [
        :message(:seller, :courier, :cancel),
        :message(:courier, :bank, :cancel),
      ]),
    ]),
  ]
}

fn verdict(steps: Steps) -> Text {
  _ = conversation.project(steps) catch e { return "{e}" }
  "accepted"
}

const race = "bank can't tell which branch buyer chose at [0]: "
  + "after (buyer -> seller: accept) it may have to receive charge from seller, "
  + "but after (buyer -> seller: decline) it may have to receive cancel from courier, "
  + "and a later message may arrive first"

test "a role may wait for either of two peers" {
  expect conversation.project(two_informants([])).monitor(:bank).waiting_for()
    == [:seller, :courier]
}

test "but not if the wrong one's later message could overtake, whatever its label" {
  expect verdict(two_informants([:message(:courier, :bank, each(:cancel, :paid))])) == race
}

test "a later message can't overtake if it has to wait for the role, even indirectly" {
  late: Steps = [:message(:courier, :bank, :cancel)]
  expect verdict(two_informants([:message(:bank, :courier, :paid)] + late)) == "accepted"

  relayed: Steps = [:message(:bank, :seller, :paid), :message(:seller, :courier, :paid)]
  expect verdict(two_informants(relayed + late)) == "accepted"
  expect verdict(two_informants(relayed.reversed() + late)) == race
}

test "it has to wait in every branch that leads to it" {
  waits = branch<Party, Word>(:courier, :paid, [
    :message(:seller, :bank, :paid),
    :message(:bank, :seller, :paid),
  ])

  // The search may come to the join by either branch first.
  orders: Steps = List.filled(each(1, 6), :message(:seller, :bank, :order))
  runs_ahead = branch(:courier, :order, orders)
  late: Steps = [:message(:seller, :courier, :quote), :message(:courier, :bank, :cancel)]
  expect verdict(two_informants([:choice(:seller, [waits])] + late)) == "accepted"
  expect verdict(two_informants([:choice(:seller, [waits, runs_ahead])] + late)) == race
}

test "a message from a loop's next round can overtake too" {
  expect verdict([:loop("again", two_informants([]) + [:repeat("again")])])
    == race.replace("[0]", "[0, 0]")

  answered: Steps = [:message(:bank, :buyer, :paid), :repeat("again")]
  expect verdict([:loop("again", two_informants([]) + answered)]) == "accepted"
}

// c hears from b, d or a, by which branch a takes. `later` is what follows b's message.
fn three_informants(take later: List<Step<Text, Text>>) -> List<Step<Text, Text>> {
  [
    :choice("a", [
      Branch {
        to: "b",
        label: "one",
        steps: [:message("a", "d", "one"), :message("b", "c", "x")] + later,
      },
      Branch { to: "b", label: "two", steps: [:message("a", "d", "two"), :message("d", "c", "y")] },
      Branch {
        to: "b",
        label: "three",
        steps: [:message("a", "d", "three"), :message("a", "c", "z")],
      },
    ]),
  ]
}

test "holding up one of two rivals doesn't hold up the other" {
  (held, free, label) = each(("d", "a", "z"), ("a", "d", "y"))
  steps = three_informants([:message("c", held, "ack"), :message(free, "c", label)])
  _ = conversation.project(steps) catch :unseen_choice(unseen) {
    expect unseen.role == "c"
    expect unseen.first.next == :receive("b", "x") and unseen.second.next == :receive(free, label)
    return
  }

  panic("c could read {label} first, and finish with x unread")
}

test "a role may wait for three peers if both rivals are held up" {
  steps = three_informants([
    :message("c", "d", "ack"),
    :message("d", "a", "ack"),
    :message("a", "c", "z"),
  ])

  expect conversation.project(steps).monitor("c").waiting_for() == ["b", "d", "a"]
}

// The boss may have the role hear from this peer first.
fn maybe_asks(peer: Text) -> Step<Text, Text> {
  :choice("boss", [
    Branch {
      to: peer,
      label: "ask",
      steps: [:message(peer, "role", "answer"), :message("role", "boss", "ok")],
    },
    Branch { to: peer, label: "rest" },
  ])
}

// The role holds up one of two peers, and the boss lets the other go.
fn holds_up(held: Text, free: Text) -> Branch<Text, Text> {
  Branch {
    to: "role",
    label: held,
    steps: [:message("role", held, "go"), :message("boss", free, "go")],
  }
}

test "a message that's awaited in two states only has to outrun each one's own rivals" {
  mornings = [("early", "late"), ("late", "early")].map(((asked, other)) => Branch<Text, Text> {
    to: "role",
    label: "{asked}",
    steps: [maybe_asks("{asked}"), :message("boss", "{other}", "rest")],
  })

  // Either way, "late" has to wait for the role before it sends again.
  protocol = conversation.project<Text, Text>([
    :choice("boss", mornings),
    :message("boss", "main", "ask"),
    :message("main", "role", "answer"),
    :choice("boss", [holds_up("late", "helper"), holds_up("helper", "late")]),
    :message("helper", "late", "done"),
    :message("late", "role", "done"),
  ])

  var monitor = protocol.monitor("role")
  monitor.receive("boss", "late")
  expect monitor.waiting_for() == ["late", "main"]
}

test "a race is found among more roles than one word has bits for" {
  crowd: List<Step<Text, Text>> =
    List.filled_by(each(59..66), n => :message("a", "extra {n}", "hi"))
  held = three_informants([:message("c", "d", "ack"), :message("d", "c", "y")])
  expect conversation.project(crowd + held) succeeds
  expect conversation.project(
    crowd + three_informants([:message("d", "c", "y")])
  ) fails :unseen_choice(_)
}
