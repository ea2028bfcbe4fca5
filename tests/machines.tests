// The machines that accepted descriptions give.
import conversation { Step, UnknownRole }
import ./helpers { branch }
import ./shop { Party, Steps, Word, checkout }

fn machine(steps: Steps, role: Party) -> Text { "{conversation.project(steps).machine(role)}" }

test "each role gets its own part of a checkout" {
  expect conversation.project(checkout()).roles() == [:buyer, :seller, :bank]
  expect machine(checkout(), :buyer) == """
    0: send order to seller -> 1
    1: receive quote from seller -> 2
    2: send counter to seller -> 1
    2: send accept to seller -> 3
    2: send decline to seller -> 4
    3: receive paid from bank -> 4
    4: finished
    """
  expect machine(checkout(), :bank) == """
    0: receive charge from seller -> 1
    0: receive cancel from seller -> 2
    1: send paid to buyer -> 2
    2: finished
    """
}

test "a role needn't be told of a choice if it does the same either way" {
  ship: Steps = [:message(:courier, :buyer, :ship)]
  steps: Steps = [
    :choice(:buyer, [branch(:seller, :accept, ship), branch(:seller, :decline, ship)]),
  ]
  expect machine(steps, :courier) == "0: send ship to buyer -> 1\n1: finished"
}

test "branches stay merged until the role is told" {
  quote: Steps = [:message(:bank, :seller, :quote)]
  steps: Steps = [
    :choice(:buyer, [
      branch(:seller, :accept, quote + [:message(:seller, :bank, :charge)]),
      branch(:seller, :decline, quote + [:message(:seller, :bank, :cancel)]),
    ]),
  ]

  expect machine(steps, :bank) == """
    0: send quote to seller -> 1
    1: receive charge from seller -> 2
    1: receive cancel from seller -> 2
    2: finished
    """
}

test "a role is finished once an endless loop goes on without it" {
  steps: Steps = [
    :message(:bank, :seller, :paid),
    :loop("forever", [:message(:seller, :courier, :ship), :repeat("forever")]),
  ]

  expect machine(steps, :bank) == "0: send paid to seller -> 1\n1: finished"
  expect machine(steps, :courier) == "0: receive ship from seller -> 0"
}

test "each monitor follows its own run" {
  protocol = conversation.project(checkout())
  var first = protocol.monitor(:bank), second = protocol.monitor(:bank)
  first.receive(:seller, :cancel)
  second.receive(:seller, :charge)
  expect first.is_finished() and second.expected() == [:send(:buyer, :paid)]
}

test "messages that share no role may happen in either order" {
  protocol = conversation.project<Text, Text>([:message("a", "b", "x"), :message("c", "d", "y")])
  a = protocol.monitor("a")
  var c = protocol.monitor("c")
  c.send("d", "y")
  expect c.is_finished()
  expect a.state == 0 and a.expected() == [:send("b", "x")]
}

test "a role that's never mentioned has no monitor" {
  expect conversation.project(checkout()).monitor(:courier) fails UnknownRole { role: :courier }
  expect conversation.project<Party, Word>([]).roles().is_empty()
}

test "each of many roles gets its own machine and monitor" {
  relay: List<Step<Int, Int>> = List.filled_by(12, role => :message(role, role + 1, 100 + role))
  protocol = conversation.project(relay)
  for role in 1..12 {
    expect protocol.machine(role).role == role
    var monitor = protocol.monitor(role)
    monitor.receive(role - 1, 99 + role)
    monitor.send(role + 1, 100 + role)
    expect monitor.is_finished()
  }
}

test "one label can open two branches if it goes to different roles" {
  steps: Steps = [
    :choice(:buyer, [
      branch(:seller, :order, [:message(:seller, :courier, :ship)]),
      branch(:courier, :order, [:message(:courier, :seller, :ship)]),
    ]),
  ]

  expect machine(steps, :buyer) == """
    0: send order to seller -> 1
    0: send order to courier -> 1
    1: finished
    """
  expect machine(steps, :seller) == """
    0: receive order from buyer -> 1
    0: receive ship from courier -> 2
    1: send ship to courier -> 2
    2: finished
    """
}

data Robot { cell: Int, arm: Text }

test "roles and labels can be records and text" {
  left = Robot { cell: 1, arm: "left" }
  right = Robot { cell: 1, arm: "right" }
  protocol = conversation.project<Robot, Text>([:message(left, right, "take")])
  var monitor = protocol.monitor(right)
  monitor.receive(Robot { cell: 1, arm: "left" }, "take")
  expect monitor.is_finished()
}
