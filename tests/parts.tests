// Examples of parts that run side by side.
import conversation { Branch, Event, Monitor, Step, Unexpected, UnseenChoice }
import ./examples { Steps, relay, turn }
import ./helpers { branch, rejection }

fn message(from: Text, to: Text, label: Text) -> Step<Text, Text> { :message(from, to, label) }

fn forever(from: Text, to: Text) -> Step<Text, Text> {
  :loop("forever", [message(from, to, "tick"), :repeat("forever")])
}

fn expects(monitor: Monitor<Text, Text>, events: [Event<Text, Text>]) -> Bool {
  Set.of(monitor.expected()) == Set.of(events) and monitor.expected().size == events.size
}

// The role, the chooser and the place.
fn blame(steps: Steps) -> (Text, Text, List<Size>) {
  unseen = rejection(steps)
  (unseen.role, unseen.chooser, unseen.place)
}

test "a shop asks two carriers at once" {
  quotes: List<Steps> = ["x", "y"].map(carrier => [
    message("shop", carrier, "ask"),
    :choice(carrier, [branch("shop", "price"), branch("shop", "busy")]),
  ])

  protocol = conversation.project([:side_by_side(quotes), message("shop", "buyer", "offer")])
  var shop = protocol.monitor("shop")
  expect expects(shop, [:send("x", "ask"), :send("y", "ask")]) and shop.waiting_for().is_empty()
  shop.send("y", "ask")
  expect expects(shop, [:send("x", "ask"), :receive("y", "price"), :receive("y", "busy")])
  expect shop.waiting_for() == ["y"]
  shop.receive("y", "busy")

  before = (shop.state, copy shop.shares)
  expect shop.send("buyer", "offer") fails Unexpected { expected: [:send("x", "ask")], .. }
  expect (shop.state, shop.shares) == before and expects(shop, [:send("x", "ask")])
  shop.send("x", "ask")
  shop.receive("x", "price")
  expect expects(shop, [:send("buyer", "offer")]) and shop.shares.is_empty()
  expect "{protocol.machine("buyer")}" == "0: receive offer from shop -> 1\n1: finished"
}

test "a role may have three shares" {
  protocol = conversation.project<Text, Text>([
    :side_by_side([
      [message("a", "hub", "x")],
      [message("b", "hub", "y")],
      [message("hub", "c", "z")],
    ]),
    message("hub", "a", "bye"),
  ])

  expect "{protocol.machine("hub")}" == """
    0: split -> 1 and 2 and 3
    1: receive x from a -> 4
    2: receive y from b -> 4
    3: send z to c -> 4
    4: join 3 shares -> 5
    5: send bye to a -> 6
    6: finished
    """

  var hub = protocol.monitor("hub"), refusal = ""
  hub.send("a", "bye") catch e { refusal = "{e}" }
  expect refusal
    == "hub can't send bye to a: expected to receive x from a or receive y from b or send z to c"
}

test "a share that splits again is listed as its own shares" {
  inner: Step<Text, Text> = :side_by_side([[message("a", "c", "x")], [message("b", "c", "y")]])
  protocol = conversation.project<Text, Text>([
    :side_by_side([[inner, message("a", "c", "z")], [message("c", "d", "w")]]),
    message("c", "d", "end"),
  ])

  expect "{protocol.machine("c")}" == """
    0: split -> 1 and 2
    1: split -> 3 and 4
    2: send w to d -> 5
    3: receive x from a -> 6
    4: receive y from b -> 6
    5: join 2 shares -> 7
    6: join 2 shares -> 8
    7: send end to d -> 9
    8: receive z from a -> 5
    9: finished
    """

  var c = protocol.monitor("c")
  expect c.state == 0 and c.shares == [2, 3, 4]
  c.receive("a", "x")
  expect c.state == 0 and c.shares == [2, 4, 6]
  after_x = copy c
  c.receive("b", "y")
  expect c.state == 0 and c.shares == [2, 8]
  c.receive("a", "z")
  expect c.state == 0 and c.shares == [2, 5]
  c.send("d", "w")
  expect c.state == 7 and c.shares.is_empty()
  expect after_x.shares == [2, 4, 6]
}

fn stream(from: Text, to: Text) -> Steps {
  [:loop("s", [:choice(from, [branch(to, "data", [:repeat("s")]), branch(to, "end")])])]
}

test "two streams may cross" {
  protocol = conversation.project<Text, Text>([:side_by_side([stream("a", "b"), stream("b", "a")])])
  var a = protocol.monitor("a"), b = protocol.monitor("b")
  a.send("b", "data")
  b.send("a", "data")
  a.receive("b", "data")
  b.receive("a", "data")
  a.send("b", "end")
  expect expects(a, [:receive("b", "data"), :receive("b", "end")]) and not a.is_finished()
  a.receive("b", "end")
  expect a.is_finished()
}

test "a message that arrives before a nested step is over stays queued" {
  inner: Step<Text, Text> = :side_by_side([[message("a", "c", "x")], [message("b", "c", "y")]])
  protocol = conversation.project<Text, Text>([
    :side_by_side([[inner, message("a", "c", "z")], [message("c", "d", "w")]]),
  ])

  var a = protocol.monitor("a"), c = protocol.monitor("c")
  a.send("c", "x")
  a.send("c", "z")
  c.receive("a", "x")
  expect expects(c, [:receive("b", "y"), :send("d", "w")]) and c.waiting_for() == ["b"]
  expect c.receive("a", "z") fails _
  c.receive("b", "y")
  expect expects(c, [:receive("a", "z"), :send("d", "w")])
}

fn sale(take store_is_told: Steps) -> Steps {
  payment: Steps = [message("seller", "bank", "charge"), message("bank", "seller", "paid")]
  picking: Steps = [message("seller", "store", "pick"), message("store", "seller", "picked")]
  [
    :choice("buyer", [
      branch("seller", "accept", [:side_by_side([payment, picking])]),
      branch("seller", "decline", [
        :side_by_side([[message("seller", "bank", "cancel")], store_is_told]),
      ]),
    ]),
  ]
}

test "a choice around the step is checked as ever" {
  expect conversation.project(sale([message("seller", "store", "cancel")])) succeeds
  expect blame(sale([])) == ("store", "buyer", [0])
}

const x: Step<Text, Text> = :message("b", "c", "x")
const y: Step<Text, Text> = :message("d", "c", "y")
const end: Step<Text, Text> = :message("b", "c", "end")

test "a role that's in several parts must know when each share is over" {
  steps: Steps = [:side_by_side([turn.either([x], []), [y]]), end]
  expect blame(steps) == ("c", "a", [0, 0, 0])
  expect "{rejection(steps)}"
    == "c can't tell which branch a chose at [0, 0, 0]: "
      + "after (a -> b: l) it may have to receive x from b, "
      + "but after (a -> b: r) its share of a part may be over, "
      + "and it may have to receive end from b"

  told = turn.either([x], [message("b", "c", "none")])
  expect conversation.project([:side_by_side([told, [y]]), end]) succeeds
}

test "what follows a share that may be over is something that really can" {
  maybe = turn.either([x], [])
  expect rejection<Text, Text>([:side_by_side([maybe, [y]])]).second.next is none
  expect rejection([:side_by_side([maybe, [y]]), x]).second.next == :receive("d", "y")

  endless = rejection<Text, Text>([:side_by_side([maybe, [forever("d", "c")]])])
  expect endless.second.next == :receive("d", "tick") and endless.second.boundary == :share_ends
}

test "a role that's in several parts must know that the step has begun" {
  both: Step<Text, Text> = :side_by_side([[x], [message("c", "b", "z")]])
  expect "{rejection(turn.either([both], [x]))}"
    == "c can't tell which branch a chose at [0]: "
      + "after (a -> b: l) a side-by-side step may begin, and it may have to send z to b, "
      + "but after (a -> b: r) it may have to receive x from b"
}

test "it must know which step has begun, even if two are written alike" {
  both: Step<Text, Text> = :side_by_side([[x], [y]])
  unseen = rejection(turn.either([both], [both]))
  expect unseen.first.boundary == :step_begins and unseen.second.boundary == :step_begins
  expect "{unseen}"
    == "c can't tell which branch a chose at [0]: "
      + "after (a -> b: l) a side-by-side step may begin, and it may have to receive x from b, "
      + "but after (a -> b: r) a side-by-side step may begin, and it may have to receive y from d"

  expect conversation.project(turn.either([], []) + [both]).machine("c").states.size == 4
}

test "a role that's in one part needn't know when the step begins or ends" {
  step: Step<Text, Text> = :side_by_side([turn.either([x], []), [message("b", "a", "z")]])
  protocol = conversation.project(turn.either([step], []) + [end])
  expect expects(protocol.monitor("c"), [:receive("b", "x"), :receive("b", "end")])
  expect protocol.machine("c").gates.is_empty()
}

test "a message from after the step, or from another part, may arrive first" {
  (ack, bye) = (message("c", "a", "ack"), message("a", "c", "bye"))
  expect conversation.project<Text, Text>([:side_by_side([relay(), [y]])]) succeeds
  expect blame([:side_by_side([relay(), [y]]), bye]) == ("c", "a", [0, 0, 0])
  expect conversation.project(relay() + [ack, bye]) succeeds
  expect blame(relay() + [:side_by_side([[ack], [bye]])]) == ("c", "a", [0])
  expect conversation.project(relay() + [:side_by_side([[y], [ack]]), bye]) succeeds
}

test "the parts beside an endless one still run" {
  protocol = conversation.project<Text, Text>([
    :side_by_side([[forever("a", "b")], [message("c", "d", "x")]]),
  ])
  var c = protocol.monitor("c")
  c.send("d", "x")
  expect c.is_finished()
}

test "a role that has later steps must be told if a part will never end" {
  maybe_endless = turn.either([forever("a", "b")], [])
  expect conversation.project<Text, Text>([:side_by_side([maybe_endless, [y]])]) succeeds
  expect blame([:side_by_side([maybe_endless, [y]]), y]) == ("d", "a", [0, 0, 0])

  told = turn.either([x, forever("a", "b")], [end])
  var c = conversation.project([:side_by_side([told, [y]]), message("c", "b", "z")]).monitor("c")
  c.receive("b", "x")
  expect expects(c, [:receive("d", "y")])
  c.receive("d", "y")
  expect c.is_finished()
}

test "one part, empty parts and no parts change nothing" {
  plain = conversation.project(relay() + [message("c", "d", "z")])
  parts: List<Steps> = each([relay()], [[], relay(), [:side_by_side([])]])
  wrapped = conversation.project([:side_by_side([]), :side_by_side(parts), message("c", "d", "z")])
  for role in plain.roles() { expect "{wrapped.machine(role)}" == "{plain.machine(role)}" }
  expect conversation.project<Text, Text>([:side_by_side([[], []])]).roles().is_empty()
}
