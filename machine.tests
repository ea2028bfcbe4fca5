type Party = buyer | seller | bank
type Word = offer | accept | decline

// A buyer who makes offers until one is accepted.
fn buyer() -> Machine<Party, Word> {
  from_states<Party, Word>(:buyer, [
    Map.of_pairs([(:send(:seller, :offer), 1)]),
    Map.of_pairs([(:receive(:seller, :decline), 0), (:receive(:seller, :accept), 2)]),
    Map(),
  ])
}

fn refusal(edit monitor: Monitor<Party, Word>, event: Event<Party, Word>) -> Text {
  monitor.step(event) catch e { return "{e}" }
  "accepted"
}

test "a machine prints its transitions" {
  expect "{buyer()}" == """
    0: send offer to seller -> 1
    1: receive decline from seller -> 0
    1: receive accept from seller -> 2
    2: finished
    """
}

test "a monitor follows its machine to the end" {
  var monitor = start_monitor(Frozen.of(buyer()))
  monitor.send(:seller, :offer)
  monitor.receive(:seller, :decline)
  expect monitor.waiting_for().is_empty()
  monitor.send(:seller, :offer)
  expect monitor.waiting_for() == [:seller] and not monitor.is_finished()
  monitor.receive(:seller, :accept)
  expect monitor.is_finished()
  expect refusal(edit monitor, :send(:seller, :offer))
    == "buyer can't send offer to seller: it has finished"
}

test "a wrong label, peer or direction is refused, and the monitor carries on" {
  var monitor = start_monitor(Frozen.of(buyer()))
  monitor.send(:seller, :offer)
  wrong: Event<Party, Word> =
    each(:receive(:seller, :offer), :receive(:bank, :accept), :send(:seller, :accept))

  expect refusal(edit monitor, wrong)
    == "buyer can't {wrong}: expected to receive decline from seller or receive accept from seller"
  expect monitor.state == 1
  expect monitor.receive(:seller, :accept) succeeds
}

// A buyer who makes offers to the seller and the bank side by side, in rounds. The bank's share
// splits again, and stops for good if the bank declines.
fn busy_buyer() -> Machine<Party, Word> {
  from_states<Party, Word>(
    :buyer,
    [
      Map(),
      Map.of_pairs([(:send(:seller, :offer), 3)]),
      Map(),
      Map(),
      Map.of_pairs([(:send(:bank, :offer), 6)]),
      Map.of_pairs([(:receive(:bank, :accept), 6), (:receive(:bank, :decline), 7)]),
      Map(),
      Map(),
    ],
    Map.of_pairs([(0, :split([1, 2])), (2, :split([4, 5])), (3, :join(2, 0)), (6, :join(2, 3))]),
  )
}

test "a machine prints its gates" {
  expect "{busy_buyer()}" == """
    0: split -> 1 and 2
    1: send offer to seller -> 3
    2: split -> 4 and 5
    3: join 2 shares -> 0
    4: send offer to bank -> 6
    5: receive accept from bank -> 6
    5: receive decline from bank -> 7
    6: join 2 shares -> 3
    7: finished
    """
}

test "a monitor takes its shares' events in any order, and goes on after the last" {
  events: List<Event<Party, Word>> = [
    :send(:seller, :offer),
    :send(:bank, :offer),
    :receive(:bank, :accept),
  ]
  order = each([0, 1, 2], [0, 2, 1], [1, 0, 2], [1, 2, 0], [2, 0, 1], [2, 1, 0])
  var monitor = start_monitor(Frozen.of(busy_buyer()))
  for _ in 0..2 {
    expect monitor.state == 0 and monitor.shares == [1, 4, 5]
    expect monitor.expected() == events + [:receive(:bank, :decline)]
    expect monitor.waiting_for() == [:bank]
    for done, index in order {
      for earlier in order[..done] { expect monitor.step(events[earlier]) fails _ }
      expect not monitor.is_finished()
      monitor.step(events[index])
    }
  }
}

test "a share that stops leaves the others running, and the role then goes no further" {
  var monitor = start_monitor(Frozen.of(busy_buyer()))
  monitor.receive(:bank, :decline)
  expect refusal(edit monitor, :receive(:bank, :accept))
    == "buyer can't receive accept from bank: "
      + "expected to send offer to seller or send offer to bank"
  expect monitor.shares == [1, 4, 7] and monitor.waiting_for().is_empty()
  monitor.send(:bank, :offer)
  monitor.send(:seller, :offer)
  expect monitor.is_finished()
}
