type Party = buyer | seller | bank
type Word = offer | accept | decline

// A buyer who makes offers until one is accepted.
fn buyer() -> Machine<Party, Word> {
  from_states<Party, Word>(:buyer, [
    Map.of_pairs([(:send(:seller, :offer), 1)]),
    Map.of_pairs([(:receive(:seller, :decline), 0), (:receive(:seller, :accept), 2)]),
    Map(),
  ])
}

fn refusal(edit monitor: Monitor<Party, Word>, event: Event<Party, Word>) -> Text {
  monitor.step(event) catch e { return "{e}" }
  "accepted"
}

test "a machine prints its transitions" {
  expect "{buyer()}" == """
    0: send offer to seller -> 1
    1: receive decline from seller -> 0
    1: receive accept from seller -> 2
    2: finished
    """
}

test "a monitor follows its machine to the end" {
  var monitor = start_monitor(Frozen.of(buyer()))
  monitor.send(:seller, :offer)
  monitor.receive(:seller, :decline)
  expect monitor.waiting_for().is_empty()
  monitor.send(:seller, :offer)
  expect monitor.waiting_for() == [:seller] and not monitor.is_finished()
  monitor.receive(:seller, :accept)
  expect monitor.is_finished()
  expect refusal(edit monitor, :send(:seller, :offer))
    == "buyer can't send offer to seller: it has finished"
}

test "a wrong label, peer or direction is refused, and the monitor carries on" {
  var monitor = start_monitor(Frozen.of(buyer()))
  monitor.send(:seller, :offer)
  wrong: Event<Party, Word> =
    each(:receive(:seller, :offer), :receive(:bank, :accept), :send(:seller, :accept))

  expect refusal(edit monitor, wrong)
    == "buyer can't {wrong}: expected to receive decline from seller or receive accept from seller"
  expect monitor.state == 1
  expect monitor.receive(:seller, :accept) succeeds
}
