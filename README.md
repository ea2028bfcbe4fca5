# conversation

This Stet package is for programs in which several parties exchange messages, such as a buyer, a
seller and a bank. You describe their conversation once, as messages, choices, loops and parts that
run side by side. The package *projects* that description, which gives each role a state machine,
and a monitor that checks the role's sends and receives. If a role would have to act on a choice
that it was never told about, the description is rejected. The package carries no messages itself,
so read "Following it" before you connect it to your queues.

## What you can rely on

If a description has no side-by-side step, it's **proved** that the monitors accept every run that
it allows. It's also proved that participants who follow their machines never deadlock, never read a
message that they don't expect, and never stray from the description. That assumes that each run has
queues of its own, which are reliable, keep their order and never make a sender wait. If a
description has a side-by-side step, those promises are **only tested**.

For every description, it's proved that no machine passes the limit on states, and that a monitor
that refuses an event stays as it was and says what it expected. It's only tested that good
descriptions aren't turned away, and speed is only measured. "What's proved, and what's tested" has
the full account.

## A first program

In an empty folder, create a project and add this package to it. Replace `PATH_TO_THIS_FOLDER` with
the path of the folder that this README.md is in.

```sh
stet new . tool empty
stet add PATH_TO_THIS_FOLDER local/conversation
```

Replace src/main.stet with this program. It describes a checkout, projects it, and has a monitor
check what the seller does.

```stet
import local/conversation { Branch, Step }

type Party = buyer | seller | bank
type Word = quote | counter | accept | decline | charge | cancel

fn checkout() -> List<Step<Party, Word>> {
  [
    :loop("haggle", [
      :message(:seller, :buyer, :quote),
      :choice(:buyer, [
        Branch { to: :seller, label: :counter, steps: [:repeat("haggle")] },
        Branch { to: :seller, label: :accept, steps: [:message(:seller, :bank, :charge)] },
        Branch { to: :seller, label: :decline, steps: [:message(:seller, :bank, :cancel)] },
      ]),
    ]),
  ]
}

fn main() {
  protocol = conversation.project(checkout())
  Console.print("{protocol.machine(:bank)}")

  var seller = protocol.monitor(:seller)
  seller.send(:buyer, :quote)
  seller.receive(:buyer, :accept)
  seller.send(:bank, :cancel) catch e { Console.print("{e}") }
  seller.send(:bank, :charge)
}
```

Then run it:

```sh
stet run
```

It prints the bank's machine, and the refusal of the seller's mistake:

```text
0: receive charge from seller -> 1
0: receive cancel from seller -> 1
1: finished
seller can't send cancel to bank: expected to send charge to bank
```

Each line of a machine gives a state, an event that's allowed there, and the state that follows. If
you leave the `cancel` message out of the description, `project` fails with this:

```text
bank can't tell which branch buyer chose at [0, 1]: after (buyer -> seller: accept) it may have to receive charge from seller, but after (buyer -> seller: decline) it may be finished
```

demo/main.stet is a longer example.

## Describing a conversation

Roles and labels can be any types that can be a Map's key and own their data, such as variants,
numbers, Text and records of those. A description is a list of steps, so two join with `+`.

| Step | Meaning |
|-|-|
| `:message(from, to, label)` | One role sends a message to another. |
| `:choice(chooser, branches)` | The chooser picks a `Branch { to, label, steps }`, and begins it by sending `label` to `to`. The steps after the choice come next. |
| `:loop(name, steps)` | The steps run in order. Reaching their end leaves the loop. |
| `:repeat(name)` | The conversation goes back to the start of the nearest enclosing loop with that name. |
| `:side_by_side(parts)` | Each part is a list of steps, and they all run, interleaved in any way. A role goes on to the later steps once it has done its own share of every part. |

`project(steps)` returns a `Protocol`, or fails with one of three cases, which can be printed. The
first two have a `place`, which is the path of indexes, from 0, through the lists of steps, branches
and parts.

- `:malformed(m)` is a message to oneself, a choice with no branches or with two that begin with the
  same message, a repeat that's outside its loop or before the loop's first message, a step that
  can't be reached, two parts that would share a queue, or a repeat that leaves its part.
- `:unseen_choice(u)` gives the `role`, the `chooser`, and the `first` and `second` of two branches
  that the role can't tell apart. Each has its index, its opening message, a run that takes it, and
  what the role has to do after that run.
- `:too_many_states(t)` gives a `role` whose machine would have more states than the `limit`. See
  "Time and size" below.

A role needn't hear of a choice from the chooser, or at once, or at all. It only has to meet four
conditions at each point, going by the messages that it has sent and received:

1. It has to know whether it has finished.
2. It has to know whether it's its turn to send.
3. Whatever it may send has to be right in every branch that it may be in.
4. If it's waiting for several peers, it has to be sure that no later message from the wrong one can
   arrive first.

The check is conservative, so it turns some safe conversations away. The usual cure is for the
chooser to send the role a different message in each branch. If a branch has choices inside it, look
at the two runs too, since the role may need telling of one of those instead.

## Parts that run side by side

Here a shop asks two carriers at once, and makes an offer when both have answered:

```stet
fn quote(carrier: Text) -> List<Step<Text, Text>> {
  [:message("shop", carrier, "ask"), :message(carrier, "shop", "price")]
}

fn shipping() -> List<Step<Text, Text>> {
  [:side_by_side([quote("x"), quote("y")]), :message("shop", "buyer", "offer")]
}
```

Parts may be empty, and may hold any steps, including this one. No two may have messages from the
same sender to the same receiver, though opposite directions are fine. Messages of different parts
may cross in transit. If a part has no way to end, nothing can follow the step, but the parts beside
it still run.

Nobody need be told which part moves first. Real choices are checked as ever, and a role that's in
several parts also has to know that the step has begun, and when each of its *shares* is over. A
share is what the role does in one part.

If it can't, the rejection's alternative has a `boundary`, which is `:step_begins` or `:share_ends`.
If a choice can send a part into an endless loop, any role that has later steps must be told of it.

A role that's never in two parts at once has an ordinary machine. Any other machine also has
`gates`, which map some of its states to a way on that takes no event. This is the shop's:

```text
0: split -> 1 and 2
1: send ask to x -> 3
2: send ask to y -> 4
3: receive price from x -> 5
4: receive price from y -> 5
5: join 2 shares -> 6
6: send offer to buyer -> 7
7: finished
```

- At `:split(states)`, the role is in all of those states at once, one for each share. Each moves on
  its own, and may split again.
- At `:join(count, next)`, a share waits until that many are there. They then end, and the role goes
  on to `next`.
- A state with no events and no gate has nothing more to do. A share that ends there never joins.
  The role has finished when none of the states that it's in has an event.

## Following it

The package carries no messages. It needs those from each role to each other to arrive reliably and
in order. **Keep a queue for each sender, and read only from the peers in `waiting_for()`.** Another
peer's message may arrive early, and has to stay queued until then. If it lists several peers, read
from whichever has a message. Don't block on one of them, since it may never send.

**Each run needs queues of its own,** even if the same participants take part in another. One way is
to put the run's id on every message, and keep a queue for each run and sender. Monitors can't
notice a mix-up, since they only see a peer and a label. If two orders share the bank's queue from
the seller, its monitors may accept the `charge` for the declined order, and the `cancel` for the
accepted one.

**A send may never wait for room in a queue.** Monitors don't limit how far a sender gets ahead of
its reader, so the queues have to grow as needed. If two roles stream to each other side by side,
each monitor accepts any number of sends with no read. If both then block on a full queue, they stop
for good.

**In a side-by-side step, keep every share going.** A monitor may then expect sends and receives
together. Don't block on one peer, or wait to read while you have something to send, since the other
side may be doing the same. Send when you're ready, read from whichever peer in `waiting_for()` has
a message, and ask again after each event. The sends of one share are alternatives, but those of
different shares all have to be made.

| Call | What it does |
|-|-|
| `protocol.roles()` | It lists the roles. |
| `protocol.machine(role)` | It returns a role's machine. Its `states` each map an event to the next state, starting from state 0. Its `gates` are described above. |
| `protocol.monitor(role)` | It returns a new monitor, for one role in one run. Like `machine`, it fails with `UnknownRole` if `roles()` doesn't list the role. |
| `protocol.cast(names)` | It returns a new protocol whose roles go by other names, as described below. |
| `monitor.send(to, label)`, `monitor.receive(from, label)`, `monitor.step(event)` | It accepts an event, or fails with `Unexpected { role, event, expected }` and stays as it was. |
| `monitor.expected()` | It lists the events that it would accept: all `:send(to, label)`, or all `:receive(from, label)`. In a side-by-side step, it lists those of every unfinished share. |
| `monitor.waiting_for()` | It lists the peers to read from, which are the senders of the expected receives. |
| `monitor.is_finished()` | It says whether the role has nothing more to do, in any share or after them. |
| `monitor.state`, `monitor.shares` | `state` is the machine's current state. While that's a split, `shares` has the state of each share, and otherwise it's empty. |

## Casting it for one run

Project a description once, and cast it with each run's participants. `cast` takes a Map from roles
to the names of those who play them, which are of the same type, and returns a new protocol:

```stet
protocol = conversation.project(shipping())
order = protocol.cast(Map.of_pairs([("shop", "books"), ("x", "rail")]))
Console.print(order.roles().join(", "))
Console.print("{order.machine("rail")}")
```

```text
books, rail, y, buyer
0: receive ask from books -> 1
1: send price to books -> 2
2: finished
```

Each role in the table goes by its new name everywhere, and the others keep theirs. The entries all
apply at once, so two roles may change places. Labels, the order of roles and of events, the numbers
of states, and gates are as they were. The first protocol and its monitors don't change, and the new
one can be cast again, by its new names.

**A cast doesn't keep runs apart, so each still needs queues of its own.** Two casts may both have
`books` send to `rail`. If they share that queue, one run can read the other's message, and the
monitors can't notice the mix-up.

A cast that can't be made fails with a `Miscast`, which can be printed, and has two cases:

- `:unknown_role(u)` gives a `role` that the table lists and the protocol doesn't have.
- `:shared_name(s)` gives the `first` and `second` of two roles that would go by one `name`. One of
  them may be a role that the table leaves out. Someone who plays two roles needs a name for each.

## Time and size

Accepting an event is one hash lookup, or in a side-by-side step about one for each share.
Projecting 100,000 messages between two roles takes about 0.1 s. With many roles or branches, the
time grows with the square of the description's size, so 1,000 roles with 7,000 messages take a few
seconds. That goes whether it's accepted or rejected, and however its branches are ordered.

One shape is known to grow with the cube. A role awaits the same hundreds of messages in hundreds of
states, each beside a different peer who only just fails to overtake them: either the role holds
that peer up, or it holds up a helper who does. With 400 of each, that takes about 13 s.

A machine's size adds up over the parts. A chair that asks 1,000 voters side by side, in rounds, has
4,002 states. Projecting that and taking the chair through a round takes about 1 s.

A cast copies each machine once, so its time grows in step with their size. Casting those 1,000
voters takes about 3 ms.

**No machine may have more than 1,000,000 states.** To give another limit, higher or lower, write
`project(steps, max_states: 2_000_000)`. It counts just the states of each role's own machine,
including those with gates. Once a machine passes it, `project` fails with `:too_many_states`, and
doesn't work out the rest. Finding a million states takes about 5 s and 1 GB.

A machine grows exponentially when a role's last n messages all bear on where the conversation may
be, even if it does the same wherever that is. Say that a logger hears `ok` or `bad` of every
reading, and that a `bad` may begin a recheck of 20 readings. That takes 1,048,576 states, and each
further reading doubles them. The usual cure is to tell the role where it is. If the logger gets a
message of its own when a recheck begins, it needs 21 states.

The limit isn't one on time or memory. Every role may come close to it, and each state costs more in
a larger description. So for descriptions from people you don't trust, lower it and limit their
size.

Steps that are nested too deeply overflow the stack, which is a panic. On a native build with Text
for roles and labels, 80,000 levels fit and 150,000 don't. Larger types leave room for fewer.

## What's proved, and what's tested

The proofs cover any types of role and label, any number of roles, messages and moves, and any limit
on states. They assume that memory and time don't run out. They don't cover your transport or your
participants, and what they say of participants who follow their machines assumes this:
- Messages from each role to each other arrive reliably and in order, and a send never blocks on a
  full queue.
- Each run has queues of its own, so nobody reads another run's message. Monitors can't notice a
  mix-up.
- A role reads only from the peers that it's waiting for, and from whichever of them has a message.

These are proved of every description that `project` accepts, **if it has no side-by-side step**:
- Each role's monitor accepts its part of every run that the description allows.
- Participants who follow their machines never read a message that they don't expect.
- They never deadlock. If nobody can move, everyone has finished and every message has been read.
- Nor is anyone left behind while others carry on. From any point, there's a way to go on in which
  every message is read and any given role that hasn't finished moves again. That they take it isn't
  promised, since a chooser may go round a loop forever.
- Whatever they do is part of one run that the description allows.

These are proved of the calls, **if the description has no side-by-side step**:
- An `:unseen_choice` gives two runs that the description allows, and that look the same to the
  role. They part where the chooser sends one opening or the other. After each run, the role really
  may have to do that run's `next`, or really has finished if there's none, and the two differ.
- No machine has a gate. A new monitor is at its machine's start, and takes the transition for each
  event that it accepts.

These are proved of the calls, **with or without that step**:
- `project` ends with a protocol or a rejection. Its only panic is overflowing the stack.
- No machine has more states than the limit, even after a cast. A `:too_many_states` gives the limit
  that was in force.
- `protocol.machine` and `protocol.monitor` give the role's own machine. They fail exactly when
  `protocol.roles()` doesn't list the role.
- A monitor accepts exactly the events that its state and its shares' states list. If it refuses
  one, it stays as it was and says what it expected. No event can make it panic. `expected`,
  `waiting_for` and `is_finished` agree with those states.
- An event doesn't move a share that wasn't expecting it, unless that share was waiting at a gate.

These are proved of `cast`, for any protocol, including one that has been cast already:
- It ends, and can't panic. It fails exactly when the table lists an unknown role or two roles would
  share a name. The failure gives such a role, or two such roles and that name.
- The new protocol's roles are the first one's, in order, under their new names. Each has the same
  machine but for those names: the same states and gates, and the same events in the same order,
  with the same labels and next states.
- If the description has no side-by-side step, participants who follow the new machines still never
  read an unexpected message, deadlock or get left behind.

The compiler ensures that a cast leaves the first protocol and its monitors alone, since it only
reads that protocol.

The proofs rest on definitions that are short enough to read. runs.stet says which runs a
description allows, network.stet what following a machine means, and casting.stet what it means for
only the names to change.

These are **only tested**, on examples and on random descriptions with up to seven roles:
- With a side-by-side step, every run is accepted, nobody is surprised or stuck, no message is left
  unread, nobody strays, and a rejection is true. Since messages of different parts may cross, each
  role's events are checked against a run of its own, which must agree with all that anyone has
  sent.
- A monitor goes through gates as this page says, without hanging, and expects just what the
  description has next, so no part holds up another. No two shares expect the same event, only a
  role that's in two parts at once has gates, and sizes add up.
- A good description isn't turned away. A well-formed one is accepted if each chooser begins every
  branch by telling all the other roles which it is, and examples show the other merges. Nothing
  proves that a rejection was needed.
- `:too_many_states` is only reported of a role whose machine really would pass the limit, and
  raising the limit never changes a protocol that was accepted.
- The right descriptions are `:malformed`, with the right flaw and place.
- When a description or a cast has several problems, the one that's reported is as NOTES.md says.
- A cast protocol accepts every run of the description under the new names, and no others. The tests
  compare it with projecting the renamed description.
- An unseen choice has the right `place` and branch indexes.
- `roles()` lists just the description's roles, in the order in which they're first mentioned.
- A state is all sends or all receives, and all printed text is as this page shows.

The tests check runs, participants and rejections against a reading of descriptions and a
network of real monitors that share no code with the claims. For surprises, deadlocks and unread
messages, that tries every order of events, with up to two messages in each queue. With a
side-by-side step, it does so for descriptions of up to four roles and 16 steps. The time that
`project` and `cast` take is only measured, by the scripts in test/, on examples and on large shapes
drawn at random.

## Working on the package

**The code** is in the top folder and in race/. Start with conversation.stet, which is all that
users import. A description goes through these files:

| File | What it does |
|-|-|
| description.stet, flow.stet | They define the steps, and turn them into a graph or find them malformed. |
| projection.stet, view.stet | They derive a role's machine from what the role can see of the graph. |
| conflict.stet | It has the rules that decide whether a role knows enough to act. |
| race/ | It searches for a message that could overtake another. race/race.stet explains its files. |
| unseen_choice.stet | It traces a conflict back to the choice that caused it. |
| lane.stet, side_by_side.stet, retelling.stet | They turn a graph with side-by-side steps into one that can be projected, and turn the machine or the rejection back. |
| machine.stet | It has the machines and their monitors. |

**The proofs** begin with the claims at the top of each function. Those that users rely on are in
conversation.stet, machine.stet and proved.stet, and their terms are defined there and in runs.stet,
network.stet and casting.stet. The lemmas are in proofs/ and race/proofs/. `stet prove --thorough`
checks them all. Commit what it saves in proofs/found/.

**The tests** in tests/ use the package as a user would, and share the helpers and examples in
helpers.tests, examples.tests and shop.tests. A .tests file beside a module tests that module's
insides. `stet test` runs both kinds. Some spec functions and slow models look much like the code
that they check. Keep them apart, or one slip would change both.

**The timing scripts** are in test/, and each begins by saying what it guards. They share the timer
and the descriptions in test/common/. `stet test --scripts` runs them too, which takes about three
minutes and 1.2 GB.

NOTES.md lists the rules that a change has to keep.
