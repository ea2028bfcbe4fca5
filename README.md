# conversation

Describe a conversation among several roles once, as messages, choices and loops. This Stet package
derives each role's state machine, and a monitor that checks its sends and receives. If a role would
have to act on a choice that it was never told about, the description is rejected.

Add it to your project with `stet add PATH_TO_THIS_FOLDER local/conversation`.

```stet
import local/conversation { Branch, Step }

type Party = buyer | seller | bank
type Word = quote | counter | accept | decline | charge | cancel

fn checkout() -> List<Step<Party, Word>> {
  [
    :loop("haggle", [
      :message(:seller, :buyer, :quote),
      :choice(:buyer, [
        Branch { to: :seller, label: :counter, steps: [:repeat("haggle")] },
        Branch { to: :seller, label: :accept, steps: [:message(:seller, :bank, :charge)] },
        Branch { to: :seller, label: :decline, steps: [:message(:seller, :bank, :cancel)] },
      ]),
    ]),
  ]
}

fn main() {
  protocol = conversation.project(checkout())
  Console.print("{protocol.machine(:bank)}")

  var seller = protocol.monitor(:seller)
  seller.send(:buyer, :quote)
  seller.receive(:buyer, :accept)
  seller.send(:bank, :cancel) catch e { Console.print("{e}") }
  seller.send(:bank, :charge)
}
```

That prints the bank's machine, and the refusal of the seller's mistake:

```text
0: receive charge from seller -> 1
0: receive cancel from seller -> 1
1: finished
seller can't send cancel to bank: expected to send charge to bank
```

Leave the `cancel` message out of the description, and `project` fails with this:

```text
bank can't tell which branch buyer chose at [0, 1]: after (buyer -> seller: accept) it may have to receive charge from seller, but after (buyer -> seller: decline) it may be finished
```

demo/main.stet is a longer example.

## Describing a conversation

Roles and labels can be any types that can be a Map's key and own their data, such as variants,
numbers, Text and records of those. A description is a list of steps, so parts join with `+`.

| Step | Meaning |
|-|-|
| `:message(from, to, label)` | One role sends a message to another. |
| `:choice(chooser, branches)` | The chooser picks a `Branch { to, label, steps }`, and begins it by sending `label` to `to`. The steps after the choice come next. |
| `:loop(name, steps)` | Runs the steps. Reaching their end leaves the loop. |
| `:repeat(name)` | Goes back to the start of the nearest enclosing loop with that name. |

`project(steps)` returns a `Protocol`, or fails with one of two cases. Each has a `place`, which is
the path of indexes, from 0, through the lists of steps and branches.

- `:malformed(m)` is a message to oneself, a choice with no branches or with two that begin with the
  same message, a repeat that's outside its loop or before the loop's first message, or a step that
  can't be reached.
- `:unseen_choice(u)` gives the `role`, the `chooser`, and the `first` and `second` of two branches
  that the role can't tell apart. Each has its index, its opening message, a run that takes it, and
  what the role has to do after that run.

A role needn't hear of a choice from the chooser, or at once, or at all. It only has to know these
things at each point, from the messages that it has sent and received:

1. Whether it has finished.
2. Whether it's its turn to send.
3. That whatever it may send is right in every branch that it may be in.
4. If it's waiting for several peers, that no later message from the wrong one can arrive first.

The check is conservative, so it turns some safe conversations away. The usual cure is for the
chooser to send the role a different message in each branch. If a branch has choices inside it, look
at the two runs too, since the role may need telling of one of those instead.

## Following it

The package carries no messages. It needs those from each role to each other to arrive reliably and
in order. **Keep a queue for each sender, and read only from the peers in `waiting_for()`.** Another
peer's message may arrive early, and has to stay queued until then.

| Call | What it does |
|-|-|
| `protocol.roles()` | Lists the roles. |
| `protocol.machine(role)` | Returns a role's machine. Its `states` each map an event to the next state, starting from state 0. |
| `protocol.monitor(role)` | Returns a new monitor, for one role in one run. Like `machine`, it fails with `UnknownRole` if the description never mentions the role. |
| `monitor.send(to, label)`, `monitor.receive(from, label)`, `monitor.step(event)` | Accepts an event, or fails with `Unexpected { role, event, expected }` and stays as it was. |
| `monitor.expected()` | Lists the events that it would accept: all `:send(to, label)`, or all `:receive(from, label)`. |
| `monitor.waiting_for()` | Lists the peers to read from. It's empty unless it's the role's turn to receive. |
| `monitor.is_finished()` | Says whether the role's part is over. |
| `monitor.state` | The machine's current state. |

## Time and size

Accepting an event is one hash lookup. Projecting 100,000 messages between two roles takes about
0.1 s. With many roles or branches, the time grows with the square of the description's size, so
1,000 roles with 7,000 messages take a few seconds.

A machine can be exponentially large, and nothing limits that, so don't project descriptions from
people you don't trust. It happens when a role's last n messages all bear on where the conversation
may be, even if it does the same wherever that is. Say that a logger hears `ok` or `bad` of every
reading, and that a `bad` may begin a recheck of 22 readings. Its machine has 4 million states, and
takes 20 s to find. The cure is to tell it when a recheck begins.

Choices or loops that are nested too deeply overflow the stack, which is a panic. On a native build
with Text for roles and labels, 80,000 levels fit and 100,000 don't. Larger types leave room for
fewer.

## What's proved, and what's tested

The proofs cover any types of role and label, and any number of roles, messages and moves. They
assume that memory and time don't run out.

Proved of every description that `project` accepts:
- Each role's monitor accepts its part of every run that the description allows.
- Participants who follow their machines never read a message that they don't expect.
- They never deadlock. If nobody can move, everyone has finished and every message has been read.
- Nor is anyone left behind while others carry on. From any point, there's a way to go on in which
  every message is read and any given role that hasn't finished moves again. That they take it isn't
  promised, since a chooser may go round a loop forever.
- Whatever they do is part of one run that the description allows.

Proved of the calls:
- `project` ends with a protocol or a rejection. Its only panic is overflowing the stack.
- In an `:unseen_choice`, the description allows both runs, and they look the same to the role. Each
  `next` really can follow its run, or the role really has nothing more to do, and the two differ.
  The runs part where the chooser sends one opening or the other.
- `protocol.machine` and `protocol.monitor` give the role's own machine, and a new monitor is at its
  start. They fail just for a role that `protocol.roles()` doesn't list.
- A monitor accepts exactly the events that its machine's state lists, and takes that transition. If
  it refuses one, it stays as it was and names those events. Neither can panic. `expected`,
  `waiting_for` and `is_finished` agree with that state.

The proofs stop at two definitions, which are short enough to read. runs.stet says which runs a
description allows. network.stet says what following a machine means: each pair has a queue that's
reliable, in order and never full, and a role reads the head of a queue only if it's waiting for
that peer. Your transport and your participants aren't covered, and nor is a sender that blocks on a
full queue.

Only tested, on examples and on random descriptions with up to seven roles:
- That a good description isn't turned away. A well-formed one is accepted if each chooser begins
  every branch by telling all the other roles which it is, and examples show the other merges.
  Nothing proves that a rejection was needed.
- Which descriptions are `:malformed`, with the flaw and its place, and which problem is
  reported when there are several.
- An unseen choice's `place` and branch indexes.
- That a state is all sends or all receives, the order of `roles()`, and all printed text.

The tests also check the proved promises a second way, against a reading of descriptions and a
network of real monitors that share no code with the claims. That tries every order of events, with
up to two messages in each queue. The time that `project` takes is only measured, by the scripts in
test/.
