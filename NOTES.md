# Notes

## Open questions about the spec
- **What does "receive something unexpected" mean with several senders?** Order is only promised for
  each pair, so a message from one peer can arrive while a role is still waiting for another. We take
  "following its machine" to mean that a role reads only from the peers that its current state names,
  and leaves other peers' messages queued.
- **Is stopping an act?** We say that it is. A role that can't tell whether it's finished or has more
  to do is rejected, since it might wait forever.
- **Should `project` refuse a description that's too costly?** The spec gives no limit, so there's
  none. A short description can need exponential time and memory, and very deep nesting panics.
  README.md has the sizes. The alternative is a limit that the caller sets, with its own rejection.
- **Which choice should be blamed when one is inside another?** We name the one at which the two runs
  part. If the bank is charged after `card`, and after `invoice` only if the seller then agrees, that's
  the choice of `card` or `invoice`, though telling the bank of it wouldn't be enough. The alternative
  is to look for the innermost choice that has a conflict of its own.

## Rules that must always hold
1. If everyone follows their machine, nobody is left waiting for a message that will never come.
2. If everyone follows their machine, nobody reads a message that they don't expect, and no message
   is left unread at the end.
3. Every run that the description allows is accepted by all the monitors.
4. The monitors, taken together, allow no conversation that the description doesn't.
5. A description in which a role would have to act on a choice that it wasn't told about is rejected,
   with that role and two branches that it really can't tell apart.
6. A monitor that refuses an event stays as it was, and says exactly what it would have accepted.
7. Every description gets a protocol or a rejection, unless it's too large for the memory or nested too
   deeply for the stack.

## Other rules
- Only one of a description's problems is reported. Malformed steps come first, and then each role's
  unseen choices, in the order in which the roles are first mentioned. A race between a role's peers
  comes after that role's other doubts.
- Two branches may begin with the same label if they're addressed to different roles.
- A loop needn't have a way out. A role that such a loop goes on without is finished.
- An empty description is accepted, and has no roles.
- A monitor only orders its own role's events. Messages that share no role may happen in either order,
  whichever the description lists first.
- A machine may have several states that behave alike, since it isn't minimized.
- A role may be left waiting for as long as others choose to go round a loop, if it's needed whenever
  they leave it. That doesn't count as being stuck.
