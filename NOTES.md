# Notes

## Rules that must always hold
1. If everyone follows their machine, nobody is left waiting for a message that will never come,
   nobody reads a message that they don't expect, and no message is left unread at the end.
2. The monitors accept every run that the description allows. Taken together, they allow no other
   conversation. Messages of different parts may cross, so two roles may see the parts interleaved
   differently.
3. A description in which a role would have to act on a choice that it wasn't told about is
   rejected, with that role and two branches that it really can't tell apart.
4. A machine says exactly what its monitor accepts. A monitor that refuses an event stays as it was,
   and says exactly what it would have accepted.
5. No part holds up another. Once a role has reached a side-by-side step, what it may do next in one
   part never depends on how far it has got in another. A machine's size adds up over the parts, and
   a role that's never in two parts at once has an ordinary machine.
6. A cast changes the roles' names, everywhere, and nothing else. No two roles ever share a name,
   even if they never exchange a message, so the other rules hold of a cast protocol too. The first
   protocol and its monitors stay as they were, and the time that a cast takes grows only in step
   with the size of the machines.
7. Every description gets a protocol or a rejection, unless it's too large for the memory or nested
   too deeply for the stack.
   - No protocol has a machine with more states than its limit. Raising the limit never changes a
     protocol that was accepted, and all that's proved holds whatever the limit.
   - Unless the machines are huge, the time to answer grows at most with the square of the
     description's size, whether it's accepted or rejected, and however its branches are ordered.
     1,000 roles and 7,000 messages take a few seconds. This needn't hold of the one shape that
     README.md says grows with the cube.

## Other rules
- Only one of a description's problems is reported. Malformed steps come first, and a repeat that
  leaves its part is reported as that, even if it also comes before its loop's first message. Then
  come each role's problems, in the order in which the roles are first mentioned. Of a role's unseen
  choice and its machine's size, it's whichever is met first. A race between its peers comes after
  both.
- Only one of a cast's problems is reported. Unknown roles come first, and the one that's named is
  the table's first. Of roles that would share a name, it's the first two that clash, in the order
  of `roles()`.
- The choice that's blamed is the one at which the two runs part, even if it's a choice inside that
  one that the role needs telling of.
- A role that's in several parts must know which side-by-side step has begun, even if two branches
  have steps that are written alike. A role that's in just one part needn't know when the step
  begins or ends.
- A loop needn't have a way out, and a role that such a loop goes on without is finished. In a
  branch that sends a part into an endless loop, a role stops after its own shares, and never takes
  its later steps.
- A role may be left waiting for as long as others choose to go round a loop, if it's needed
  whenever they leave it. That doesn't count as being stuck.
- Two branches may begin with the same label if they're addressed to different roles.
- An empty description is accepted, and has no roles.
- A monitor only orders its own role's events. Messages that share no role may happen in either
  order, whichever the description lists first.
- A machine may have several states that behave alike, since it isn't minimized. They all count
  toward the limit.
