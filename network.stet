// Participants who follow their machines, each at its own pace, with a queue from each to each.
// Only claims use this. There's no limit on the roles, the queues or the number of moves.
part proofs/queues, proofs/fitting, proofs/progress

import ./conflict { suits }
import ./conversation { Protocol }
import ./description { Message, Name, Step }
import ./flow { Edge, Flow, start }
import ./machine { Event }
import ./race/overtaking { cannot_overtake, overtakes, waits_for }
import ./runs { Run, events_of }
import ./view

// Whatever happens, each role's machine accepts all that the role has sent and read.
pub spec fn has_no_surprises<Role: Name, Label: Name>(protocol: Protocol<Role, Label>) -> Bool {
  every past: Execution<Role, Label> {
    every role: Role {
      if is_execution(protocol, past.moves) { protocol.accepts(role, history(role, past.moves)) }
    }
  }
}

// If nobody can move, everyone has finished and every message has been read.
pub spec fn never_deadlocks<Role: Name, Label: Name>(protocol: Protocol<Role, Label>) -> Bool {
  every past: Execution<Role, Label> {
    every role: Role {
      if is_execution(protocol, past.moves) and is_at_rest(protocol, past.moves) {
        is_finished(protocol, past.moves, role) and is_all_read(past.moves)
      }
    }
  }
}

// Nor is one role or one message left behind while the others carry on.
pub spec fn never_sticks<Role: Name, Label: Name>(protocol: Protocol<Role, Label>) -> Bool {
  every past: Execution<Role, Label> {
    every role: Role {
      if is_execution(protocol, past.moves) { can_go_on(protocol, past.moves, role) }
    }
  }
}

// Whatever happens is part of one run that the description allows.
pub spec fn keeps_to<Role: Name, Label: Name>(
  protocol: Protocol<Role, Label>,
  steps: [Step<Role, Label>],
) -> Bool {
  every past: Execution<Role, Label> {
    if is_execution(protocol, past.moves) {
      any run: Run<Role, Label> {
        runs.allows(steps, run.messages) and fits(past.moves, run.messages)
      }
    }
  }
}

// What each role has done is the beginning of its part of the run.
pub spec fn fits<Role: Name, Label: Name>(
  moves: [Move<Role, Label>],
  run: [Message<Role, Label>],
) -> Bool {
  every role: Role { history(role, moves).is_prefix_of(events_of(role, run)) }
}

// There's a way to go on in which every message is read, and the role moves again unless it has
// finished.
pub spec fn can_go_on<Role: Name, Label: Name>(
  protocol: Protocol<Role, Label>,
  past: [Move<Role, Label>],
  role: Role,
) -> Bool {
  any future: Execution<Role, Label> {
    continues(protocol, past, future.moves)
      and is_all_read(future.moves)
      and (is_finished(protocol, past, role)
        or history(role, future.moves).size > history(role, past).size)
  }
}

pub spec fn continues<Role: Name, Label: Name>(
  protocol: Protocol<Role, Label>,
  past: [Move<Role, Label>],
  future: [Move<Role, Label>],
) -> Bool {
  past.is_prefix_of(future) and is_execution(protocol, future)
}

pub spec fn is_at_rest<Role: Name, Label: Name>(
  protocol: Protocol<Role, Label>,
  past: [Move<Role, Label>],
) -> Bool {
  every move: Move<Role, Label> { not may_make(protocol, past, move) }
}

pub spec fn is_finished<Role: Name, Label: Name>(
  protocol: Protocol<Role, Label>,
  past: [Move<Role, Label>],
  role: Role,
) -> Bool {
  every event: Event<Role, Label> { not protocol.accepts(role, history(role, past) + [event]) }
}

pub spec fn is_all_read<Role: Name, Label: Name>(moves: [Move<Role, Label>]) -> Bool {
  every from: Role {
    every to: Role { first_unread(from, to, moves) is none }
  }
}

pub spec data Move<Role, Label> { role: Role, event: Event<Role, Label> }

// Everyone's moves, in the order in which they happen.
pub spec data Execution<Role, Label> { moves: List<Move<Role, Label>> }

pub spec fn is_execution<Role: Name, Label: Name>(
  protocol: Protocol<Role, Label>,
  moves: [Move<Role, Label>],
) -> Bool {
  last = moves.last() else return true
  earlier = moves[..moves.size - 1]
  is_execution(protocol, earlier) and may_make(protocol, earlier, last)
}

// A role sends anything that its machine allows. It reads whatever is first in the queue from a
// peer that it's waiting for, without peeking, so nothing here says that its machine will accept
// that.
pub spec fn may_make<Role: Name, Label: Name>(
  protocol: Protocol<Role, Label>,
  past: [Move<Role, Label>],
  move: Move<Role, Label>,
) -> Bool {
  own = history(move.role, past)
  match move.event {
    :send(_, _) => protocol.accepts(move.role, own + [move.event])
    :receive(peer, label) => first_unread(peer, move.role, past) == label
      and any awaited: Move<Role, Label> {
        awaited.event is :receive(from, _)
          and from == peer
          and protocol.accepts(move.role, own + [awaited.event])
      }
  }
}

// The head of the queue from one role to another.
pub spec fn first_unread<Role: Name, Label: Name>(
  from: Role,
  to: Role,
  moves: [Move<Role, Label>],
) -> Label? {
  sent_to(to, history(from, moves)).get(read_from(from, history(to, moves)).size)
}

pub spec fn history<Role: Name, Label: Name>(
  role: Role,
  moves: [Move<Role, Label>],
) -> [Event<Role, Label>] {
  last = moves.last() else return []
  earlier = history(role, moves[..moves.size - 1])
  if last.role == role { earlier + [last.event] } else { earlier }
}

pub spec fn sent_to<Role: Name, Label: Name>(peer: Role, events: [Event<Role, Label>]) -> [Label] {
  last = events.last() else return []
  earlier = sent_to(peer, events[..events.size - 1])
  if last is :send(to, label) and to == peer { earlier + [label] } else { earlier }
}

pub spec fn read_from<Role: Name, Label: Name>(
  peer: Role,
  events: [Event<Role, Label>],
) -> [Label] {
  last = events.last() else return []
  earlier = read_from(peer, events[..events.size - 1])
  if last is :receive(from, label) and from == peer { earlier + [label] } else { earlier }
}
