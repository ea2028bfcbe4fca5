// What a description means, worked out by reading its steps. It shares no code with the package.
import conversation { Event, Message, Step }
import ./samples { Steps }

// Every point that a conversation can reach, with the messages that may come next and the points
// that they lead to. It starts at 0.
pub data Meaning { moves: List<List<(Message<Int, Int>, Size)>> }

// What's left to do, as a stack. A loop stays below its steps, so that a repeat can find it. Parts
// that are under way each have a stack of their own.
type Task = run(Step<Int, Int>) | leave(Text, Steps) | interleave(List<List<Task>>)

pub fn of(steps: Steps) -> Meaning {
  var points = Set<List<Task>>(), meaning = Meaning { moves: [] }
  points.add(tasks_for(steps))
  while meaning.moves.size < points.size {
    var moves = List<(Message<Int, Int>, Size)>()
    for (message, rest) in next_moves(points.key_at(meaning.moves.size)) {
      points.add(rest)
      moves.push((message, points.position(rest) else panic("it was just added")))
    }

    meaning.moves.push(moves)
  }

  meaning
}

fn tasks_for(steps: Steps) -> List<Task> { steps.reversed().map(step => Task.run(step)) }

fn next_moves(take stack: List<Task>) -> List<(Message<Int, Int>, List<Task>)> {
  var rest = stack
  while rest.pop() is some(task) {
    match task {
      :leave(_, _) => {}
      :run(:message(from, to, label)) => return [(Message { from, to, label }, rest)]
      :run(:choice(from, branches)) => return branches.map(branch => {
        (Message { from, to: branch.to, label: branch.label }, rest + tasks_for(branch.steps))
      })
      :run(:loop(name, body)) => {
        rest.push(:leave(name, body))
        rest += tasks_for(body)
      }
      :run(:repeat(name)) => loop {
        below = rest.pop() else panic("a repeat is inside its loop")
        if below is :leave(other, body) and other == name {
          rest.push(:run(:loop(name, body)))
          break
        }
      }
      :run(:side_by_side(parts)) => rest.push(:interleave(parts.map(steps => tasks_for(steps))))
      :interleave(stacks) => {
        var moves = List<(Message<Int, Int>, List<Task>)>()
        for index, own in stacks {
          for (message, after) in next_moves(own) {
            var moved = stacks
            moved[index] = after
            moves.push((message, rest + [:interleave(moved)]))
          }
        }

        if not moves.is_empty() { return moves }
      }
    }
  }

  []
}

// Returns where a run leads, or none if the description doesn't allow it.
pub fn Meaning.after(self, run: [Message<Int, Int>]) -> Size? {
  var point: Size = 0
  for message in run {
    point = (try @moves[point].first_where(move => move.0 == message)).1
  }

  point
}

// Returns every message that can be sent from a point on.
pub fn Meaning.messages_from(self, start: Size) -> List<Message<Int, Int>> {
  var points = Set.of([start]), messages = List<Message<Int, Int>>(), done = 0
  while done < points.size {
    for (message, next) in @moves[points.key_at(done)] {
      messages.push(message)
      points.add(next)
    }

    done += 1
  }

  messages
}

pub fn events_of(role: Int, run: [Message<Int, Int>]) -> List<Event<Int, Int>> {
  var events = List<Event<Int, Int>>()
  for message in run {
    if message.from == role { events.push(:send(message.to, message.label)) }
    if message.to == role { events.push(:receive(message.from, message.label)) }
  }

  events
}
