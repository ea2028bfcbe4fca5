type Party = ann | bo | cy
type Word = yes | no | hello
type Steps = List<Step<Party, Word>>

// Lists each edge as its node, its label and its target.
fn arrows(steps: Steps) -> List<Text> {
  flow = build(steps)
  var lines = List<Text>()
  for id, node in flow.nodes {
    for exit in node.exits {
      edge = flow.edges[exit]
      lines.push("{id} {edge.message.label} {edge.target}")
    }
  }

  lines
}

fn complaint(steps: Steps) -> Text {
  _ = build(steps) catch e { return "{e}" }
  "none"
}

const hello: Step<Party, Word> = :message(:ann, :bo, :hello)

test "an empty description is just its end" {
  flow = build<Party, Word>([])
  expect flow.nodes.size == 1 and flow.roles().is_empty()
}

test "branches join again after their choice" {
  steps: Steps = [
    :choice(:bo, [
      Branch { to: :cy, label: :yes, steps: [hello] },
      Branch { to: :ann, label: :no },
    ]),
    hello,
  ]

  expect arrows(steps) == ["0 yes 1", "0 no 2", "1 hello 2", "2 hello 3"]
  expect build(steps).roles().keys() == [:bo, :cy, :ann]
}

test "a loop is left by reaching the end of its steps" {
  ask: Step<Party, Word> = :choice(:bo, [
    Branch { to: :ann, label: :no, steps: [:repeat("ask")] },
    Branch { to: :ann, label: :yes },
  ])

  expect arrows([hello, :loop("ask", [hello, ask]), hello])
    == ["0 hello 1", "1 hello 2", "2 no 1", "2 yes 3", "3 hello 4"]
}

test "a repeat goes to the nearest loop of its name" {
  expect arrows([:loop("a", [hello, :loop("b", [hello, :repeat("a")])])])
    == ["0 hello 1", "1 hello 0"]
  expect arrows([:loop("a", [hello, :loop("a", [hello, :repeat("a")])])])
    == ["0 hello 1", "1 hello 1"]
  expect arrows([:loop("a", [hello, :loop("b", [:repeat("a")])])]) == ["0 hello 0"]
}

test "a malformed description is refused, with the place of its flaw" {
  yes = Branch<Party, Word> { to: :bo, label: :yes }
  expect complaint([hello, :message(:cy, :cy, :no)])
    == "the step at [1] has a role send to itself (cy -> cy: no)"
  expect complaint([:choice(:bo, [yes])])
    == "the step at [0, 0] has a role send to itself (bo -> bo: yes)"
  expect complaint([:choice(:ann, [])]) == "the step at [0] is a choice with no branches"
  expect complaint([:choice(:ann, [yes, Branch { ..yes, to: :cy }, yes])])
    == "the step at [0, 2] begins as an earlier branch does (ann -> bo: yes)"
  expect complaint([:loop("a", [hello]), :repeat("a")])
    == `the step at [1] repeats "a", but isn't inside a loop of that name`
  expect complaint([hello, :loop("a", [:loop("b", []), :repeat("a")])])
    == `the step at [1, 1] repeats "a" before any message has been sent in it`
  expect complaint([:loop("a", [hello, :repeat("a"), hello])])
    == "the step at [0, 2] can never be reached"
  expect complaint([:loop("a", [:choice(:ann, [Branch { ..yes, steps: [:repeat("a")] }])]), hello])
    == "the step at [1] can never be reached"
}

test "a fork ties its parts to what follows, if they can all end" {
  reply: Step<Party, Word> = :message(:bo, :ann, :yes)
  steps: Steps = [:side_by_side([[hello, hello], [], [reply]]), hello]
  expect arrows(steps) == ["1 hello 2", "2 hello 4", "3 yes 6", "7 hello 8"]
  expect build(steps).forks is [Fork { node: 0, parts, next: some(7) }]
    and parts.map(each => (each.first, each.end)) == [(1, 4), (5, 5), (3, 6)]

  endless: Steps = [:side_by_side([[:loop("a", [hello, :repeat("a")])], [reply]])]
  expect build(endless).forks[0].next is none
}

test "parts may not share a queue, or repeat a loop that's outside them" {
  reply: Step<Party, Word> = :message(:bo, :ann, :yes)
  other: Step<Party, Word> = :message(:cy, :bo, :no)
  expect complaint([:side_by_side([[hello], [reply, hello]])])
    == "the step at [0, 1, 1] shares a queue with a part that runs beside it (ann -> bo: hello)"
  expect complaint([:loop("l", [hello, :side_by_side([[hello, :repeat("l")], [other]])])])
    == `the step at [0, 1, 0, 1] repeats "l", which is outside its part`
  expect complaint([:loop("l", [:side_by_side([]), :repeat("l")])])
    == `the step at [0, 1] repeats "l" before any message has been sent in it`
  expect complaint([:side_by_side([[:loop("l", [hello, :repeat("l")])], [other]]), other])
    == "the step at [1] can never be reached"
}
