// The search for a rival: examples with side-by-side steps, and then a slow model of it.
import random
import ../description { Branch, Step }
import ../flow
import ../tests/parted_samples
import ../tests/samples

type Steps = List<Step<Text, Text>>

const slow: Step<Text, Text> = :message("b", "c", "slow")
const ack: Step<Text, Text> = :message("c", "a", "ack")
const bye: Step<Text, Text> = :message("a", "c", "bye")
const other: Step<Text, Text> = :message("d", "e", "other")

// Whether a can overtake b's message "slow", which c awaits.
fn is_overtaken(steps: Steps) -> Bool {
  graph = flow.build(steps)
  roles = graph.roles()
  awaited = graph.edges.find_where(edge => edge.message.label == "slow") else panic("it's there")
  find_rivals(graph, roles, awaited, BitSet.of([position_in(roles, "a")])) == ["a"]
}

test "a rival that's held up in one part is free in another" {
  expect is_overtaken([slow, :side_by_side([[ack], [bye]])])
  expect not is_overtaken([slow, :side_by_side([[ack, bye], [other]])])
  expect not is_overtaken([slow, ack, :side_by_side([[other], [bye]])])
}

test "a rival that's held up in any part is held up after the step" {
  parts: List<Steps> = each([[ack], [other]], [[other], [ack]], [[], [:side_by_side([[ack], []])]])
  expect not is_overtaken([slow, :side_by_side(parts), bye])
  expect is_overtaken([slow, :side_by_side([[other], [:message("c", "d", "ack")]]), bye])
  expect is_overtaken([slow, :side_by_side([]), bye])
}

test "a role that's held up in one part holds nobody up from another until the step is over" {
  relay: Step<Text, Text> = :message("d", "a", "ack")
  hold: Step<Text, Text> = :message("c", "d", "ack")
  expect is_overtaken([slow, :side_by_side([[hold], [relay]]), bye])
  expect not is_overtaken([slow, :side_by_side([[other], [hold]]), relay, bye])
}

test "a part beside the awaited message doesn't wait for it, in any round" {
  expect is_overtaken([:side_by_side([[slow], [ack]]), bye])
  expect is_overtaken([:loop("l", [bye, :side_by_side([[slow], [ack]]), :repeat("l")])])
  expect not is_overtaken([:loop("l", [bye, :side_by_side([[slow, ack], [other]]), :repeat("l")])])
}

test "a rival has to be held up on every way to the step" {
  // The search first comes to the step by the branch that holds d up.
  again: Step<Text, Text> = :choice("b", [
    Branch { to: "e", label: "one", steps: [:message("c", "d", "ack"), :repeat("l")] },
    Branch { to: "e", label: "two", steps: [other, :repeat("l")] },
  ])

  parts: List<Steps> = [[:message("d", "a", "ack")], [other]]
  expect is_overtaken([:loop("l", [:side_by_side(parts), other, bye, slow, again])])
}

test "the order of the search doesn't change its verdict" (seed: u64) {
  var rng = random.new(seed)
  steps = if each(true, false) {
    samples.description(edit rng, each(samples.Kind.all))
  } else {
    parted_samples.description(edit rng, each(parted_samples.Kind.all))
  }

  graph = flow.build(steps) catch _ { return }
  roles = graph.roles()
  for awaited, edge in graph.edges {
    rivals = roles.keys().filter(role => not edge.message.involves(role) and rng.chance(0.7))
    senders = BitSet.of(rivals.map(role => position_in(roles, role)))
    expect (find_rivals(graph, roles, awaited, senders).size > 0)
      == is_plainly_overtaken(graph, awaited, senders)
  }
}

// Goes over all the nodes, again and again, until nothing changes.
fn is_plainly_overtaken(graph: Flow<Int, Int>, awaited: EdgeId, rivals: BitSet) -> Bool {
  roles = graph.roles()
  role = graph.edges[awaited].message.to
  var held_up = Map.of_pairs([(graph.edges[awaited].target, BitSet.of([position_in(roles, role)]))])
  loop {
    var arrivals = List<(NodeId, BitSet)>()
    for node, held in held_up {
      if graph.fork_at.get(node) is some(id) {
        (targets, waiting) =
          plainly_past_fork(graph.forks[id], node, held_up, awaited) else continue
        for target in targets { arrivals.push((target, waiting)) }
      }

      for exit in graph.nodes[node].exits {
        Edge { message, target, .. } = graph.edges[exit]
        sender = position_in(roles, message.from)
        if message.to == role and rivals.has(sender) and not held.has(sender) { return true }

        var waiting = held
        if held.has(sender) { waiting.add(position_in(roles, message.to)) }
        arrivals.push((target, waiting))
      }
    }

    before = held_up.map((_, held) => held.count())
    for (node, waiting) in arrivals {
      if not waiting.has_all(rivals) { held_up.get_or_insert(node, waiting).retain_all(waiting) }
    }

    if held_up.map((_, held) => held.count()) == before { return false }
  }
}

// Returns where a fork's node or a part's end leads, and who is held up there.
fn plainly_past_fork(
  fork: Fork,
  node: NodeId,
  held_up: Map<NodeId, BitSet>,
  awaited: EdgeId,
) -> (List<NodeId>, BitSet)? {
  var waiting = held_up[node]
  if node == fork.node and fork.parts.size > 0 {
    return (fork.parts.map(own => own.first), waiting)
  }

  next = try fork.next
  if fork.parts.first_where(own => own.edges.has(awaited)) is some(own) {
    return ([next], try held_up.get(own.end))
  }

  for own in fork.parts { waiting.add_all(try held_up.get(own.end)) }
  ([next], waiting)
}
