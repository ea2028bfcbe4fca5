import random { Rng }
import ../description { Branch, Step }
import ../flow

type Steps = List<Step<Int, Int>>

const role = 0
const helper = 1
const peers: List<Int> = [2, 3, 4, 5, 6]

// One of the peers writes to the role. Then, a few times, the role holds up either some of them or
// a helper, who writes to some of them, who write to the role again.
fn near_misses(edit rng: Rng) -> Steps {
  asks =
    peers.map(peer => Branch<Int, Int> { to: peer, label: 0, steps: [:message(peer, role, 0)] })
  var steps: Steps = [:choice(8, asks)]
  for _ in 0..rng.between(1, 3) {
    held = rng.sample(peers, rng.between(3, 5))
    steps.push(:choice(role, [
      Branch { to: 7, label: 0, steps: held.map(peer => :message(role, peer, 0)) },
      Branch { to: helper, label: 0 },
    ]))

    for peer in rng.sample(held, rng.between(1, 2)) {
      steps.append([:message(helper, peer, 0), :message(peer, role, 1)])
    }
  }

  steps
}

test "searching states in groups finds the race that searching each in turn does" (seed: u64) {
  var rng = random.new(seed)
  graph = flow.build(near_misses(edit rng))
  roles = graph.roles()

  // In each state, the role awaits some of the peers' first messages.
  firsts: List<EdgeId> =
    peers.filter_map(peer => graph.edges.find_where(edge => edge.message.from == peer))
  states = List.filled_by(rng.below(10), _ => rng.sample(firsts, rng.between(1, 3)).sorted())

  expected = states.find_where(edges => first_loser(graph, roles, edges) is not none)
  race = find_race(graph, roles, states)
  expect race?.0 == expected
  if race is some((id, (awaited, _))) {
    expect first_loser(graph, roles, states[id]) is some(edge) and awaited == :event_at(edge)
  }
}

fn first_loser(graph: Flow<Int, Int>, roles: Set<Int>, edges: [EdgeId]) -> EdgeId? {
  senders = BitSet.of(edges.map(edge => position_in(roles, graph.edges[edge].message.from)))
  edges.first_where(edge => overtaking.find_rivals(graph, roles, edge, senders).size > 0)
}
