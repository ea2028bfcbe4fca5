// The nodes that the search for a race has yet to visit, and the order in which it takes them.
//
// Any order gives the same verdict, but a bad one searches most of the graph again for each branch
// or each loop. So the search goes in rounds, and visits a node at most once in each. Whatever it
// learns of a node after that is passed on all together, in the next round.
import bitset { BitSet }
import ../flow { NodeId }

pub type Agenda {
  this_round: Round = Round {},
  next_round: Round = Round {},
  is_first_round: Bool = true,

  // A node may be listed many times in a round. It's passed over once it's among these.
  visited: BitSet = BitSet(),
}

type Round {
  // Nodes that were reached by going forward. These come first.
  ahead: Heap<NodeId> = Heap(),
  repeats: Heap<Repeat> = Heap(),
}

// A loop's start, which was reached by going back, and how many roles were held up there.
data Repeat { node: NodeId, held: Size = 0 }

// Nodes are numbered as they're written, so this finishes all of a choice's branches before it goes
// past their join.
fn is_earlier(one: NodeId, other: NodeId) -> Bool { one < other }

// Going round a loop holds up no fewer roles, so the start with the fewest is the least likely to
// need another visit. Otherwise an inner loop goes first, since it may lead to the outer one's
// start.
fn is_repeated_sooner(one: Repeat, other: Repeat) -> Bool {
  (one.held, other.node) < (other.held, one.node)
}

internal fn Agenda.new(first: NodeId) -> Agenda {
  claim every node: NodeId { result.has(node) == (node == first) }

  var agenda = Agenda {}
  agenda.this_round.ahead.push(first, is_earlier)
  agenda
}

pub spec fn Agenda.has(self, node: NodeId) -> Bool {
  @next_round.lists(node) or (@this_round.lists(node) and not @visited.has(node))
}

spec fn Round.lists(self, node: NodeId) -> Bool {
  @ahead.items().has(node) or any repeat in @repeats.items() { repeat.node == node }
}

// How many entries there are, including those that will be passed over.
pub spec fn Agenda.entries(self) -> Int { @this_round.entries() + @next_round.entries() }

spec fn Round.entries(self) -> Int { @ahead.size + @repeats.size }

// Adds a node that the search has come to from another. `held` is who is held up there.
internal fn Agenda.add(edit self, from: NodeId, node: NodeId, held: BitSet) {
  claim never panics
  claim terminates
  claim every other: NodeId { @has(other) == (other == node or (old self).has(other)) }
  claim @entries() == (old self).entries() + 1

  is_late = @visited.has(node)
  edit round = if is_late { @next_round } else { @this_round }
  if from < node {
    round.ahead.push(node, is_earlier)
  } else if @is_first_round and not is_late {
    round.repeats.push(Repeat { node, held: held.count() }, is_repeated_sooner)
  } else {
    // After the first round, going by the counts can take a round for each nested loop.
    round.repeats.push(Repeat { node }, is_repeated_sooner)
  }
}

internal fn Agenda.pop(edit self) -> NodeId? {
  claim never panics
  claim terminates
  claim if result is some(node) { (old self).has(node) and @entries() < (old self).entries() }
  claim every node: NodeId { node == result or @has(node) == (old self).has(node) }
  claim if result is none {
    every node: NodeId { not @has(node) }
  }

  loop {
    invariant @entries() <= (old self).entries()
    invariant every node: NodeId { @has(node) == (old self).has(node) }
    decreases (@entries(), @next_round.entries())

    node = @this_round.ahead.pop(is_earlier) else @this_round.repeats.pop(is_repeated_sooner)?.node
    if node is some(id) {
      if @visited.add(id) { return id }
    } else if @next_round.ahead.is_empty() and @next_round.repeats.is_empty() {
      return none
    } else {
      swap(edit @this_round, edit @next_round)
      @is_first_round = false
      @visited.clear()
    }
  }
}
