// What it takes for a retelling not to panic.
part of retelling

spec fn Teller.can_tell(self, side: Alternative<Actor, Token>) -> Bool {
  @own.after(start, side.run) is not none
    and side.opening.label is :message(_)
    and @lanes.knows(side.opening.label)
    and if side.next is some(event) { @lanes.knows(lane.token_of(event)) } else { true }
}

spec fn Teller.is_sound(self, story: Story) -> Bool {
  story.node < @own.nodes.size
    and (every node in story.idle { node < @own.nodes.size })
    and @knows(story.tokens)
}

spec fn Teller.knows(self, tokens: [Token]) -> Bool {
  every token in tokens { @lanes.knows(token) }
}

spec fn Teller.knows_all_of(self, outlook: Outlook) -> Bool {
  @knows(outlook.run) and if outlook.next is some(token) { @lanes.knows(token) } else { true }
}

// Each node was reached from one that was found before it.
spec fn is_tree(lane: Lane, arrivals: Map<NodeId, EdgeId?>) -> Bool {
  every at in 0..arrivals.size {
    arrivals.key_at(at) < lane.nodes.size
      and if arrivals.value_at(at) is some(edge) {
        edge < lane.edges.size
          and arrivals.position(lane.edges[edge].source) is some(earlier)
          and earlier < at
      } else {
        true
      }
  }
}

spec fn are_labels(lane: Lane, tokens: [Token]) -> Bool {
  every token in tokens {
    any edge in lane.edges { edge.message.label == token }
  }
}
