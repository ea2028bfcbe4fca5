// What it takes for a lane to be a graph.
part of lane

spec fn is_numbered(message: Message<Actor, Token>, roles: Int, messages: Int) -> Bool {
  0 <= message.from < roles
    and 0 <= message.to < roles
    and message.label is :message(position)
    and position < messages
}

spec fn is_graph(earlier: [List<NodeId>], nodes: Int) -> Bool {
  earlier.size == nodes and every sources in earlier {
    every source in sources { source < nodes }
  }
}

spec fn Cue.is_within(self, nodes: Int) -> Bool {
  match self {
    :split(_, targets) => every target in targets { target < nodes }
    :join(_, _, target) | :hidden(target) => target < nodes
  }
}
