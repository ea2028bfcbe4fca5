fn held(counts: [(NodeId, Size)]) -> Map<NodeId, BitSet> {
  Map.of(counts, ((node, count)) => (node, BitSet.of(List.filled_by(count, bit => bit))))
}

fn drained(edit agenda: Agenda) -> List<NodeId> {
  var nodes = List<NodeId>()
  while agenda.pop() is some(node) { nodes.push(node) }
  nodes
}

test "a round goes forward, then back to the fewest held up or the inner loop, and visits once" {
  held_up = held([(1, 2), (2, 1), (3, 2), (5, 1), (7, 1), (8, 1)])
  var agenda = Agenda(5)
  expect agenda.pop() == 5
  for node in [5, 1, 8, 2, 7, 3, 8, 5, 1] { agenda.add(from: 6, node, held_up[node]) }

  // Node 5 has had its visit, so it waits for the next round.
  expect drained(edit agenda) == [7, 8, 2, 3, 1, 5]
}
