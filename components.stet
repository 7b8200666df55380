// Groups the nodes of a graph that each lead to all the others.
import graph

// Returns the number of each node's strongly connected component. `Graph.cycles` would do, but it
// has no claim that it finds any cycle. This is Kosaraju's method, from the parts that do have one.
pub fn number_components(node_count: Size, edges: [(Int, Int)]) -> List<Int> {
  claim terminates
  claim result.size == node_count

  // So the numbers on a cycle are all equal. That nodes only share a number if they're on one comes
  // from the order of the starts, and is only tested.
  claim never_rises(result, edges)

  leads_to = graph.Graph.from_edges(node_count, edges) else panic("there are at most 2^30 edges")
  starts = leads_to.reversed().postorder(List.filled_by(node_count, node => node)).reversed()
  var numbers = List.filled(node_count, starts.size), is_marked = List.filled(node_count, false)
  for number, start in starts {
    // A node with no number yet counts as the highest, and each pass numbers all that it can reach.
    invariant never_rises(numbers, edges)
    invariant every node in 0..node_count {
      if is_marked[node] { numbers[node] < number } else { numbers[node] == starts.size }
    }

    reached = leads_to.mark_reached(edit is_marked, [Int(start)], (_, _) => true)
    set_all(edit numbers, reached, number)
  }

  numbers
}

fn set_all(edit numbers: [Int], nodes: [u32], number: Int) {
  proved require every node in nodes { node < numbers.size }
  claim every node in nodes { numbers[node] == number }
  claim every at in 0..numbers.size {
    numbers[at] == (old numbers)[at] or any node in nodes { node == at }
  }

  for node in nodes { numbers[node] = number }
}

// No edge leads to a node with a higher number.
pub spec fn never_rises(numbers: [Int], edges: [(Int, Int)]) -> Bool {
  every edge in edges {
    0 <= edge.0 < numbers.size and 0 <= edge.1 < numbers.size and numbers[edge.1] <= numbers[edge.0]
  }
}
