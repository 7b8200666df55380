type Node = Int where 0 <= it < 7

// Whether each node leads to each other one, or is that one.
fn paths(node_count: Int, edges: [(Int, Int)]) -> List<List<Bool>> {
  var leads = List.filled_by(node_count, from => List.filled_by(node_count, to => from == to))
  for (from, to) in edges { leads[from][to] = true }
  for via in 0..node_count {
    for from in 0..node_count {
      for to in 0..node_count {
        if leads[from][via] and leads[via][to] { leads[from][to] = true }
      }
    }
  }

  leads
}

fn expect_the_components(node_count: Int, edges: [(Int, Int)]) {
  numbers = number_components(node_count, edges)
  leads = paths(node_count, edges)
  for a in 0..node_count {
    for b in 0..node_count {
      expect (numbers[a] == numbers[b]) == (leads[a][b] and leads[b][a])
    }
  }
}

test "two nodes share a number just when each leads to the other" (edges: List<(Node, Node)>) {
  expect_the_components(7, edges.map(((from, to)) => (Int(from), Int(to))))
}

test "the components are right in every graph on four nodes" {
  var pairs = List<(Int, Int)>()
  for from in 0..4 {
    for to in 0..4 {
      if from != to { pairs.push((from, to)) }
    }
  }

  for chosen in 0..4096 {
    var edges = List<(Int, Int)>()
    for bit, pair in pairs {
      if ((chosen >> bit) & 1) == 1 { edges.push(pair) }
    }

    expect_the_components(4, edges)
  }
}
