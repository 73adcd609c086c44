// Puts each category after its parents, or else finds a loop. `graph` has such a sort too, but it
// claims nothing about the cycle that it fails with.

import graph { Graph }
import ./shape { are_distinct }

// Each of these has the next as a parent, and the last has the first.
pub data Loop { nodes: List<Size> }

type Mark = unseen | on_path | placed

// Returns all the nodes of a graph whose edges lead to parents, with each one after its parents.
pub fn parents_first(upward: Graph) -> List<Size> fails Loop {
  proved require is_closed(upward)
  claim terminates
  claim never panics
  claim if succeeds { are_parents_first(upward, result) }
  claim if succeeds {
    every node in 0..upward.node_count { result.has(node) }
  }

  claim if fails Loop { nodes } { is_ring(upward, nodes) }

  var marks = List.filled(upward.node_count, Mark.unseen), order = List<Size>()
  for start in 0..upward.node_count {
    if marks[start] is :unseen { place(upward, start, edit marks, edit order) }
  }

  order
}

// Adds `start` to the order, after whatever is above it and isn't there yet.
fn place(upward: Graph, start: Size, edit marks: List<Mark>, edit order: List<Size>) fails Loop {
  proved require start < marks.size and marks.size == upward.node_count and marks[start] is :unseen
  proved require are_marked(marks, order, []) and are_parents_first(upward, order)
  proved require is_closed(upward)
  claim terminates
  claim never panics
  claim marks.size == upward.node_count
  claim if succeeds {
    are_marked(marks, order, []) and are_parents_first(upward, order)
  }

  claim if succeeds {
    every node, mark in old marks {
      if mark is :placed or node == start { marks[node] is :placed }
    }
  }

  claim if fails Loop { nodes } { is_ring(upward, nodes) }

  // For each category on the way up, `checked` is how many of its parents are known to be placed.
  var path: List<Size> = [start], checked: List<Size> = [0]
  marks[start] = :on_path
  while path.last() is some(node) {
    decreases (marks.count(mark => mark is :unseen), path.size, parents_left(upward, path, checked))
    invariant marks.size == upward.node_count and checked.size == path.size
    invariant are_marked(marks, order, path)
    invariant are_parents_first(upward, order)
    invariant is_path(upward, path)
    invariant marks[start] is not :unseen

    invariant every at, each in path {
      every k, parent in upward.successors(each) { k >= checked[at] or order.has(parent) }
    }

    parents = upward.successors(node)
    next = checked[path.size - 1]
    if next >= parents.size {
      marks[node] = :placed
      order.push(node)
      _ = path.pop()
      _ = checked.pop()
      continue
    }

    parent: Size = parents[next]
    match marks[parent] {
      :placed => checked[path.size - 1] += 1
      :unseen => {
        marks[parent] = :on_path
        path.push(parent)
        checked.push(0)
      }
      :on_path => {
        from = path.find(parent) else panic("it's marked as being on the path")
        fail Loop { nodes: copy path[from..] }
      }
    }
  }
}

// Whether every edge leads to one of the graph's own nodes.
spec fn is_closed(upward: Graph) -> Bool {
  every node in 0..upward.node_count {
    every parent in upward.successors(node) { parent < upward.node_count }
  }
}

pub spec fn is_link(upward: Graph, child: Int, parent: Int) -> Bool {
  0 <= child < upward.node_count and any each in upward.successors(child) { Int(each) == parent }
}

// Whether each node has the next as a parent, and none is there twice.
spec fn is_path(upward: Graph, nodes: [Size]) -> Bool {
  are_distinct(nodes)
    and (every node in nodes { node < upward.node_count })
    and every at in 1..nodes.size { is_link(upward, nodes[at - 1], nodes[at]) }
}

pub spec fn is_ring(upward: Graph, nodes: [Size]) -> Bool {
  is_path(upward, nodes) and nodes.size > 0 and is_link(upward, nodes[nodes.size - 1], nodes[0])
}

// Whether each node comes after all of its parents, and none is there twice.
pub spec fn are_parents_first(upward: Graph, order: [Size]) -> Bool {
  are_distinct(order) and every at, node in order {
    node < upward.node_count and every parent in upward.successors(node) {
      any earlier in 0..at { order[earlier] == Int(parent) }
    }
  }
}

spec fn are_marked(marks: [Mark], order: [Size], path: [Size]) -> Bool {
  every node, mark in marks {
    (mark is :placed) == order.has(node) and (mark is :on_path) == path.has(node)
  }
}

// How many parents of the path's last category are still to be looked at.
spec fn parents_left(upward: Graph, path: [Size], checked: [Size]) -> Int {
  node = path.last() else return 0
  if node >= upward.node_count { return 0 }
  max(upward.successors(node).size - (checked.last() else 0), 0)
}
