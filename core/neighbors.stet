// Says what stands beside a node, so that a number can be read whole.

import ./layer { Layer, Node }

// What comes just before a node, in any of the readings that lead to it.
data Before { is_digit: Bool = false, is_digit_and_dot: Bool = false }

// A layer only links forward, so what's behind each node is worked out in one pass.
pub type Neighbors { before: List<Before> }

pub fn Neighbors.new(layer: Layer) -> Neighbors {
  var before = List.filled(layer.nodes.size, Before {})
  for at, node in layer.nodes {
    if is_digit(node) {
      before[layer.next(at)].is_digit = true
    } else if node.byte == '.' and before[at].is_digit {
      before[layer.next(at)].is_digit_and_dot = true
    }
  }

  Neighbors { before }
}

// Whether this is the second of two digits that have just one dot between them.
pub fn Neighbors.is_past_point(self, layer: Layer, at: Int) -> Bool {
  is_digit(layer.nodes[at]) and @before[at].is_digit_and_dot
}

// An escape's digits aren't part of a number.
fn is_digit(node: Node) -> Bool { node.byte.is_digit() and not node.is_inside_escape() }
