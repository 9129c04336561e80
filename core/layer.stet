// Output with some number of encodings removed.
//
// What encoded text means depends on where a reader starts, and the text around a secret can't be
// trusted to say where that is. So a layer isn't a string. Each node is the byte that's read from
// one starting place, with a link to the node that's read after it. Readings that are out of step
// run side by side, and join where they fall into step.

import ./chars

// Which of the bytes that start in one outer node this is.
pub type Phase = u8 where it < 3

pub data Node {
  byte: u8,

  // How far ahead the next node is, or 0 if the reading ends here.
  step: u32 = 0,

  // Where the byte starts: a node of the layer outside this one, or else an offset in the output.
  source: Size,
  phase: Phase = 0,
  inside: Inside = :nothing,
}

// What a node is read from the middle of, as the A of %2A is.
pub type Inside =
  | nothing
  | percent_escape
  | backslash_escape
  | outer_escape  // The escape is in an outer layer.
  | unsure  // It follows a % that ends a line, which may be a wrapped escape's, or that of 100%.

pub fn Node.is_inside_escape(self) -> Bool { @inside is not :nothing | :unsure }

// Every reading ends at this node. It leads to itself, and its byte matches nothing.
pub const dead_end = 0

pub data Layer { nodes: List<Node> = [Node { byte: 0, source: 0 }] }

pub fn Layer.is_empty(self) -> Bool { @nodes.size == 1 }

pub fn Layer.byte(self, at: Int) -> u8 { @nodes[at].byte }

pub fn Layer.next(self, at: Int) -> Int {
  step = @nodes[at].step
  if step == 0 { dead_end } else { at + step }
}

// The first node from `at` on whose byte isn't in the set.
pub fn Layer.skip(self, at: Int, set: AsciiSet) -> Int {
  var node = at
  while set.has(@byte(node)) { node = @next(node) }
  node
}

// The node after this one, past a line break, if there's one, and the next line's indentation.
pub fn Layer.next_unwrapped(self, at: Int) -> Int {
  next = @next(at)
  if chars.line_breaks.has(@byte(next)) { @skip(next, chars.blanks) } else { next }
}

// The outermost layer of a part of the output, which has only one reading.
pub fn of_output(bytes: [u8], start: Int, end: Int) -> Layer {
  var layer = Layer {}
  for source in start..end {
    layer.nodes.push(Node {
      byte: bytes[source],
      step: if source + 1 < end { 1 } else { 0 },
      source,
    })
  }

  layer
}
