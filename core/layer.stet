// Output with some number of encodings removed.
//
// What encoded text means depends on where a reader starts, and the text around a secret can't be
// trusted to say where that is. So a layer isn't a string. Each node is the byte that's read from
// one starting place, with a link to the node that's read after it. Readings that are out of step
// run side by side, and join where they fall into step.

part proofs/layer

import ./chars
import ./forms { is_blank, is_line_break, unwrapped, without_wraps }

// Which of the bytes that start in one outer node this is.
pub type Phase = u8 where it < 3

pub data Node {
  byte: u8,

  // How far ahead the next node is, or 0 if the reading ends here.
  step: u32 = 0,

  // Where the byte starts: a node of the layer outside this one, or else an offset in the output.
  source: Size,
  phase: Phase = 0,
  inside: Inside = :nothing,
}

// What a node is read from the middle of, as the A of %2A is.
pub type Inside =
  | nothing
  | percent_escape
  | backslash_escape
  | outer_escape  // The escape is in an outer layer.
  | unsure  // It follows a % that ends a line, which may be a wrapped escape's, or that of 100%.

pub fn Node.is_inside_escape(self) -> Bool { @inside is not :nothing | :unsure }

// Every reading ends at this node. It leads to itself, and its byte matches nothing.
pub const dead_end = 0

// Many readings can join one long gap, as in %20%20%20, so its nodes each have a leap to its end.
// A run of separators also ends at a line break, so its end is kept apart.
pub type Layer { pub readonly nodes: List<Node>, leaps: List<u32>, separator_ends: List<u32> }
  claim are_linked(@nodes)
  claim have_leaps_from(0, @nodes, @leaps)

// The nodes of an empty layer, which has only the dead end.
pub fn no_nodes() -> List<Node> { [Node { byte: 0, source: 0 }] }

pub spec fn are_linked(nodes: [Node]) -> Bool {
  nodes.size >= 1
    and nodes[dead_end].byte == 0
    and nodes[dead_end].step == 0
    and every at, node in nodes { at + node.step < nodes.size }
}

pub fn Layer.new(take nodes: List<Node> = no_nodes()) -> Layer {
  proved require are_linked(nodes)
  claim identical(result.nodes, old nodes)

  var leaps = List.filled(nodes.size, u32(dead_end))
  var separator_ends = List.filled(nodes.size, u32(dead_end))
  for at in reverse 1..nodes.size {
    invariant have_leaps_from(at, nodes, leaps)

    if not chars.hex_gaps.has(nodes[at].byte) { continue }

    leaps[at] = u32(gap_end(nodes, leaps, at))
    if nodes[at].step > 0 {
      separator_ends[at] = u32(leap(nodes, separator_ends, at + nodes[at].step, chars.separators))
    }
  }

  Layer { nodes, leaps, separator_ends }
}

// Where the narrowest kind of gap that a node can be in ends, given the leaps of the later nodes.
fn gap_end(nodes: [Node], leaps: [u32], at: Int) -> Int {
  gap = chars.narrowest_gap(nodes[at].byte)
  next = if nodes[at].step == 0 { dead_end } else { at + nodes[at].step }

  // Each leap lands on a wider kind of gap, or past them all, and there are three kinds.
  leap(nodes, leaps, leap(nodes, leaps, leap(nodes, leaps, next, gap), gap), gap)
}

fn leap(nodes: [Node], leaps: [u32], at: Int, gap: AsciiSet) -> Int {
  if gap.has(nodes[at].byte) { leaps[at] } else { at }
}

pub fn Layer.is_empty(self) -> Bool { @nodes.size == 1 }

pub fn Layer.byte(self, at: Int) -> u8 { @nodes[at].byte }

// An escape's digits aren't part of a number.
pub fn Layer.is_digit(self, at: Int) -> Bool {
  @byte(at).is_digit() and not @nodes[at].is_inside_escape()
}

pub fn Layer.next(self, at: Int) -> Int {
  step = @nodes[at].step
  if step == 0 { dead_end } else { at + step }
}

// The first node from `at` on whose byte isn't in the set, which is one of the kinds of gap.
pub fn Layer.skip(self, at: Int, set: AsciiSet) -> Int {
  proved require is_gap(set)
  claim result == @skipped(at, set)

  var node = at
  while set.has(@byte(node)) {
    invariant @skipped(node, set) == @skipped(at, set)
    decreases if node == dead_end { 0 } else { @nodes.size - node }

    proof leap_is_in_gap(self, node, set)
    node = @leaps[node]
  }

  node
}

// The first node from `at` on that isn't a separator.
pub fn Layer.skip_separators(self, at: Int) -> Int {
  leap(@nodes, @separator_ends, at, chars.separators)
}

// The node after this one, past a line break, if there's one, and the next line's indentation.
pub fn Layer.next_unwrapped(self, at: Int) -> Int {
  claim result == @hop(at)

  next = @next(at)
  if chars.line_breaks.has(@byte(next)) { @skip(next, chars.blanks) } else { next }
}

// Says what a node is inside, unless it's already known to be inside an escape.
pub fn Layer.mark(edit self, at: Int, inside: Inside) {
  claim reads_the_same(@nodes, old @nodes)

  if not @nodes[at].is_inside_escape() { @nodes[at].inside = inside }
}

pub fn Layer.clear_marks(edit self, inside: Inside) {
  for at in 0..@nodes.size {
    invariant reads_the_same(@nodes, old @nodes)

    if @nodes[at].inside == inside { @nodes[at].inside = :nothing }
  }
}

// Whether only the marks differ.
pub spec fn reads_the_same(nodes: [Node], others: [Node]) -> Bool {
  nodes.size == others.size
    and every at, node in nodes { node == Node { ..others[at], inside: node.inside } }
}

// The outermost layer of a part of the output, which has only one reading.
pub fn of_output(bytes: [u8], start: Int, end: Int) -> Layer {
  require 0 <= start <= end <= bytes.size
  claim result.is_part_of(bytes, start, end)

  var nodes = no_nodes()
  for source in start..end {
    nodes.push(Node { byte: bytes[source], step: if source + 1 < end { 1 } else { 0 }, source })
  }

  Layer(nodes)
}

pub spec fn Layer.is_part_of(self, bytes: [u8], start: Int, end: Int) -> Bool {
  0 <= start <= end <= bytes.size
    and @nodes.size == 1 + end - start
    and every at in 1..@nodes.size {
      @nodes[at].source == start + at - 1
        and @nodes[at].byte == bytes[start + at - 1]
        and @nodes[at].step == if at + 1 < @nodes.size { 1 } else { 0 }
    }
}
