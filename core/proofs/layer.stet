// What a layer's readings spell.

part of layer

// Whether the reading from `first` comes to `last`, which isn't the dead end.
pub spec fn Layer.leads(self, first: Int, last: Int) -> Bool {
  claim if result { dead_end < first <= last < @nodes.size }
  decreases @nodes.size - first

  if not (dead_end < first <= last < @nodes.size) { return false }
  first == last or (@next(first) != dead_end and @leads(@next(first), last))
}

// The bytes of the reading from `first` to `last`, with both of those.
pub spec fn Layer.text(self, first: Int, last: Int) -> [u8] {
  claim if @leads(first, last) {
    result.size >= 1
      and (result.size == 1) == (first == last)
      and result[0] == @byte(first)
      and result[result.size - 1] == @byte(last)
  }

  decreases @nodes.size - first

  if not @leads(first, last) { return [] }
  if first == last { [@byte(first)] } else { [@byte(first)] + @text(@next(first), last) }
}

pub proof fn join(layer: Layer, first: Int, middle: Int, last: Int) {
  require layer.leads(first, middle), layer.leads(middle, last)

  spec text = layer.text(first, last)
  spec size = layer.text(first, middle).size

  claim layer.leads(first, last)
  claim size <= text.size
    and text[..size] == layer.text(first, middle)
    and text[size - 1..] == layer.text(middle, last)

  decreases middle - first

  if first != middle { join(layer, layer.next(first), middle, last) }
}

// The node that holds one byte of a reading's text.
pub spec fn Layer.node_at(self, first: Int, last: Int, index: Int) -> Int {
  claim if @leads(first, last) and 0 <= index < @text(first, last).size {
    @leads(first, result) and @leads(result, last) and @text(first, result).size == index + 1
  }

  decreases index

  if index <= 0 or not @leads(first, last) {
    first
  } else {
    @node_at(@next(first), last, index - 1)
  }
}

// The first node from `at` on whose byte isn't in the set.
pub spec fn Layer.skipped(self, at: Int, set: AsciiSet) -> Int {
  claim 0 <= result < @nodes.size
  claim result == dead_end or (@leads(at, result) and not set.has(@byte(result)))
  claim every index in 0..@text(at, result).size - 1 { set.has(@text(at, result)[index]) }
  decreases @nodes.size - at

  if not (dead_end < at < @nodes.size) { return dead_end }
  if not set.has(@byte(at)) { return at }
  if @next(at) == dead_end { dead_end } else { @skipped(@next(at), set) }
}

pub spec fn is_gap(set: AsciiSet) -> Bool {
  set == chars.blanks or set == chars.group_gaps or set == chars.hex_gaps
}

// Whether every leap goes forward, and those from one node on are as `gap_end` works them out.
spec fn have_leaps_from(first: Int, nodes: [Node], leaps: [u32]) -> Bool {
  are_linked(nodes)
    and leaps.size == nodes.size
    and (every at, end in leaps { end == dead_end or at < end < nodes.size })
    and every at in max(first, 0)..nodes.size {
      if chars.hex_gaps.has(nodes[at].byte) { leaps[at] == gap_end(nodes, leaps, at) }
    }
}

// A leap passes over nothing but the gap that it starts in.
proof fn leap_is_in_gap(layer: Layer, at: Int, set: AsciiSet) {
  require is_gap(set), 0 <= at < layer.nodes.size, set.has(layer.byte(at))

  claim layer.skipped(layer.leaps[at], set) == layer.skipped(at, set)
  decreases layer.nodes.size - at

  gap = chars.narrowest_gap(layer.byte(at))
  first = layer.next(at)
  second = leap(layer.nodes, layer.leaps, first, gap)
  third = leap(layer.nodes, layer.leaps, second, gap)

  // Whatever is in the narrowest gap is in the set too.
  prove every byte: u8 {
    if gap.has(byte) { set.has(byte) }
  }

  prove layer.leaps[at] == leap(layer.nodes, layer.leaps, third, gap)
  prove layer.skipped(first, set) == layer.skipped(at, set)
  if gap.has(layer.byte(first)) { leap_is_in_gap(layer, first, set) }
  if gap.has(layer.byte(second)) { leap_is_in_gap(layer, second, set) }
  if gap.has(layer.byte(third)) { leap_is_in_gap(layer, third, set) }
}

pub proof fn skips_to(layer: Layer, first: Int, last: Int, set: AsciiSet) {
  require layer.leads(first, last), not set.has(layer.byte(last))
  require every index in 0..layer.text(first, last).size - 1 {
    set.has(layer.text(first, last)[index])
  }

  claim layer.skipped(first, set) == last
  decreases last - first

  if first != last { skips_to(layer, layer.next(first), last, set) }
}

// Where `next_unwrapped` goes.
pub spec fn Layer.hop(self, at: Int) -> Int {
  claim 0 <= result < @nodes.size
  claim result == dead_end or (at < result and @leads(at, result) and @leads(@next(at), result))

  if not (dead_end < at < @nodes.size) { return dead_end }
  next = @next(at)
  if chars.line_breaks.has(@byte(next)) { @skipped(next, chars.blanks) } else { next }
}

pub spec fn Layer.hops(self, at: Int, count: Int) -> Int {
  claim if 0 <= at < @nodes.size { 0 <= result < @nodes.size }
  claim if at == dead_end { result == dead_end }
  claim if count > 0 { result == dead_end or at < result }
  claim if count > 0 { result == @hop(@hops(at, count - 1)) }
  decreases count

  if count <= 0 { at } else { @hops(@hop(at), count - 1) }
}

// The bytes that some hops land on.
pub spec fn Layer.hopped(self, at: Int, count: Int) -> [u8] {
  claim result.size == max(count, 0)
  claim if 0 <= at < @nodes.size {
    every index in 0..count { result[index] == @byte(@hops(at, index + 1)) }
  }

  decreases count

  if count <= 0 { return [] }
  @hopped(at, count - 1) + [if 0 <= at < @nodes.size { @byte(@hops(at, count)) } else { 0 }]
}

// Hopping through a reading gives its text without the wraps.
pub proof fn hops_unwrap(layer: Layer, first: Int, last: Int) {
  require layer.leads(first, last)

  spec bare = unwrapped(layer.text(first, last))

  claim if not bare.is_empty() {
    layer.hops(first, bare.size - 1) == last
      and bare == [layer.byte(first)] + layer.hopped(first, bare.size - 1)
  }

  if not bare.is_empty() { hops_skip_wraps(layer, first, last) }
}

pub proof fn hops_are_unwrapped(layer: Layer, first: Int, count: Int) {
  require 0 <= first < layer.nodes.size, count >= 0, layer.hops(first, count) != dead_end
  require not is_blank(layer.byte(first)), not is_blank(layer.byte(layer.hops(first, count)))

  spec last = layer.hops(first, count)

  claim layer.leads(first, last)
  claim unwrapped(layer.text(first, last)) == [layer.byte(first)] + layer.hopped(first, count)

  hops_lead(layer, first, count)
  hops_skip_wraps(layer, first, last)
  size = without_wraps(layer.text(first, last), false).size
  hops_lead(layer, first, size - 1)
}

proof fn hops_lead(layer: Layer, first: Int, count: Int) {
  require 0 <= first < layer.nodes.size, count >= 0, layer.hops(first, count) != dead_end

  claim layer.leads(first, layer.hops(first, count))
  claim every fewer in 0..count { layer.hops(first, fewer) < layer.hops(first, count) }
  decreases count

  if count > 0 {
    hops_lead(layer, first, count - 1)
    join(layer, first, layer.hops(first, count - 1), layer.hops(first, count))
  }
}

proof fn hops_skip_wraps(layer: Layer, first: Int, last: Int) {
  require layer.leads(first, last), not is_line_break(layer.byte(first))
  require not is_blank(layer.byte(last))

  spec bare = without_wraps(layer.text(first, last), false)

  claim bare.size >= 1 and layer.hops(first, bare.size - 1) == last
  claim every index in 0..bare.size { bare[index] == layer.byte(layer.hops(first, index)) }

  decreases last - first

  if first != last {
    wrap_is_skipped(layer, layer.next(first), last)
    prove bare == [layer.byte(first)] + without_wraps(layer.text(layer.hop(first), last), false)
    hops_skip_wraps(layer, layer.hop(first), last)
  }
}

proof fn wrap_is_skipped(layer: Layer, first: Int, last: Int) {
  require layer.leads(first, last), not is_blank(layer.byte(last))

  spec after = layer.skipped(first, chars.blanks)

  claim layer.leads(after, last)
  claim without_wraps(layer.text(first, last), true)
    == without_wraps(layer.text(after, last), false)

  decreases last - first

  if is_blank(layer.byte(first)) { wrap_is_skipped(layer, layer.next(first), last) }
}
