// What a layer's readings spell.

part of layer

// Whether the reading from `first` comes to `last`, which isn't the dead end.
pub spec fn Layer.leads(self, first: Int, last: Int) -> Bool {
  claim if result { dead_end < first <= last < @nodes.size }
  decreases @nodes.size - first

  if not (dead_end < first <= last < @nodes.size) { return false }
  first == last or (@next(first) != dead_end and @leads(@next(first), last))
}

// The bytes of the reading from `first` to `last`, with both of those.
pub spec fn Layer.text(self, first: Int, last: Int) -> [u8] {
  claim if @leads(first, last) {
    result.size >= 1
      and (result.size == 1) == (first == last)
      and result[0] == @byte(first)
      and result[result.size - 1] == @byte(last)
  }

  decreases @nodes.size - first

  if not @leads(first, last) { return [] }
  if first == last { [@byte(first)] } else { [@byte(first)] + @text(@next(first), last) }
}

pub proof fn join(layer: Layer, first: Int, middle: Int, last: Int) {
  require layer.leads(first, middle), layer.leads(middle, last)

  spec text = layer.text(first, last)
  spec size = layer.text(first, middle).size

  claim layer.leads(first, last)
  claim size <= text.size
    and text[..size] == layer.text(first, middle)
    and text[size - 1..] == layer.text(middle, last)

  decreases middle - first

  if first != middle { join(layer, layer.next(first), middle, last) }
}

// The node that holds one byte of a reading's text.
pub spec fn Layer.node_at(self, first: Int, last: Int, index: Int) -> Int {
  claim if @leads(first, last) and 0 <= index < @text(first, last).size {
    @leads(first, result) and @leads(result, last) and @text(first, result).size == index + 1
  }

  decreases index

  if index <= 0 or not @leads(first, last) {
    first
  } else {
    @node_at(@next(first), last, index - 1)
  }
}

// The first node from `at` on whose byte isn't in the set.
pub spec fn Layer.skipped(self, at: Int, set: AsciiSet) -> Int {
  claim 0 <= result < @nodes.size
  claim result == dead_end or (@leads(at, result) and not set.has(@byte(result)))
  claim every index in 0..@text(at, result).size - 1 { set.has(@text(at, result)[index]) }
  decreases @nodes.size - at

  if not (dead_end < at < @nodes.size) { return dead_end }
  if not set.has(@byte(at)) { return at }
  if @next(at) == dead_end { dead_end } else { @skipped(@next(at), set) }
}

pub proof fn skips_to(layer: Layer, first: Int, last: Int, set: AsciiSet) {
  require layer.leads(first, last), not set.has(layer.byte(last))
  require every index in 0..layer.text(first, last).size - 1 {
    set.has(layer.text(first, last)[index])
  }

  claim layer.skipped(first, set) == last
  decreases last - first

  if first != last { skips_to(layer, layer.next(first), last, set) }
}

// Where `next_unwrapped` goes.
pub spec fn Layer.hop(self, at: Int) -> Int {
  claim 0 <= result < @nodes.size
  claim result == dead_end or (at < result and @leads(at, result) and @leads(@next(at), result))

  if not (dead_end < at < @nodes.size) { return dead_end }
  next = @next(at)
  if chars.line_breaks.has(@byte(next)) { @skipped(next, chars.blanks) } else { next }
}
