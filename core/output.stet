// What a test's program wrote, and where each write began.

import ./framing { EmptyDelimiter, Framing }
import ./span { Span }

// All that was written to each named destination, such as a log or a reply, and how it's framed.
pub type Output { streams: Map<Text, Stream>, declarations: Map<Text, List<List<Framing>>> }

// The writes to one destination, joined, so that a search can't tell how they were cut.
pub type Stream { pub readonly bytes: List<u8> = [], write_ends: List<Size> = [] }
  claim every i in 0..@write_ends.size {
    every j in 0..i { @write_ends[j] <= @write_ends[i] }
  }
  claim @bytes.size == (@write_ends.last() else 0)

// The bytes from `start` up to `end` of one write. A destination's writes are numbered from 0.
pub data WriteRange { write: Size, start: Size, end: Size }

pub fn Output.new() -> Output { Output { streams: Map(), declarations: Map() } }

// Records one write, which may be text or any bytes.
pub fn Output.write(edit self, destination: Str, bytes: [u8]) {
  // Only the bytes and their order count, so it doesn't matter where one write ends.
  claim @bytes(destination) == some(((old self).bytes(destination) else []) + bytes)
  claim every other: Text {
    other == destination or @bytes(other) == (old self).bytes(other)
  }

  // Every write gets the next number, even an empty one, and the earlier ones keep theirs.
  claim every name: Text {
    @write_ends(name)
      == (old self).write_ends(name)
        + if name == destination { [(@bytes(name) else []).size] } else { [] }
  }

  claim identical(@declarations, old @declarations)

  @streams.get_or_insert(destination, Stream {}).add(bytes)
}

// Has a search look across some framings of a destination, from the outside in. This may come
// before or after the writes, and each of a destination's declarations is searched by itself.
pub fn Output.declare(edit self, destination: Str, framings: [Framing]) fails EmptyDelimiter {
  claim fails == any it in framings {
    it is :records(opening, closing) and (opening == "" or closing == "")
  }

  // It's searched from now on, along with all that were before, and no output changes.
  claim if succeeds and framings.size > 0 { is_sought(self, destination, framings) }
  claim every name: Text {
    every earlier: List<Framing> {
      if is_sought(old self, name, earlier) { is_sought(self, name, earlier) }
    }
  }

  claim identical(@streams, old @streams)

  if framings.any(framing.has_empty_delimiter) { fail EmptyDelimiter {} }
  if framings is [] | [:dump] { return }  // Those are searched anyway.

  @declarations.get_or_insert(destination, []).push_unique(framings)
}

// All that was written to a destination. A finding's offsets count from the start of this.
pub fn Output.bytes(self, destination: Str) -> [u8]? { (try @streams.get(destination)).bytes }

spec fn Output.write_ends(self, destination: Str) -> [Size] {
  if @streams.get(destination) is some(stream) { stream.write_ends } else { [] }
}

// The destinations, in the order of their first writes. As a method, this would be open to users.
pub fn streams_of(output: Output) -> read Map<Text, Stream> { output.streams }

// The stacks of framings that a destination is searched across, in the order that settles a tie.
// Nobody expects a dump, so that's always one of them.
pub fn stacks_of(output: Output, destination: Str) -> List<List<Framing>> {
  claim every framings: List<Framing> {
    result.has(framings) == is_sought(output, destination, framings)
  }

  (output.declarations.get(destination) else []) + [[:dump]]
}

pub spec fn is_sought(output: Output, destination: Str, framings: [Framing]) -> Bool {
  framings is [:dump]
    or (output.declarations.get(destination) is some(declared)
      and any it in declared { it == framings })
}

fn Stream.add(edit self, bytes: [u8]) {
  claim @bytes == old @bytes + bytes and @write_ends == old @write_ends + [@bytes.size]

  @bytes.extend(bytes)
  @write_ends.push(@bytes.size)
}

// The parts of the writes that make up some spans.
pub fn Stream.writes_in(self, spans: [Span]) -> List<WriteRange> {
  proved require every i in 1..spans.size { spans[i - 1].end < spans[i].start }
  claim @are_just(result, spans) and every it in spans { it.end <= @bytes.size }

  var ranges = List<WriteRange>()
  for done, it in spans {
    invariant ranges.is_empty()
      or (done > 0 and @end_of(ranges[ranges.size - 1]) == spans[done - 1].end)

    more = @writes_between(it.start, it.end)
    proof traced_is_covered(self, more, it.start, it.end)
    ranges.append(more)
  }

  ranges
}

// The parts of the writes that make up the bytes from `start` up to `end`.
fn Stream.writes_between(self, start: Size, end: Size) -> List<WriteRange> {
  require start < end <= @bytes.size

  claim @is_traced(result, start, end)

  var ranges = List<WriteRange>()
  for write in @write_ends.partition_point(write_end => write_end <= start)..@write_ends.size {
    invariant if ranges.is_empty() {
      @offset_of(write) <= start
    } else {
      @start_of(ranges[0]) == start
        and @end_of(ranges[ranges.size - 1]) == min(end, @offset_of(write))
    }

    write_start = if write == 0 { 0 } else { @write_ends[write - 1] }
    if write_start >= end { break }

    from = max(start, write_start) - write_start
    to = min(end, @write_ends[write]) - write_start
    if from < to { ranges.push(WriteRange { write, start: from, end: to }) }
  }

  ranges
}

// Each range is inside its write, and together they're just the bytes from `start` up to `end`.
spec fn Stream.is_traced(self, ranges: [WriteRange], start: Int, end: Int) -> Bool {
  (every range in ranges { @holds(range) })
    and ranges.size > 0
    and @start_of(ranges[0]) == start
    and @end_of(ranges[ranges.size - 1]) == end
    and every i in 1..ranges.size { @end_of(ranges[i - 1]) == @start_of(ranges[i]) }
}

// Each range is inside its write, and together they have each byte of the spans once, in order.
pub spec fn Stream.are_just(self, ranges: [WriteRange], spans: [Span]) -> Bool {
  (every range in ranges { @holds(range) })
    and (every i in 1..ranges.size { @end_of(ranges[i - 1]) <= @start_of(ranges[i]) })
    and every at: Size { @covers(ranges, at) == span.covers(spans, at) }
}

spec fn Stream.covers(self, ranges: [WriteRange], at: Int) -> Bool {
  any range in ranges { @start_of(range) <= at < @end_of(range) }
}

proof fn traced_is_covered(stream: Stream, ranges: [WriteRange], start: Int, end: Int) {
  require stream.is_traced(ranges, start, end)

  claim start < end and every at: Size { stream.covers(ranges, at) == (start <= at < end) }
  decreases ranges.size

  if ranges.size > 1 {
    traced_is_covered(stream, ranges[1..], stream.end_of(ranges[0]), end)
  }
}

// How many bytes came before a write.
spec fn Stream.offset_of(self, write: Int) -> Int { @write_ends.get(write - 1) else 0 }

spec fn Stream.start_of(self, range: WriteRange) -> Int { @offset_of(range.write) + range.start }
spec fn Stream.end_of(self, range: WriteRange) -> Int { @offset_of(range.write) + range.end }

spec fn Stream.holds(self, range: WriteRange) -> Bool {
  range.write < @write_ends.size
    and range.start < range.end
    and @end_of(range) <= @write_ends[range.write]
}
