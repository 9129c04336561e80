// What a test's program wrote, and where each write began.

// All that was written to each named destination, such as a log or a reply.
pub type Output { streams: Map<Text, Stream> }

// The writes to one destination, joined, so that a search can't tell how they were cut.
pub type Stream { pub readonly bytes: List<u8> = [], write_ends: List<Size> = [] }

// The bytes from `start` up to `end` of one write. A destination's writes are numbered from 0.
pub data WriteRange { write: Size, start: Size, end: Size }

pub fn Output.new() -> Output { Output { streams: Map() } }

// Records one write, which may be text or any bytes.
pub fn Output.write(edit self, destination: Str, bytes: [u8]) {
  @streams.get_or_insert(destination, Stream {}).add(bytes)
}

// All that was written to a destination. A finding's offsets count from the start of this.
pub fn Output.bytes(self, destination: Str) -> [u8]? { (try @streams.get(destination)).bytes }

// The destinations, in the order of their first writes. As a method, this would be open to users.
pub fn streams_of(output: Output) -> read Map<Text, Stream> { output.streams }

fn Stream.add(edit self, bytes: [u8]) {
  @bytes.extend(bytes)
  @write_ends.push(@bytes.size)
}

// The parts of the writes that make up the bytes from `start` up to `end`.
pub fn Stream.writes_between(self, start: Size, end: Size) -> List<WriteRange> {
  require start < end <= @bytes.size

  var ranges = List<WriteRange>()
  for write in @write_ends.partition_point(write_end => write_end <= start)..@write_ends.size {
    write_start = if write == 0 { 0 } else { @write_ends[write - 1] }
    if write_start >= end { break }

    from = max(start, write_start) - write_start
    to = min(end, @write_ends[write]) - write_start
    if from < to { ranges.push(WriteRange { write, start: from, end: to }) }
  }

  ranges
}
