test "each destination keeps its own writes, in order" {
  var output = Output()
  output.write("log", "ab")
  output.write("reply", "1")
  output.write("log", "cd")
  expect output.bytes("log") == "abcd".bytes and output.bytes("reply") == "1".bytes
  expect output.bytes("metrics") is none
}

test "a range is traced to the writes that hold it, and an empty write keeps its number" {
  var stream = Stream {}
  for write in ["abc", "", "de", "fgh", "i"] { stream.add(write) }
  expect stream.writes_between(2, 6) == [
    WriteRange { write: 0, start: 2, end: 3 },
    WriteRange { write: 2, start: 0, end: 2 },
    WriteRange { write: 3, start: 0, end: 1 },
  ]

  expect stream.writes_between(3, 5) == [WriteRange { write: 2, start: 0, end: 2 }]
}

test "the traced ranges are the bytes that were asked for" (writes: List<List<u8>>, a: u8, b: u8) {
  var stream = Stream {}, origins = List<(Int, Int)>()
  for write, bytes in writes {
    stream.add(bytes)
    for at in 0..bytes.size { origins.push((write, at)) }
  }

  if origins.is_empty() { return }
  start = Int(a) % origins.size
  end = start + 1 + Int(b) % (origins.size - start)

  var traced = List<(Int, Int)>()
  for range in stream.writes_between(start, end) {
    for at in range.start..range.end { traced.push((range.write, at)) }
  }

  expect traced == origins[start..end]
}
