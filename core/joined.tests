import ./span { Span, spans_of }

test "each framing reads the payloads of the one before, and origins are in the output" {
  joined = join("[<a]-[]-[bc>d<e]", [:records("[", "]"), :records("<", ">")])
  expect joined.bytes == "abce".bytes and joined.origins == [2, 9, 10, 14]
  expect spans_of(joined.origins)
    == [Span { start: 2, end: 3 }, Span { start: 9, end: 11 }, Span { start: 14, end: 15 }]
}
