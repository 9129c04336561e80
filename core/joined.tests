import random
import ./span { Span, spans_of }
import ../tests/drawing { jumble }
import ../tests/framing_model { payload_offsets }

test "each framing reads the payloads of the one before, and origins are in the output" {
  joined = join("[<a]-[]-[bc>d<e]", [:records("[", "]"), :records("<", ">")])
  expect joined.bytes == "abce".bytes and joined.origins == [2, 9, 10, 14]
  expect spans_of(joined.origins)
    == [Span { start: 2, end: 3 }, Span { start: 9, end: 11 }, Span { start: 14, end: 15 }]
}

// Bits of each framing's syntax, right and wrong.
table bits_of(kind: Framing) -> Str {
  :records(_, _) => `"~"~\~\~a~b~<`
  :chunks        => "\r\n~\r\n~\r\n~\n~\r~0~1~2~A~;~z~1\r\n~2;x\r\n~5\r\n~ffffffffffffffff"
  :dump          => " ~\n~:~|~0x~g~0~_~0000~ 0000:~ 41~ 41~  4a~ 4B4c~ 4142 4344 4546 47~0123456789ab"
}

test "payloads are those that a plain reader picks, in any jumble" (seed: u64) {
  var rng = random.new(seed)
  for _ in 0..20 {
    (opening, closing) =
      (jumble(`"~\~<~a`, 1 + rng.below(2), edit rng), jumble(`"~"~\~a`, 1 + rng.below(3), edit rng))
    for kind in [Framing.records(opening, closing), :chunks, :dump] {
      text = jumble(bits_of(kind), rng.below(60), edit rng)
      joined = join(text, [kind])
      expect joined.origins.map(at => Int(at)) == payload_offsets(text, kind)
      expect joined.bytes == joined.origins.map(at => text[at])
    }
  }
}
