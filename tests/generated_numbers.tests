// Puts a digit beside one end of a masked value, under stacks of encodings.
//
// `stet test --for` can fail here, as with [percent, base64, percent] and the seed 128. That's the
// open question in NOTES.md, about an escape's digit.

import canary { Markers, Policy }
import random { Rng }
import ./drawing { one_of, plant }
import ./encoding_model { Stack, hide_evenly }
import ./helpers { counts_escape, search_log }

// A masked value whose `piece`, at one end, has a digit beside it, directly or past a dot. The
// `other` end may show nothing.
data DigitBeside {
  markers: Markers,
  value: Text,
  is_head: Bool,
  digit: Text,
  dot: Text,
  piece: Text,
  mask: Text,
  mask_size: Int,
  other: Text,
}

fn some_digit_beside(edit rng: Rng) -> DigitBeside {
  loop {
    var markers = Markers(rng.bytes(8))
    (is_head, size, other_size) = (rng.chance(0.5), 1 + rng.below(9), [0, 4, 5, 6][rng.below(4)])
    allowed = [0, other_size][rng.below(2)]
    policy = if is_head { Policy { allow_last: allowed } } else { Policy { allow_first: allowed } }
    value = plant(edit markers, one_of([:card, :password, :hex_token], edit rng), policy)
    mask_size = [16 - size - other_size, 16 - size, 3 + rng.below(12)][rng.below(3)]
    drawn = DigitBeside {
      markers,
      value,
      is_head,
      digit: "{canary.digits.chars.first_where(it => not value.contains("{it}")) else '0'}",
      piece: if is_head { value[..size] } else { value.last_bytes(size) },
      mask: ["*", "x", "•"][rng.below(3)].repeat(mask_size),
      mask_size,
      dot: ["", "."][rng.below(2)],
      other: if is_head { value.last_bytes(other_size) } else { value[..other_size] },
    }

    if not drawn.reads_another_way() { return drawn }
  }
}

// Whether the same text is also what some other leak of the value would look like.
fn DigitBeside.reads_another_way(self) -> Bool {
  is_digit_in_value = @value.contains(@digit)

  // As the 4170 of \134170 does.
  can_escaped_mask_spell_start = @mask.bytes.any(byte => @value[1..4] == Int(byte).to_radix(8, 3))

  is_digit_in_value
    or can_escaped_mask_spell_start
    or @mask_fits_less_of(@piece, @other)
    or @mask_fits_less_of(@other, @piece)
}

// An end can finish as it begins, as 92009 does, and the mask may fit just its 9. Then it's a
// fixed-width record, with more digits beside it.
fn DigitBeside.mask_fits_less_of(self, end: Str, opposite: Str) -> Bool {
  fitting = 16 - opposite.size - @mask_size
  0 < fitting < end.size and end.ends_with(end[..fitting])
}

// Writes the value with some text in place of its piece, which is given from the outside in.
fn DigitBeside.line(self, outside: [Str]) -> Text {
  parts = outside + [@mask[..], @other[..]]
  ";" + (if @is_head { parts.join("") } else { parts.reversed().join("") }) + ";"
}

// The line without the digit, and without the piece too if that's only the end of a longer number.
fn DigitBeside.plainer_line(self) -> Text {
  is_number_end = @piece[if @is_head { 0 } else { @piece.size - 1 }].is_digit()
  if not is_number_end { return @line([@dot, @piece]) }  // Beside a letter, a dot is still a mask.

  does_mask_fit = @piece.size + @mask_size + @other.size == 16
  is_leak_alone = not search_log(@markers, @piece).is_empty()
  if does_mask_fit or is_leak_alone { @line([@piece]) } else { @line([]) }
}

test "a piece with a digit beside it is judged as if one or the other weren't there" (
  stack: Stack,
  seed: u64,
) {
  var rng = random.new(seed)
  for _ in 0..if stack.size <= 1 { 20 } else { 1 } {
    drawn = some_digit_beside(edit rng)
    log = hide_evenly(drawn.line([drawn.digit, drawn.dot, drawn.piece]), stack, edit rng)
    findings = search_log(drawn.markers, log, stack.size)
    expected = search_log(drawn.markers, drawn.plainer_line())

    tail = if drawn.is_head { drawn.other } else { drawn.piece }
    expect findings.map(it => it.visible) == expected.map(it => it.visible)
      or findings.any(it => counts_escape(drawn.markers, it, 16 - tail.size, stack))
  }
}
