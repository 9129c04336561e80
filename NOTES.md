# Notes

## Open questions about the spec
- **Should an escape's digit count as a value's start when the masks then fit?** Today
  `%24*******24824351` is reported as 9 digits, though the first is the end of `%24`. Rule 9 and the
  rule about escapes' digits both suggest 8.

## Rules that must always hold
1. If my whole secret reached a destination, as written or in a framing's joined payloads, under any
   supported encodings up to the depth that I chose, I'm told so. That holds whatever was written
   around it, and wherever its lines were wrapped or its frames were cut. The one limit is a value
   that needs a continued line and a wrapped escape in the same layer.
2. How the output was cut into writes never changes what's found.
3. A fragment that I allowed is never flagged. The size of a chunk that I declared doesn't make it a
   leak. Nor does the end of a longer number beside its mask, unless that mask has just as many
   characters as it would hide, or the rest of the number is an escape's digits.
4. Every finding points at exactly the bytes that hold the secret, in the output as I handed it in.
5. A finding counts only characters that can be read in the output, and one leak is one finding.
6. The same random numbers give me the same values, and no two markers have the same value.
7. A framing never hides a leak: whatever is found without it is still reported, alone, within a
   finding that shows at least as much, or in a limit's count of more. The one exception is a part
   that's only a leak by counting the size of a chunk that I declared. That's never a whole value,
   or a leak that's there without the sizes.
8. A limit never changes whether my check passes. For each marker and destination, the findings kept
   and their counts of more add up to the number that I'd get with no limit.
9. If every mask is just the size of what it hides, and enough shows, I get one finding that says
   just what showed, whatever the value's characters are. A full stop after it changes nothing. Only
   an escape's digit before a long piece, or a framing's that rule 7 keeps, may be counted too.

## Other rules
These are the rules that neither SPEC.md nor README.md gives.

### Markers and policies
- Values are visible ASCII, and `* x X # . - +` are never drawn, so they can't be taken for masks or
  separators.
- `allow_first` counts a token's prefix. The prefix counts in `shown`, but not toward the size that
  a piece needs. So `sk_test_H****` could be any key of its kind, and isn't flagged, but
  `sk_test_H****eWUy` is, even if its last four are allowed.
- A piece that starts inside a prefix of over 64 characters is only read from the prefix's end.
- A `report_from` below the size for a masked value lowers that size too.
- A piece that's allowed only counts toward the size that a leak needs if masks account for all the
  rest of the value. So in `order 347524 ****4351` the order number is judged by itself.
- An allowed fragment wins over a neighbor that matches by chance. So with the last four allowed,
  `a****wxyz` isn't flagged, since that `a` could end any word.
- In a piece that runs from one allowed fragment into the other, the end that shows less counts as
  more than is allowed.

### Masks
- A mask has at least three characters, or exactly as many as it hides. `…` counts as three.
- Pieces are separate findings, each judged by itself, if they're parted by other text, by a mask of
  more than twice the value's size, or by a line break in or beside a mask. So a card that's cut 8
  and 8 by a framing that isn't read, or by unpadded chunks of base64, needs a `report_from` of 8.
- A masked value that ends in dots needs one more character to show, since `order 4111...` is
  common.
- A piece from the middle, between two masks, needs two more, unless the second mask has just as
  many characters as it hides, and not three. So neither `*** 1024 ***` nor `*********4824***` is
  reported. Several pieces need no more if all their masks fit.
- A dot just after a mask is part of it, unless the value's masks all fit without that full stop.
  The same goes for a mask's character past a separator, as in `**** 9475 **** **** #2`. But after
  one piece from the middle, more of the same mask always counts, so `**** 9475 **** **** ****`
  doesn't fit.
- An `x`, or another mask's character, in a token's prefix is taken for part of a mask that it
  follows.
- A neighboring character that happens to be the value's next one is counted as shown. So is one
  that fits just past a mask, even if it's what's left of an escape. But if masks that fit make up
  all the rest of a leaked value, it takes 3 characters or 4 digits to count past a blank.

### Numbers
- A card number's groups may be parted by any run of blanks, `-` and `+`.
- A value may go on past one dot between two digits, with nothing hidden, if what follows ends the
  value or has 3 characters or 4 digits. A piece with a dot put into it is measured as one piece.
- A line break ends a number.
- Where a mask has to be the size of what it hides, that's what lies between its two pieces. So
  `order 14108 ************4351` isn't flagged. A character or two on its other side, which could be
  chance, don't stop it from hiding all the rest, unless they're allowed and aren't in a number.
- A number that's only partly escaped isn't read whole, since each layer is judged by itself. So
  `%314108 ****4351` and `03%2E4108 ****4351` are flagged.

### Encodings
- A `+` is never decoded to a space. It's accepted between hex bytes, card groups and masks.
- Chunks of base64 are only joined if each has just the padding that fills its last group.
- Escapes are told from the left. The digits of a broken one, such as `\u001z`, are ordinary digits,
  and so are those of one that starts inside another.
- A finding can only start in the digits of an escape if its first piece would be reported with no
  mask, or that's the value's first character. A mask after the latter only counts if that piece
  shows 3 characters or 4 digits more than is allowed. What follows a `%` at the end of a line, as
  in `100%`, only counts as such digits in a percent decoding, and what follows a `\` there, only in
  a backslash decoding.
- One character too many against a mask isn't flagged in a piece that has a `%` or a `\`, since an
  escaped fragment can look just like that.
- A value with an escaped blank that's wrapped after its backslash, and another escape that's
  wrapped there too, is only missed if what follows that blank could go on an escape, as a `\`
  could.

### Framings
- The next record's opening is sought after the last one's closing. A closing that begins with `"`
  is escaped if it comes just after an odd number of the payload's backslashes.
- A chunk begins at a line's start, outside any other chunk. For chunks and rows, only a line feed
  ends a line.
- A chunk's size is that of a whole chunk, or the 0 of a last chunk just after one, in any of a
  destination's declarations. A part that takes in a size, or is encoded, is left out of all that
  destination's readings, unless it overlaps a leak that's found with the sizes gone.
- A dump's row is an offset of 4 to 16 hex digits, perhaps with `0x` before and `:` or `|` after,
  and then as many groups of 2 or 4 hex digits as fit in 16 bytes, each after one or two spaces. No
  ASCII letter or digit touches an offset or a group, and offsets aren't checked. A line's row is
  the one with most bytes, and the first in a tie.
- Readings with different framings are one leak if their spans share more than half of the smaller
  one's bytes, not counting blanks. But what's found as written only gives way to a finding that it
  lies within, so a part that begins in the framing before that finding is reported too.

### Findings
- Findings are in the order of each destination's first write, and then by offset.
- A finding runs from its first shown character to its last, and leaves out a mask at either end. In
  base64, it covers each character that holds any of the value's bits.
- If a leak can be read in several ways, the finding is the one that shows the most, then has the
  fewest pieces, then has masks that fit between them, and then the fewest encodings. So a layer
  that changed nothing isn't listed. A wrapped escape wins over a continued line that shows as much.
  After that, the fewest framings win, and then the earliest declared, with a dump last.
- If none of the earliest findings that a limit would keep is whole and a later one is, the first
  whole one takes the last place. If none at all is whole, and the same search with no framing would
  keep one that shows more than any of the earliest, the first that shows that much takes the last
  place. So `more` can count findings that came before its own.
