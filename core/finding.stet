// What a search reports.

import ./encoding { Encoding, EncodingName, name_of }
import ./forms
import ./framing { Framing }
import ./marker { Marker }
import ./output { Stream, WriteRange }
import ./reading { Reading }
import ./sighting { Sighting, count_shown }
import ./span { Span }

// One leak of one marker. Offsets count bytes from 0, and an end is just past the last byte.
pub data Finding {
  marker: Text,
  destination: Text,

  // What has to be taken off and then decoded to read it, each from the outside in.
  framings: List<Framing>,
  encodings: List<EncodingName>,

  // How many of the value's characters showed, how many it has, and the value with a * in place of
  // each of the others.
  shown: Int,
  size: Size,
  visible: Text,

  // Where it is in all that was written to the destination, and the line it starts on, from 1.
  start: Size,
  end: Size,
  line: Int,

  // The ranges from `start` to `end`, with the framing left out.
  spans: List<Span>,

  // The spans' bytes, in the writes that they came in.
  writes: List<WriteRange>,

  // The runs of characters that showed. There's more than one if a mask hid the value's middle.
  pieces: List<Piece>,

  // How many findings of this marker in this destination a limit left out, if this is the last one
  // that it kept. Otherwise it's 0.
  more: Size = 0,
}

// The value's characters from `from` up to `to`, which are in the bytes from `start` up to `end`,
// leaving out any framing.
pub data Piece { from: Size, to: Size, start: Size, end: Size }

pub fn Finding.is_complete(self) -> Bool { @shown == @size }

Finding is Shown {
  fn text(self) -> Text {
    amount = if @is_complete() { "all {@size}" } else { "{@shown} of {@size}" }
    form = if @encodings.is_empty() {
      "plain text"
    } else {
      @encodings.map(it => it.name).join(" > ")
    }

    labels = @framings.map(framing.label)
    across = if labels.is_empty() { "" } else { "across {labels.join(" > ")}, " }
    rest = if @more == 0 { "" } else { ", and {@more} more" }
    "{@marker} reached {@destination}, line {@line}, bytes {@start}..{@end}, {across}as {form}: "
      + "{amount} characters ({@visible}){rest}"
  }
}

// The failure of a check, which has at least one finding.
pub data Leaked { findings: List<Finding> }

Leaked is Shown {
  fn text(self) -> Text {
    lines = @findings.map(finding => "\n  {finding}")
    count = @findings.sum(finding => 1 + finding.more)
    "found {count.with_noun("leak", "leaks")}:{lines.join("")}"
  }
}

// The readings have to be in order, so that the lines are only counted once.
pub fn describe(
  readings: [Reading],
  markers: [Marker],
  destination: Str,
  stream: Stream,
) -> List<Finding> {
  proved require every it in readings { it.is_spanned() }
  claim if readings.all(it => it.found.shows_secret(markers)) {
    result.all(it => shows_secret(it, markers))
  }

  claim result.size == readings.size
  claim every index, it in result {
    it.destination == destination and tells_of(it, readings[index], markers, stream)
  }

  var findings = List<Finding>(), line = 1, counted = 0
  for done, Reading { found, framings, spans } in readings {
    invariant 0 <= counted <= stream.bytes.size and line == line_at(stream.bytes, counted)
    invariant findings.size == done
    invariant every index, it in findings {
      it.destination == destination and tells_of(it, readings[index], markers, stream)
    }

    marker = markers[found.marker]
    start = found.first()
    end = found.last() + 1
    line += stream.bytes[counted..start].count(byte => byte == '\n')
    counted = start
    findings.push(Finding {
      marker: marker.name,
      destination,
      framings,
      encodings: found.encodings.map(name_of),
      shown: found.shown(),
      size: marker.value.size,
      visible: visible_part(found, marker),
      start,
      end,
      line,
      spans,
      writes: stream.writes_in(spans),
      pieces: found.runs.map(run => Piece {
        from: run.from,
        to: run.to,
        start: run.first,
        end: run.last + 1,
      }),
    })
  }

  findings
}

// Whether a finding shows a character that its marker's policy doesn't allow, and either the whole
// value or a piece that can't be any marker's allowed fragment.
pub spec fn shows_secret(found: Finding, markers: [Marker]) -> Bool {
  any planted in markers {
    planted.name == found.marker
      and found.pieces.any(piece => planted.has_secret_in(piece.from, piece.to))
      and (found.shown == planted.value.size
        or found.pieces.any(piece => planted.is_forbidden(piece.from, piece.to, markers)))
  }
}

// Whether some finding is of a whole marker, in one destination.
pub spec fn has_whole(findings: [Finding], planted: Marker, destination: Str) -> Bool {
  any found in findings {
    found.marker == planted.name
      and found.destination == destination
      and found.shown == planted.value.size
  }
}

// Whether a sighting lies within a finding of its marker that shows at least as much.
pub spec fn take_in(
  findings: [Finding],
  part: Sighting,
  markers: [Marker],
  destination: Str,
) -> Bool {
  markers.get(part.marker) is some(planted) and part.runs.size > 0 and any found in findings {
    found.marker == planted.name
      and found.destination == destination
      and found.shown >= count_shown(part.runs)
      and found.start <= part.runs[0].first
      and part.runs[part.runs.size - 1].last < found.end
  }
}

// Whether all that a finding says is true of a destination's bytes.
pub spec fn is_true(found: Finding, stream: Stream, markers: [Marker], depth: Int) -> Bool {
  found.encodings.size <= depth
    and (found.spans.size == 1 or not found.framings.is_empty())
    and is_placed(found, stream)
    and any planted in markers {
      planted.name == found.marker
        and is_in_output(found, planted, stream.bytes)
        and is_counted(found, planted)
    }
}

// Whether each piece's bytes in the spans hold its characters, under the finding's encodings.
pub spec fn is_in_output(found: Finding, planted: Marker, bytes: [u8]) -> Bool {
  any stack: Stack { is_in_output_under(found, stack, planted, bytes) }
}

pub spec data Stack { encodings: List<Encoding> }

// This doesn't use `name_of`, so that a slip there is caught.
pub spec fn are_named(encodings: [Encoding], names: [EncodingName]) -> Bool {
  encodings.size == names.size and every index, it in encodings {
    match names[index] {
      :hex => it is :hex
      :base64 => it is :base64
      :percent => it is :percent
      :backslash => it is :backslash | :wrapped_backslash
    }
  }
}

pub spec fn is_in_output_under(found: Finding, stack: Stack, planted: Marker, bytes: [u8]) -> Bool {
  are_named(stack.encodings, found.encodings) and every piece in found.pieces {
    piece.start < piece.end <= bytes.size
      and forms.is_written(
        span.text_in(bytes, found.spans, piece.start, piece.end),
        stack.encodings,
        planted,
        piece.from,
        piece.to,
        :reader,
      )
  }
}

// Whether it says how much its pieces show and whether that's all, and counts no character twice.
pub spec fn is_counted(found: Finding, planted: Marker) -> Bool {
  found.size == planted.value.size
    and found.shown == found.pieces.sum(piece => piece.to - piece.from)
    and found.is_complete() == (found.shown == planted.value.size)
    and (every index in 1..found.pieces.size {
      found.pieces[index - 1].to <= found.pieces[index].from
    })
    and found.visible.size == found.size
    and every index, char in found.visible.bytes {
      char
        == if found.pieces.any(piece => piece.from <= index < piece.to) {
          planted.value[index]
        } else {
          '*'
        }
    }
}

// Whether its offsets, its line, its spans and its writes all say where its pieces are.
pub spec fn is_placed(found: Finding, stream: Stream) -> Bool {
  found.pieces.size > 0
    and found.start == found.pieces[0].start
    and found.end == found.pieces[found.pieces.size - 1].end
    and found.start < found.end <= stream.bytes.size
    and found.line == line_at(stream.bytes, found.start)
    and span.run_between(found.spans, found.start, found.end)
    and stream.are_just(found.writes, found.spans)
}

pub spec fn line_at(bytes: [u8], offset: Int) -> Int {
  if 0 <= offset <= bytes.size { 1 + bytes[..offset].count(byte => byte == '\n') } else { 0 }
}

// Whether a finding is the report of a reading.
pub spec fn tells_of(it: Finding, told: Reading, markers: [Marker], stream: Stream) -> Bool {
  spec found = told.found

  markers.get(found.marker) is some(planted)
    and it.marker == planted.name
    and it.framings == told.framings
    and it.spans == told.spans
    and it.more == 0
    and are_named(found.encodings, it.encodings)
    and it.shown == count_shown(found.runs)
    and is_placed(it, stream)
    and (not sighting.are_in_order(found.runs) or is_counted(it, planted))
    and it.pieces.size == found.runs.size
    and every index, run in found.runs {
      it.pieces[index].from == run.from
        and it.pieces[index].to == run.to
        and it.pieces[index].start == run.first
        and it.pieces[index].end == run.last + 1
    }
}

pub proof fn report_is_true(
  it: Finding,
  told: Reading,
  stream: Stream,
  markers: [Marker],
  depth: Int,
) {
  require tells_of(it, told, markers, stream), told.is_in_output(stream.bytes, markers, depth)

  claim is_true(it, stream, markers, depth)

  unfold told.is_in_output(stream.bytes, markers, depth)
  stack = Stack { encodings: told.found.encodings }
  prove is_in_output_under(it, stack, markers[told.found.marker], stream.bytes)
}

fn visible_part(found: Sighting, marker: Marker) -> Text {
  claim result.size == marker.value.size
  claim every index, char in result.bytes {
    char
      == if found.runs.any(run => run.from <= index < run.to) { marker.value[index] } else { '*' }
  }

  var text = ""
  for index, byte in marker.value.bytes {
    is_shown = found.runs.any(run => run.from <= index < run.to)
    text.push_char(if is_shown { Char(byte) } else { '*' })
  }

  text
}
