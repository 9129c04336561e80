// Plants recognizable fake secrets in a test's inputs, and searches its logs and replies for them.

pub module

import ./core/chunk_sizes
import ./core/encoding
import ./core/finding
import ./core/forms
import ./core/framing
import ./core/joined
import ./core/limits { Group }
import ./core/marker { Marker }
import ./core/output
import ./core/reading
import ./core/scan { Scanner }
import ./core/search
import ./core/span
import ./core/values { Shape }

pub type Policy = marker.Policy
pub type PieceSize = marker.PieceSize
pub type Problem = marker.Problem
pub type Output = output.Output
pub type Framing = framing.Framing
pub type EmptyDelimiter = framing.EmptyDelimiter
pub type Finding = finding.Finding
pub type Leaked = finding.Leaked
pub type Limit = limits.Limit
pub type Piece = finding.Piece
pub type Span = span.Span
pub type Encoding = encoding.EncodingName
pub type WriteRange = output.WriteRange

// Alphabets for `Markers.token`.
pub const digits: Str = values.digits
pub const hex_digits = "0123456789abcdef"
pub const letters_and_digits: Str = values.letters_and_digits

// Enough for base64 in a URL in a JSON string.
pub const default_depth = 3

// The fake secrets of one test.
pub type Markers { random_bytes: List<u8>, planted: List<Marker> }
  claim every i in 0..@planted.size {
    every j in 0..i {
      @planted[i].name != @planted[j].name and @planted[i].value != @planted[j].value
    }
  }

// Takes any number of random bytes, such as `Random.bytes(16)`. The same bytes and the same name
// always give the same value, so a fixed text makes a test repeatable.
pub fn Markers.new(random_bytes: [u8]) -> Markers { Markers { random_bytes, planted: [] } }

// Plants a password, which has a capital, a small letter, a digit and a symbol.
pub fn Markers.password(edit self, name: Str, policy: Policy = Policy {}, size: Size = 16) -> Text
    fails Problem {
  claim if succeeds { @adds(old self, name, result, policy, 0, false) }

  @plant(name, values.password(size), policy)
}

// Plants a card number of 16 digits, which begins with 4 and passes the Luhn check.
pub fn Markers.card_number(edit self, name: Str, policy: Policy = Policy {}) -> Text fails Problem {
  claim if succeeds { @adds(old self, name, result, policy, 0, true) }

  @plant(name, values.card_number(), policy)
}

// Plants a key, an id or any other value that's a fixed prefix and then `size` random characters.
// Those that mask or separate (`* x X # . - +`) are left out of the alphabet.
pub fn Markers.token(
  edit self,
  name: Str,
  policy: Policy = Policy {},
  size: Size = 24,
  prefix: Str = "",
  alphabet: Str = letters_and_digits,
) -> Text fails Problem {
  claim if succeeds { @adds(old self, name, result, policy, prefix.size, false) }

  @plant(name, values.token(prefix, alphabet, size), policy)
}

// Whether this is an earlier set with one more marker, which may show just what a policy says.
spec fn Markers.adds(
  self,
  earlier: Markers,
  name: Str,
  value: Str,
  policy: Policy,
  prefix_size: Int,
  is_grouped: Bool,
) -> Bool {
  @planted.size == earlier.planted.size + 1
    and identical(@planted[..earlier.planted.size], earlier.planted[..])
    and @planted.last() is some(planted)
    and planted.name == name
    and planted.value == value
    and planted.secret_start == max(prefix_size, policy.allow_first)
    and planted.secret_end == value.size - policy.allow_last
    and planted.is_grouped == is_grouped
}

fn Markers.plant(edit self, name: Str, shape: Shape, policy: Policy) -> Text fails Problem {
  claim if succeeds {
    @adds(old self, name, result, policy, shape.prefix.size, shape.kind is :card_number)
  }

  claim identical(@planted[..old @planted.size], old @planted[..])

  if @planted.any(other => other.name == name) { fail :name_taken(name) }
  marker.check_shape(shape)

  var rng = values.generator(@random_bytes, name), value = shape.draw(edit rng)
  while @planted.any(other => other.value == value) { value = shape.draw(edit rng) }

  @planted.push(Marker.new(name, value, shape, policy))
  value
}

// Finds each place where a marker reached a destination, across any framings and under up to
// `depth` encodings. The findings are in the order of the destinations' first writes, and then of
// their offsets. A limit keeps that many for each marker in each destination. They're the earliest,
// unless those would hide that a whole value leaked, or show less than they would with no framing.
pub fn Markers.search(
  self,
  written: Output,
  depth: Size = default_depth,
  limit: Limit? = none,
) -> List<Finding> {
  spec all = @find_all(written, depth)

  claim every found in result { finding.shows_secret(found, @planted) }

  // If a whole value reached a destination, in any of the forms, a finding says so.
  claim every destination, stream in output.streams_of(written) {
    every planted in @planted {
      if forms.has_whole(stream.bytes, planted, depth) {
        finding.has_whole(result, planted, destination)
      }
    }
  }

  // So it does if the value is in the joined payloads of a declaration, or of a dump's rows.
  claim every destination, stream in output.streams_of(written) {
    every framings in output.stacks_of(written, destination) {
      every planted in @planted {
        if framings.size > 0
            and forms.has_whole(joined.join(stream.bytes, framings).bytes, planted, depth) {
          finding.has_whole(result, planted, destination)
        }
      }
    }
  }

  // A framing never hides what's found without it, unless that's a part which needs the size of a
  // declared chunk. Otherwise, only a limit that's exceeded leaves it out.
  claim every destination, stream in output.streams_of(written) {
    is_chunk_size = chunk_sizes.digits_in(stream.bytes, output.stacks_of(written, destination))
    without = search.find_sightings(
      Scanner(@planted),
      chunk_sizes.blank_out(stream.bytes, is_chunk_size),
      depth,
    )
    every plain in search.find_sightings(Scanner(@planted), stream.bytes, depth) {
      finding.take_in(result, plain, @planted, destination)
        or chunk_sizes.needs_chunk_size(plain, @planted, is_chunk_size, without)
        or (limit is some(most)
          and @planted.get(plain.marker) is some(planted)
          and Group { marker: planted.name, destination }.count_in(all) > most)
    }
  }

  // What a finding says is true of the bytes that were written.
  claim every found in result { @is_true(found, written, depth) }

  // A limit keeps just that many of each group's findings, as they are, and counts the others.
  claim if limit is none { result == all }
  claim if limit is some(most) {
    every group: Group { group.count_in(result) == min(most, group.count_in(all)) }
  }

  claim every group: Group { group.leaks_in(result) == group.count_in(all) }
  claim every found in result { limits.is_among(found, all) }
  claim result.is_empty() == all.is_empty()

  findings = @find_all(written, depth)
  most = limit else return findings

  // Only a framed part can take the place of a larger finding, so the second search is seldom run.
  has_framed_part = findings.any(it => not it.framings.is_empty() and not it.is_complete())
  unframed = if has_framed_part { @find_unframed(written, depth) } else { [] }
  kept = limits.apply(findings, most, limits.apply(unframed, most, []))
  proof @whole_is_kept(findings, kept, written, depth)
  kept
}

proof fn Markers.whole_is_kept(self, all: [Finding], kept: [Finding], written: Output, depth: Int) {
  require every found in all { @is_true(found, written, depth) }
  require every group: Group {
    if group.is_whole_in(all) { group.is_whole_in(kept) }
  }

  require every found in kept { limits.is_among(found, all) }

  claim every destination: Text {
    every planted in @planted {
      if finding.has_whole(all, planted, destination) {
        finding.has_whole(kept, planted, destination)
      }
    }
  } by {
    prove Group { marker: planted.name, destination }.is_whole_in(all)
  }
}

// A search with no limit.
fn Markers.find_all(self, written: Output, depth: Size) -> List<Finding> {
  claim every found in result { finding.shows_secret(found, @planted) }

  claim every destination, stream in output.streams_of(written) {
    every planted in @planted {
      if forms.has_whole(stream.bytes, planted, depth) {
        finding.has_whole(result, planted, destination)
      }
    }
  }

  claim every destination, stream in output.streams_of(written) {
    every framings in output.stacks_of(written, destination) {
      every planted in @planted {
        if framings.size > 0
            and forms.has_whole(joined.join(stream.bytes, framings).bytes, planted, depth) {
          finding.has_whole(result, planted, destination)
        }
      }
    }
  }

  claim every destination, stream in output.streams_of(written) {
    is_chunk_size = chunk_sizes.digits_in(stream.bytes, output.stacks_of(written, destination))
    without = search.find_sightings(
      Scanner(@planted),
      chunk_sizes.blank_out(stream.bytes, is_chunk_size),
      depth,
    )
    every plain in search.find_sightings(Scanner(@planted), stream.bytes, depth) {
      finding.take_in(result, plain, @planted, destination)
        or chunk_sizes.needs_chunk_size(plain, @planted, is_chunk_size, without)
    }
  }

  claim every found in result { @is_true(found, written, depth) and found.more == 0 }

  scanner = Scanner(@planted)
  var findings = List<Finding>()
  for destination, stream in output.streams_of(written) {
    stacks = output.stacks_of(written, destination)
    readings = reading.find_readings(scanner, stream.bytes, stacks, depth)
    described = finding.describe(readings, @planted, destination, stream)
    prove every index, found in described { @is_true(found, written, depth) } by {
      finding.report_is_true(found, readings[index], stream, @planted, depth)
    }

    findings.append(described)
  }

  findings
}

// What would be found if no framing were read, not even a dump, less what needs a chunk's size.
fn Markers.find_unframed(self, written: Output, depth: Size) -> List<Finding> {
  scanner = Scanner(@planted)
  var findings = List<Finding>()
  for destination, stream in output.streams_of(written) {
    is_chunk_size = chunk_sizes.digits_in(stream.bytes, output.stacks_of(written, destination))
    readings = reading.read_as_written(scanner, stream.bytes, is_chunk_size, depth)
    findings.append(finding.describe(readings, @planted, destination, stream))
  }

  findings
}

spec fn Markers.is_true(self, found: Finding, written: Output, depth: Int) -> Bool {
  output.streams_of(written).get(found.destination) is some(stream)
    and finding.is_true(found, stream, @planted, depth)
}

// Fails with a search's findings, if there are any.
pub fn Markers.check(self, written: Output, depth: Size = default_depth, limit: Limit? = none)
    fails Leaked {
  // A limit never changes whether it passes.
  claim fails == not @search(written, depth).is_empty()

  findings = @search(written, depth, limit)
  if not findings.is_empty() { fail Leaked { findings } }
}
