// Plants recognizable fake secrets in a test's inputs, and searches its logs and replies for them.

pub module

import ./core/destinations
import ./core/encoding
import ./core/finding
import ./core/framing
import ./core/limits
import ./core/marker { Marker }
import ./core/output
import ./core/rules
import ./core/span
import ./core/values { Shape }

pub type Policy = marker.Policy
pub type PieceSize = marker.PieceSize
pub type Problem = marker.Problem
pub type Output = output.Output
pub type Framing = framing.Framing
pub type EmptyDelimiter = framing.EmptyDelimiter
pub type Finding = finding.Finding
pub type Leaked = finding.Leaked
pub type Limit = limits.Limit
pub type Piece = finding.Piece
pub type Span = span.Span
pub type Encoding = encoding.EncodingName
pub type WriteRange = output.WriteRange

// Alphabets for `Markers.token`.
pub const digits: Str = values.digits
pub const hex_digits = "0123456789abcdef"
pub const letters_and_digits: Str = values.letters_and_digits

// Enough for base64 in a URL in a JSON string.
pub const default_depth = 3

// The fake secrets of one test.
pub type Markers { random_bytes: List<u8>, planted: List<Marker> }
  claim rules.are_distinct(@planted)

// Takes any number of random bytes, such as `Random.bytes(16)`. The same bytes and the same name
// always give the same value, so a fixed text makes a test repeatable.
pub fn Markers.new(random_bytes: [u8]) -> Markers { Markers { random_bytes, planted: [] } }

// Plants a password, which has a capital, a small letter, a digit and a symbol.
pub fn Markers.password(edit self, name: Str, policy: Policy = Policy {}, size: Size = 16) -> Text
    fails Problem {
  claim if succeeds { @adds(old self, name, result, policy, 0, false) }

  @plant(name, values.password(size), policy)
}

// Plants a card number of 16 digits, which begins with 4 and passes the Luhn check.
pub fn Markers.card_number(edit self, name: Str, policy: Policy = Policy {}) -> Text fails Problem {
  claim if succeeds { @adds(old self, name, result, policy, 0, true) }

  @plant(name, values.card_number(), policy)
}

// Plants a key, an id or any other value that's a fixed prefix and then `size` random characters.
// Those that mask or separate (`* x X # . - +`) are left out of the alphabet.
pub fn Markers.token(
  edit self,
  name: Str,
  policy: Policy = Policy {},
  size: Size = 24,
  prefix: Str = "",
  alphabet: Str = letters_and_digits,
) -> Text fails Problem {
  claim if succeeds { @adds(old self, name, result, policy, prefix.size, false) }

  @plant(name, values.token(prefix, alphabet, size), policy)
}

// Whether this is an earlier set with one more marker, which may show just what a policy says.
spec fn Markers.adds(
  self,
  earlier: Markers,
  name: Str,
  value: Str,
  policy: Policy,
  prefix_size: Int,
  is_grouped: Bool,
) -> Bool {
  @planted.size == earlier.planted.size + 1
    and identical(@planted[..earlier.planted.size], earlier.planted[..])
    and @planted.last() is some(planted)
    and planted.name == name
    and planted.value == value
    and planted.secret_start == max(prefix_size, policy.allow_first)
    and planted.secret_end == value.size - policy.allow_last
    and planted.is_grouped == is_grouped
}

fn Markers.plant(edit self, name: Str, shape: Shape, policy: Policy) -> Text fails Problem {
  claim if succeeds {
    @adds(old self, name, result, policy, shape.prefix.size, shape.kind is :card_number)
  }

  claim identical(@planted[..old @planted.size], old @planted[..])

  if @planted.any(other => other.name == name) { fail :name_taken(name) }
  marker.check_shape(shape)

  var rng = values.generator(@random_bytes, name), value = shape.draw(edit rng)
  while @planted.any(other => other.value == value) { value = shape.draw(edit rng) }

  @planted.push(Marker.new(name, value, shape, policy))
  value
}

// Finds each place where a marker reached a destination, across any framings and under up to
// `depth` encodings. The findings are in the order of the destinations' first writes, and then of
// their offsets. A limit keeps that many for each marker in each destination. They're the earliest,
// unless those would hide that a whole value leaked, or show less than they would with no framing.
pub fn Markers.search(
  self,
  written: Output,
  depth: Size = default_depth,
  limit: Limit? = none,
) -> List<Finding> {
  spec all = destinations.find_all(@planted, written, depth)

  claim rules.show_only_secrets(result, @planted)
  claim rules.are_true(result, @planted, written, depth)
  claim rules.are_limited(result, all, limit)
  claim every destination, _ in output.streams_of(written) {
    rules.have_each_whole(result, @planted, written, destination, depth)
  }

  claim every destination, _ in output.streams_of(written) {
    rules.have_each_framed_whole(result, @planted, written, destination, depth)
  }

  claim every destination, _ in output.streams_of(written) {
    rules.hide_nothing(result, @planted, written, destination, depth, limit, all)
  }

  findings = destinations.find_all(@planted, written, depth)
  most = limit else return findings
  destinations.apply_limit(findings, most, @planted, written, depth)
}

// Fails with a search's findings, if there are any.
pub fn Markers.check(self, written: Output, depth: Size = default_depth, limit: Limit? = none)
    fails Leaked {
  // A limit never changes whether it passes.
  claim fails == not @search(written, depth).is_empty()

  findings = @search(written, depth, limit)
  if not findings.is_empty() { fail Leaked { findings } }
}
