// Searches each destination of an output, and applies a limit to what's found.

import ./chunk_sizes
import ./finding { Finding }
import ./limits { Group, Limit }
import ./marker { Marker }
import ./output { Output }
import ./reading
import ./rules
import ./scan { Scanner }

// A search with no limit.
pub fn find_all(markers: [Marker], written: Output, depth: Size) -> List<Finding> {
  claim rules.show_only_secrets(result, markers)
  claim rules.are_true(result, markers, written, depth)
  claim every found in result { found.more == 0 }
  claim every destination, _ in output.streams_of(written) {
    rules.have_each_whole(result, markers, written, destination, depth)
  }

  claim every destination, _ in output.streams_of(written) {
    rules.have_each_framed_whole(result, markers, written, destination, depth)
  }

  claim every destination, _ in output.streams_of(written) {
    rules.hide_nothing(result, markers, written, destination, depth, limit: none, unlimited: result)
  }

  scanner = Scanner(markers)
  var findings = List<Finding>()
  for destination, stream in output.streams_of(written) {
    stacks = output.stacks_of(written, destination)
    readings = reading.find_readings(scanner, stream.bytes, stacks, depth)
    described = finding.describe(readings, markers, destination, stream)
    prove every index, found in described { rules.is_true(found, markers, written, depth) } by {
      finding.report_is_true(found, readings[index], stream, markers, depth)
    }

    findings.append(described)
  }

  findings
}

// What a limit keeps of all that a search found.
pub fn apply_limit(
  all: [Finding],
  limit: Limit,
  markers: [Marker],
  written: Output,
  depth: Size,
) -> List<Finding> {
  proved require rules.are_distinct(markers) and rules.are_true(all, markers, written, depth)
  claim every destination: Text {
    every planted in markers {
      if finding.has_whole(all, planted, destination) {
        finding.has_whole(result, planted, destination)
      }
    }
  } by {
    prove Group { marker: planted.name, destination }.is_whole_in(all)
  }

  // Only a framed part can take the place of a larger finding, so the second search is seldom run.
  has_framed_part = all.any(it => not it.framings.is_empty() and not it.is_complete())
  unframed = if has_framed_part { find_unframed(markers, written, depth) } else { [] }
  limits.apply(all, limit, limits.apply(unframed, limit, []))
}

// What would be found if no framing were read, not even a dump, less what needs a chunk's size.
fn find_unframed(markers: [Marker], written: Output, depth: Size) -> List<Finding> {
  scanner = Scanner(markers)
  var findings = List<Finding>()
  for destination, stream in output.streams_of(written) {
    is_chunk_size = chunk_sizes.digits_in(stream.bytes, output.stacks_of(written, destination))
    readings = reading.read_as_written(scanner, stream.bytes, is_chunk_size, depth)
    findings.append(finding.describe(readings, markers, destination, stream))
  }

  findings
}
