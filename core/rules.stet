// The rules that a set of markers and its findings keep. Each is stated here once, and canary.stet
// claims them all. README.md gives them in a user's words, under "What's proved".

import ./chunk_sizes
import ./finding { Finding }
import ./forms
import ./joined
import ./limits { Group, Limit }
import ./marker { Marker }
import ./output { Output }
import ./scan { Scanner }

// No two markers have the same name or the same value.
pub spec fn are_distinct(markers: [Marker]) -> Bool {
  every i in 0..markers.size {
    every j in 0..i {
      markers[i].name != markers[j].name and markers[i].value != markers[j].value
    }
  }
}

// Each finding shows something that no policy allows.
pub spec fn show_only_secrets(findings: [Finding], markers: [Marker]) -> Bool {
  every found in findings { finding.shows_secret(found, markers) }
}

// If a whole value reached a destination, in any of the forms, a finding says so.
pub spec fn have_each_whole(
  findings: [Finding],
  markers: [Marker],
  written: Output,
  destination: Str,
  depth: Int,
) -> Bool {
  have_each_whole_in(written.bytes(destination) else [], findings, markers, destination, depth)
}

// So it does if the value is in the joined payloads of a declaration, or of a dump's rows.
pub spec fn have_each_framed_whole(
  findings: [Finding],
  markers: [Marker],
  written: Output,
  destination: Str,
  depth: Int,
) -> Bool {
  spec text = written.bytes(destination) else []

  every framings in output.stacks_of(written, destination) {
    if framings.size > 0 {
      have_each_whole_in(joined.join(text, framings).bytes, findings, markers, destination, depth)
    }
  }
}

spec fn have_each_whole_in(
  text: [u8],
  findings: [Finding],
  markers: [Marker],
  destination: Str,
  depth: Int,
) -> Bool {
  every planted in markers {
    if forms.has_whole(text, planted, depth) { finding.has_whole(findings, planted, destination) }
  }
}

// A framing never hides a real leak that's found without it. Only a limit leaves one out, and only
// if its group has more findings than that among the `unlimited` ones.
pub spec fn hide_nothing(
  findings: [Finding],
  markers: [Marker],
  written: Output,
  destination: Str,
  depth: Size,
  limit: Limit?,
  unlimited: [Finding],
) -> Bool {
  spec text = written.bytes(destination) else []
  spec is_chunk_size = chunk_sizes.digits_in(text, output.stacks_of(written, destination))

  every plain in chunk_sizes.real_leaks(Scanner(markers), text, is_chunk_size, depth) {
    finding.take_in(findings, plain, markers, destination)
      or (limit is some(most)
        and markers.get(plain.marker) is some(planted)
        and Group { marker: planted.name, destination }.count_in(unlimited) > most)
  }
}

// What each finding says is true of the bytes that were written.
pub spec fn are_true(findings: [Finding], markers: [Marker], written: Output, depth: Int) -> Bool {
  every found in findings { is_true(found, markers, written, depth) }
}

pub spec fn is_true(found: Finding, markers: [Marker], written: Output, depth: Int) -> Bool {
  output.streams_of(written).get(found.destination) is some(stream)
    and finding.is_true(found, stream, markers, depth)
}

// A limit keeps just that many of each group's findings, as they are, and counts the others.
pub spec fn are_limited(kept: [Finding], all: [Finding], limit: Limit?) -> Bool {
  (every group: Group { group.leaks_in(kept) == group.count_in(all) })
    and (every found in kept { limits.is_among(found, all) })
    and kept.is_empty() == all.is_empty()
    and match limit {
      some(most) => every group: Group { group.count_in(kept) == min(most, group.count_in(all)) }
      none => kept == all
    }
}
