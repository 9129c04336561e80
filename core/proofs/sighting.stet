part of sighting

// Runs that are in order can't show more characters than the value has.
proof fn runs_fit(runs: [Run], bytes: [u8], encodings: [Encoding], marker: Marker) {
  require are_in_order(runs), every run in runs { run.is_in_output(bytes, encodings, marker) }

  spec last = runs[runs.size - 1]

  claim count_shown(runs) <= last.to <= marker.value.size

  decreases runs.size

  forms.written_is_bounded(
    bytes[last.first..last.last + 1],
    encodings,
    marker,
    last.from,
    last.to,
    :reader,
  )
  if runs.size > 1 { runs_fit(runs[..runs.size - 1], bytes, encodings, marker) }
}
