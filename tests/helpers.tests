import canary { Finding, Framing, Markers, Output }

// Searches a log that was written all at once.
pub fn search_log(
  markers: Markers,
  log: [u8],
  depth: Size = canary.default_depth,
) -> List<Finding> {
  var output = Output()
  output.write("log", log)
  markers.search(output, depth)
}

// The same, with some declarations.
pub fn search_framed(
  markers: Markers,
  log: [u8],
  declarations: [List<Framing>],
  depth: Size = canary.default_depth,
) -> List<Finding> {
  var output = Output()
  output.write("log", log)
  for framings in declarations { output.declare("log", framings) }
  markers.search(output, depth)
}

pub fn only(findings: [Finding]) -> Finding {
  [finding] = findings else panic("there are {findings.size} findings, and not one")
  finding
}
