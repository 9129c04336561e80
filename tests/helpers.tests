import canary { Encoding, Finding, Framing, Markers, Output }

// Searches a log that was written all at once.
pub fn search_log(
  markers: Markers,
  log: [u8],
  depth: Size = canary.default_depth,
) -> List<Finding> {
  var output = Output()
  output.write("log", log)
  markers.search(output, depth)
}

// The same, with some declarations.
pub fn search_framed(
  markers: Markers,
  log: [u8],
  declarations: [List<Framing>],
  depth: Size = canary.default_depth,
) -> List<Finding> {
  var output = Output()
  output.write("log", log)
  for framings in declarations { output.declare("log", framings) }
  markers.search(output, depth)
}

// What each finding shows, and where.
pub fn places(markers: Markers, log: Str) -> List<(Text, Int, Int)> {
  search_log(markers, log).map(it => (it.visible, Int(it.start), Int(it.end)))
}

// Whether a finding may have counted a real escape's digits, before a piece that was written from
// the value's character `from` on. It may only do that if the longer piece is reported with no
// mask.
pub fn counts_escape(markers: Markers, finding: Finding, from: Int, stack: [Encoding]) -> Bool {
  first = finding.pieces[0]
  (piece, _) = finding.visible[first.from..].cut('*')
  stack.any(it => it is :percent | :backslash)
    and first.from < from < first.to
    and not search_log(markers, piece, 0).is_empty()
}

// Whether a text is a whole value. Only a card number can be in groups.
pub fn is_written_as(value: Str, text: [u8]) -> Bool {
  is_card = value.bytes.all(byte => byte.is_digit())
  text.filter(byte => not is_card or byte is not ' ' | '\t' | '-' | '+') == value.bytes
}

pub fn only(findings: [Finding]) -> Finding {
  [finding] = findings else panic("there are {findings.size} findings, and not one")
  finding
}
