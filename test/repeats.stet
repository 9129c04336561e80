// Checks that a search stays quick when the output, or a token's prefix, is one thing repeated.

import canary { Markers, Output }
import codec

// Each character that has a meaning to a search, a few that have none, and mixed gaps.
const units = " |\t|\n|\r\n|-|+|,|:| -,|*|.|…|%|\\|\\\n|=|0|4|A"

fn each_byte(text: Str, prefix: Str) -> Text {
  text.bytes.map(byte => prefix + codec.hex([byte])).join("")
}

fn forms_of(unit: Str) -> List<Text> {
  quoted = unit.replace(`\`, `\\`).replace("\n", `\n`).replace("\r", `\r`).replace("\t", `\t`)
  escaped = ["%", "%25", `\x`, `\u00`].map(prefix => each_byte(unit, prefix))
  escaped + [Text(unit), quoted.replace(`\`, `\\`), quoted, codec.hex(unit), codec.base64(unit)]
}

fn time_of(markers: Markers, text: Str) -> Duration {
  var output = Output()
  output.write("log", text)
  output.write("log", "41".repeat(20))  // Any reading can go on into this.
  start = Clock.monotonic()
  _ = markers.search(output)
  Clock.monotonic() - start
}

// Four times the text would take 16 times as long if the time were quadratic. The extra second is
// for a busy machine.
fn is_linear(markers: Markers, unit: Str) -> Bool {
  (short, long) = (time_of(markers, unit.repeat(25_000)), time_of(markers, unit.repeat(100_000)))
  if long <= short * 6 + 1s { return true }

  Log.line("{unit} took {short}, and then {long} for four times as much")
  false
}

// A prefix like this matches itself at every place, and on both sides of a mask.
fn is_quick_as_prefix(unit: Str) -> Bool {
  var markers = Markers("bench")
  prefix = unit.repeat(1000)
  token = markers.token("token", prefix: prefix) catch :not_visible_ascii { return true }
  time = time_of(markers, "{token};{prefix}***{token}")
  if time <= 4s { return true }

  Log.line("a prefix of {unit} took {time}")
  false
}

fn main() -> u8 {
  var markers = Markers("bench")
  _ = markers.password("password")
  _ = markers.card_number("card")
  for unit in units.split('|') {
    if not forms_of(unit).all(form => is_linear(markers, form)) { return 1 }
    if not is_quick_as_prefix(unit) { return 1 }
  }

  0
}
