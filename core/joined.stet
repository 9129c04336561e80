// Joins the payloads of a stack of framings, and keeps where each byte came from.

import ./framing { Framing }

// `origins` has each byte's offset in the output.
pub data Joined { bytes: List<u8>, origins: List<Size> }

// The outermost framing comes first, and each reads the joined payloads of the one before.
pub fn join(output: [u8], framings: [Framing]) -> Joined {
  require not framings.is_empty()

  var outer = join_one(output, framings[0])
  for next in framings[1..] {
    inner = join_one(outer.bytes, next)
    origins = inner.origins.map(at => outer.origins[at])
    outer = Joined { bytes: inner.bytes, origins }
  }

  outer
}

fn join_one(bytes: [u8], frames: Framing) -> Joined {
  var origins = List<Size>()
  for payload in framing.payloads(bytes, frames) {
    for at in payload.start..payload.end { origins.push(at) }
  }

  Joined { bytes: origins.map(at => bytes[at]), origins }
}
