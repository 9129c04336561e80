// Joins the payloads of a stack of framings, and keeps where each byte came from.

import ./framing { Framing }
import ./span

// `origins` has each byte's offset in the output.
pub data Joined { bytes: List<u8>, origins: List<Size> }

// Whether these are some of the output's bytes, in order, and each is where its origin says.
pub spec fn Joined.is_from(self, output: [u8]) -> Bool {
  @origins.size == @bytes.size
    and span.are_rising(@origins)
    and every index, at in @origins { at < output.size and @bytes[index] == output[at] }
}

// The outermost framing comes first, and each reads the joined payloads of the one before.
pub fn join(output: [u8], framings: [Framing]) -> Joined {
  require not framings.is_empty()
  claim result.is_from(output)

  var outer = join_one(output, framings[0])
  for next in framings[1..] {
    inner = join_one(outer.bytes, next)
    origins = inner.origins.map(at => outer.origins[at])
    outer = Joined { bytes: inner.bytes, origins }
  }

  outer
}

fn join_one(bytes: [u8], frames: Framing) -> Joined {
  claim result.is_from(bytes)

  payloads = framing.payloads(bytes, frames)
  var origins = List<Size>()
  for done, payload in payloads {
    invariant span.are_rising(origins)
    invariant every origin in origins {
      every later in done..payloads.size { origin < payloads[later].start }
    }

    for at in payload.start..payload.end { origins.push(at) }
  }

  Joined { bytes: origins.map(at => bytes[at]), origins }
}
