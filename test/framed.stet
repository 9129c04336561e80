// Times a search of framed output, ordinary and hostile, at two sizes, and counts its findings. An
// argument can set the larger size, in kilobytes.

import canary { Framing, Markers, Output }

// A log is its head, its unit many times over, and its tail.
data Load {
  name: Text,
  head: Text = "",
  unit: Text,
  tail: Text = "",
  leaks_in_unit: Int = 0,
  other_leaks: Int = 0,
}

const card = "4108947524824351"
const lines: Framing = :records("INFO ", "\n")
const events: Framing = :records(`"t":"`, `"`)
const declarations: List<List<Framing>> = [[lines], [events], [:chunks], [:chunks, events]]

fn loads() -> List<Load> {
  row = "00000000: 7061 6e3d 3431 3038 3934 3735 3234 3832  pan=410894752482\n"
  [
    Load { name: "lines", unit: "10:00 INFO GET /items/green%20tea in 3 ms\n" },
    Load { name: "chunked_events", unit: "11\r\n\{\"t\":\"some text\"}\r\n" },
    Load { name: "dump", unit: "00000000: 6361 7264 5f6e 6f3d 2a2a 2a2a 2a2a 2a2a\n" },
    Load { name: "cut_leaks", unit: "INFO 410894752482\nINFO 4351;\n", leaks_in_unit: 1 },
    Load { name: "uncut_leaks", unit: "INFO {card};\n", leaks_in_unit: 1 },
    Load { name: "dumped_leaks", unit: row + "00000010: 3433 3531\n", leaks_in_unit: 2 },
    Load {
      name: "between_spans",
      head: "INFO 41089475\n",
      unit: "INFO  \nWARN {card}\n",
      tail: "INFO 24824351",
      leaks_in_unit: 1,
      other_leaks: 1,
    },
    Load { name: "empty_records", unit: "INFO \n" },
    Load { name: "openings", unit: "INFO " },
    Load { name: "escaped_quotes", head: `"t":"`, unit: `\"` },
    Load { name: "backslashes", head: `"t":"`, unit: `\`, tail: `"` },
    Load { name: "wrong_sizes", unit: "fff0\r\n1\r\n" },
    Load { name: "sized_parts", unit: "8\r\n41089475\r\n2\r\n;;\r\n" },
    Load { name: "sized_leaks", unit: "9\r\n410894752\r\n4\r\n;;;;\r\n", leaks_in_unit: 1 },
    Load { name: "one_size", unit: "0", tail: "\r\n" },
    Load { name: "dashes", unit: "INFO ---------------- ----------------\n" },
    Load { name: "one_row", unit: "4141 " },
  ]
}

// Returns none if there aren't as many findings as there should be.
fn time_of(markers: Markers, load: Load, size: Int) -> Duration? {
  count = size / load.unit.size
  var output = Output()
  for framings in declarations { output.declare("log", framings) }
  output.write("log", load.head)
  for _ in 0..count { output.write("log", load.unit) }
  output.write("log", load.tail)

  start = Clock.monotonic()
  if markers.search(output).size != count * load.leaks_in_unit + load.other_leaks { return none }
  Clock.monotonic() - start
}

fn main() -> u8 {
  kilobytes = match Env.args().map(arg => arg.to_int()) {
    [] => 1000
    [some(size)] => size
    else => {
      Log.line("usage: framed [KILOBYTES]")
      return 2
    }
  }

  var markers = Markers("seed")
  _ = markers.card_number("card")
  _ = markers.password("password")
  _ = markers.token("key", prefix: "-----BEGIN")

  for load in loads() {
    (some(short), some(long)) = (
      time_of(markers, load, kilobytes * 250),
      time_of(markers, load, kilobytes * 1000),
    ) else {
      Log.line("{load.name} had the wrong number of findings")
      return 1
    }

    // Four times the output would take 16 times as long if the time were quadratic. The extra
    // seconds are for a busy machine.
    Console.print("{load.name.pad_end(16)} {short}, and then {long}")
    if long > short * 6 + 2s {
      Log.line("{load.name} took far too long")
      return 1
    }
  }

  0
}
