// Times a search of each kind of output, ordinary and hostile, and checks that it finds the one
// leak at its end. Two arguments can set the size in kilobytes and the number of markers.

import canary { Markers, Output }
import codec
import random { Rng }

type Load =
  | json_log
  | text_log
  | base64_blob
  | hex_dump
  | binary
  | digits
  | backslashes
  | nested_percent
  | stars
  | blank_lines
  | escaped_blanks
  | repeated_base64
  | wrapped_escapes
  | number_ends

fn piece_of(load: Load, card: Str, edit rng: Rng) -> List<u8> {
  id = rng.below(1_000_000)
  match load {
    :json_log => concat([
      `{"time":"2027-01-07T10:00:00.123Z","level":"info","url":"/items?q=green%20tea&id=`,
      "{id}\",\"trace\":\"{codec.hex(rng.bytes(16))}\",",
      `"message":"said \"hello\"\n  at handler (main.js:12)"}`,
      "\n",
    ])
    :text_log =>
      concat(["10:00:00.123 INFO GET /items/{id}/green%20tea from C:\\temp in 3 ms...\n"])
    :base64_blob =>
      concat([codec.base64("Row {id} of the report that was attached to this message"), "\n"])
    :hex_dump => concat([codec.hex("row {id} of the table"), "\n"])
    :binary => rng.bytes(100)
    :digits => concat(["{id},"])
    :backslashes => concat([`\`.repeat(100)])
    :nested_percent => concat(["%252525{id}"])
    :stars => concat(["*".repeat(100)])
    :blank_lines => concat(["\n".repeat(100)])
    :escaped_blanks => concat(["%20".repeat(100)])
    :repeated_base64 => concat(["V".repeat(100)])
    :wrapped_escapes => concat(["make {id} \\\n  --in C:\\\\\\\n\\temp \\x41\\\nx42 "])
    :number_ends => concat(["order {id}{card[..4]} **** {card[12..]}{id}\n"])
  }
}

fn main() -> u8 {
  (kilobytes, count) = match Env.args().map(arg => arg.to_int()) {
    [] => (500, 3)
    [some(size), some(markers)] => (size, markers)
    else => {
      Log.line("usage: large [KILOBYTES MARKERS]")
      return 2
    }
  }

  var markers = Markers("bench"), rng = random.new(1)
  password = markers.password("leaked")
  card = markers.card_number("card")
  for number in 2..count { _ = markers.token("token {number}") }

  for load in Load.all {
    var output = Output(), size = 0
    while size < kilobytes * 1000 {
      piece = piece_of(load, card, edit rng)
      output.write("log", piece)
      size += piece.size
    }

    output.write("log", codec.hex(codec.base64(password.percent_encode())))
    start = Clock.monotonic()
    findings = markers.search(output)
    if not is_quick(load.name, Clock.monotonic() - start, kilobytes) { return 1 }
    if findings is not [found] or not found.is_complete() or found.start != size {
      Log.line("expected just the planted leak, but got {findings}")
      return 1
    }
  }

  if not is_every_leak_found(markers, password, kilobytes * 1000 / 20) { return 1 }
  if is_every_leak_counted(markers, password, kilobytes * 1000 / 50) { 0 } else { 1 }
}

// Output that's all leaks, written a few bytes at a time, mustn't take quadratic time either.
fn is_every_leak_found(markers: Markers, password: Str, count: Int) -> Bool {
  var output = Output()
  for _ in 0..count {
    for chunk in "pw={password}\n".bytes.chunks(3) { output.write("log", chunk) }
  }

  start = Clock.monotonic()
  findings = markers.search(output)
  if not is_quick("all_leaks", Clock.monotonic() - start, count * 20 / 1000) { return false }
  findings.map(it => (it.line, Int(it.start))) == List.filled_by(count, at => (at + 1, at * 20 + 3))
}

// Nor may a limit, with many findings in one destination and a few in each of many others.
fn is_every_leak_counted(markers: Markers, password: Str, requests: Int) -> Bool {
  var output = Output()
  output.declare("log", [:records("<", ">")])
  for request in 0..requests {
    output.write("log", "<{password[..4]}><{password[4..8]};>\n")
    output.write("reply {request}", "{password};".repeat(2))
  }

  output.write("log", password)
  start = Clock.monotonic()
  findings = markers.search(output, limit: 1)
  if not is_quick("limited", Clock.monotonic() - start, requests * 50 / 1000) { return false }
  findings.all(it => it.is_complete())
    and findings.map(it => Int(it.more)) == [requests] + List.filled(requests, 1)
}

// Prints a search's time. The limit is many times what any of them takes, even on a slow machine.
fn is_quick(name: Str, time: Duration, kilobytes: Int) -> Bool {
  Console.print("{name.pad_end(16)} {time}")
  if time <= 20ms * max(kilobytes, 100) { return true }

  Log.line("{name} took far too long")
  false
}
