// Times a search with a marker for each request, and checks whose values it finds. An argument can
// set the number of requests.

import canary { Markers, Output, Policy }
import codec

// What each request writes, and whether that's a leak.
table Load     | leaks: Bool {
  last_four    | false
  in_groups    | false
  real_times   | false
  replies      | false
  passwords    | false
  one_too_many | true
  whole_cards  | true
  in_base64    | true
}

fn line_of(load: Load, request: Int, value: Str) -> Text {
  shown = match load {
    :last_four | :real_times | :replies | :passwords => "************{value[12..]}"
    :in_groups => "**** **** **** {value[12..]}"
    :one_too_many => "***********{value[11..]}"
    :whole_cards => Text(value)
    :in_base64 => codec.base64(value)
  }

  ms = if load is :real_times { request * 37 % 60_000 } else { 123 }
  time = "2027-01-08T10:00:{(ms / 1000).zero_pad(2)}.{(ms % 1000).zero_pad(3)}Z"
  "{time} INFO order={100_000 + request} amount=19.99 card={shown} status=200\n"
}

// Returns none if the findings are wrong. One value is written whole, after all the requests.
fn time_of(load: Load, count: Int) -> Duration? {
  var markers = Markers("seed"), output = Output(), values = List<Text>()
  for request in 0..count {
    (name, policy) = ("c{request}", Policy { allow_last: 4 })
    value = if load is :passwords {
      markers.password(name, policy)
    } else {
      markers.card_number(name, policy)
    }

    output.write(
      if load is :replies { "reply {request}" } else { "log" },
      line_of(load, request, value),
    )
    values.push(value)
  }

  if load is :last_four and not markers.search(output).is_empty() { return none }

  size = output.bytes("log")?.size else 0
  output.write("log", values[7])
  start = Clock.monotonic()
  var findings = markers.search(output)
  time = Clock.monotonic() - start

  last = try findings.pop()
  if (last.marker, last.shown, last.start, last.end) != ("c7", 16, size, size + 16) { return none }

  // Among so many cards, several can end in the same five digits.
  found = Set.of(findings.map(it => it.marker))
  if found.size == if load.leaks { count } else { 0 } { time } else { none }
}

fn main() -> u8 {
  count = Env.args().first()?.to_int() else 10_000
  for load in Load.all {
    time = time_of(load, count) else {
      Log.line("{load.name} had the wrong findings")
      return 1
    }

    Console.print("{load.name.pad_end(13)} {time}")
    if time > 10s {
      Log.line("{load.name} took too long")
      return 1
    }
  }

  0
}
