// Looks for leaks in a shop's checkout, which has two of them.

import canary { Markers, Output, Policy }
import codec

// The code under test. A real test would capture its log and its replies in the same way.
fn check_out(password: Str, card: Str, edit output: Output) {
  output.write("log", "charging card **** **** **** {card[12..]}\n")

  // The retry's URL holds the credentials, and a small buffer cuts the line in two.
  line = "retrying /pay?auth={codec.base64("ann:{password}").percent_encode()}\n"
  output.write("log", line[..30])
  output.write("log", line[30..])

  // This mask is one digit short.
  output.write("reply", "\{\"declined\":\"***********{card[11..]}\"}")
}

fn main() {
  // With `Random.bytes(16)`, each run would have new values.
  var markers = Markers("demo"), output = Output()
  password = markers.password("password")
  card = markers.card_number("card", Policy { allow_last: 4 })

  check_out(password, card, edit output)

  for finding in markers.search(output) {
    Console.print("{finding}")
    for range in finding.writes {
      Console.print("  write {range.write}, bytes {range.start}..{range.end}")
    }
  }
}
