import canary { Leaked, Markers, Output, Policy }
import codec

test "a check passes until something leaks, and then lists each leak" {
  var markers = Markers("seed"), output = Output()
  password = markers.password("password")
  card = markers.card_number("card", Policy { allow_last: 4 })
  output.write("log", "paid with ****{card[12..]}\n")
  expect markers.check(output) succeeds

  output.write("log", codec.hex(codec.base64(password)))
  output.write("reply", "****{card[11..]}")
  expect markers.check(output) fails Leaked { .. }
  expect "{Leaked { findings: markers.search(output) }}".lines() == [
    "found 2 leaks:",
    "  password reached log, line 2, bytes 19..63, as hex > base64: all 16 characters ({password})",
    "  card reached reply, line 1, bytes 4..9, as plain text: 5 of 16 characters (***********{card[11..]})",
  ]
}

test "a check goes only as deep as it's asked to" {
  var markers = Markers("seed"), output = Output()
  output.write("log", codec.hex(markers.password("password")))
  expect markers.check(output, depth: 0) succeeds
  expect markers.check(output, depth: 1) fails Leaked { .. }
}

test "with no markers, or no output, there's nothing to find" {
  var markers = Markers("seed"), output = Output()
  output.write("log", "text")
  expect markers.check(output) succeeds
  _ = markers.password("password")
  expect markers.check(Output()) succeeds
}
