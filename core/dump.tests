fn rows(text: Str) -> Text {
  payloads(text).map(it => text.bytes[it.start..it.end].utf8_lossy()).join("/")
}

test "an offset has 4 to 16 hex digits, perhaps with 0x before and a mark after" {
  offset = each("0000", "0123456789abcDEF", "0x0010:", "0010|", "\t0x0123456789abcdef", "a_0010")
  expect rows("{offset} 41 42") == "41 42"
}

test "nothing else is an offset" {
  word = each("000", "0123456789abcdef0", "g0000", "0000g", "a0x0000", "0x000", "0000:|", "0000 |")
  expect rows("{word} 41 42") == ""
}

test "a group has 2 or 4 hex digits, after one or two spaces" {
  expect rows("0000  41 4a4B  43   44") == "41 4a4B  43"
  expect rows("0000: 41 {each("4", "424", "424344", "42g", "\t42")}") == "41"
  expect rows("0000: 41 42|AB|") == "41 42"
  expect rows(each("0000:41", "0000:   41", "0000:\t41", "0000:", "0000 \n41")) == ""
}

test "a row has as many groups as fit in 16 bytes" {
  expect rows("0000:" + " 41".repeat(17)) == " 41".repeat(16).trim()
  expect rows("0000:" + " 41".repeat(15) + " 4242 43") == " 41".repeat(15).trim()
}

test "a line's row is the one with most bytes, and the first in a tie" {
  expect rows("2027 10:00 0000: 41 42\r\n0000: 43 44; 0002: 4546\n") == "41 42/43 44"
  expect rows("0000: 41 42 43; 0003: 4445 4647") == "4445 4647"
  expect rows("0000" + " 4141".repeat(8) + "  4242") == " 4141".repeat(8).trim()
}
