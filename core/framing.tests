fn texts(text: Str, framing: Framing) -> List<Text> {
  payloads(text, framing).map(it => text.bytes[it.start..it.end].utf8_lossy())
}

fn records(text: Str, opening: Str, closing: Str) -> List<Text> {
  texts(text, :records(opening, closing))
}

test "a record runs to the next closing, or else to the end" {
  expect records("a<b>c<>d<e<f>g>h<i", "<", ">") == ["b", "", "e<f", "i"]
  expect records("a>b", "<", ">").is_empty()
}

test "a record's opening and closing share no bytes" {
  expect records("|a|b|c|", "|", "|") == ["a", "c"]
  expect records("abcbcab1bc", "ab", "bc") == ["c", "1"]
  expect records("ba1cba2", "ba", "cb") == ["1"]
}

test "a quote doesn't close a record after an odd number of the payload's backslashes" {
  expect records(`<a\"b" <c\\"d" <e\\\"f" <\"`, "<", `"`) == [`a\"b`, `c\\`, `e\\\"f`, `\"`]
  expect records(`<a\"""b`, "<", `""`) == [`a\"`]
  expect records(`\"a\\"b"`, `\`, `"`) == ["", `\"b`]
  expect records(`<a\>"b>"`, "<", `>"`) == [`a\`]
}

test "a chunk's size is hex of either case, with any zeros before it and an extension after" {
  size = each("a", "A", "0a", "0".repeat(40) + "a", "a;", "a;b=\"c;d\"")
  expect texts("{size}\r\n0123456789\r\n0\r\n\r\n", :chunks) == ["0123456789", ""]
}

test "what isn't a whole chunk is passed over" {
  head = each("x2", " 2", "2 ", "+2", "0x2", ";2", "", "1", "3", "7fffffffffffffff", "2;a\nb=")
  expect texts("{head}\r\nxy\r\n1\r\nz\r\n", :chunks) == ["z"]
  expect texts(each("2\nxy\r\n", "2\r\nxy\n", "2\r\nxy\r", "2\r\n", "2"), :chunks).is_empty()
}

test "no chunk begins inside another" {
  expect texts("Host: a\n8\r\n\r\n1\r\nx\r\n\r\n", :chunks) == ["\r\n1\r\nx\r\n"]
}
