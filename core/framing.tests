fn texts(text: Str, framing: Framing) -> List<Text> {
  payloads(text, framing).map(it => text.bytes[it.start..it.end].utf8_lossy())
}

fn records(text: Str, opening: Str, closing: Str) -> List<Text> {
  texts(text, :records(opening, closing))
}

test "a record runs to the next closing, or else to the end" {
  expect records("a<b>c<>d<e<f>g>h<i", "<", ">") == ["b", "", "e<f", "i"]
  expect records("a>b", "<", ">").is_empty()
}

test "a record's opening and closing share no bytes" {
  expect records("|a|b|c|", "|", "|") == ["a", "c"]
  expect records("abcbcab1bc", "ab", "bc") == ["c", "1"]
  expect records("ba1cba2", "ba", "cb") == ["1"]
}

test "a quote doesn't close a record after an odd number of the payload's backslashes" {
  expect records(`<a\"b" <c\\"d" <e\\\"f" <\"`, "<", `"`) == [`a\"b`, `c\\`, `e\\\"f`, `\"`]
  expect records(`<a\"""b`, "<", `""`) == [`a\"`]
  expect records(`\"a\\"b"`, `\`, `"`) == ["", `\"b`]
  expect records(`<a\>"b>"`, "<", `>"`) == [`a\`]
}
