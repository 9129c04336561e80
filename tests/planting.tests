import canary { Markers, Policy }
import codec
import ./helpers { only, search_log }

test "the same random bytes give the same values, in any order" (random_bytes: List<u8>) {
  var one = Markers(random_bytes), other = Markers(random_bytes)
  password = one.password("password")
  card = one.card_number("card")
  expect other.card_number("card") == card
  expect other.password("password") == password
}

test "other random bytes, or another name, give another value" {
  var seen = Set<Text>()
  for random_bytes in ["", "\0", "\0\0", "a", "ab"] {
    var markers = Markers(random_bytes)
    for name in ["", "b", "c"] { seen.add(markers.password(name)) }
  }

  expect seen.size == 15
}

test "a password passes the usual rules" (random_bytes: List<u8>) {
  size = each(6, 16, 64)
  var markers = Markers(random_bytes)
  password = markers.password("password", size: size)
  expect password.size == size
  for class in ["ABCDEFGHIJKLMNOPQRSTUVWYZ", "abcdefghijklmnopqrstuvwyz", "0123456789", "!@$"] {
    expect password.bytes.any(byte => class.bytes.has(byte))
  }
}

fn passes_luhn(number: Str) -> Bool {
  doubled = [0, 2, 4, 6, 8, 1, 3, 5, 7, 9]
  var sum = 0
  for place, byte in number.bytes.reversed() {
    digit = byte.to_digit(10) else return false
    sum += if place % 2 == 1 { doubled[digit] } else { digit }
  }

  sum % 10 == 0
}

expect passes_luhn("4242424242424242") and not passes_luhn("4242424242424241")

test "a card number passes the Luhn check" (random_bytes: List<u8>) {
  var markers = Markers(random_bytes)
  card = markers.card_number("card")
  expect card.size == 16 and card.starts_with("4") and passes_luhn(card)
}

test "a token has its prefix, and no mask or separator after it" (random_bytes: List<u8>) {
  var markers = Markers(random_bytes)
  token = markers.token("key", size: 40, prefix: "xoxb-", alphabet: "abxX-.*+#")
  expect token.size == 45 and token.starts_with("xoxb-")
  expect token.bytes[5..].all(byte => byte is 'a' | 'b')
}

test "a marker that couldn't be searched for is refused, and its name stays free" {
  var markers = Markers("seed")
  expect markers.password("a", size: 5) fails :too_short(6)
  expect markers.token("a", size: 4, alphabet: canary.digits) fails :too_short(9)
  expect markers.token("a", alphabet: "aaax") fails :alphabet_too_small
  expect markers.token("a", alphabet: "abcé") fails :not_visible_ascii
  expect markers.token("a", prefix: "Bearer ") fails :not_visible_ascii
  expect markers.card_number("a", Policy { allow_first: 12, allow_last: 4 }) fails :nothing_secret
  expect markers.token("a", Policy { allow_last: 24 }, prefix: "sk_") fails :nothing_secret
  expect markers.password("a").size == 16
  expect markers.card_number("a") fails :name_taken("a")
}

// A test that fixed its random bytes may have these values written in its expected output.
test "fixed random bytes give the values that they always have" {
  var markers = Markers("seed")
  expect [markers.password("password"), markers.card_number("card"), markers.token("token")]
    == ["P$LqeJ0M0e0f5moa", "4108947524824351", "yySNGhQh2L60rJZRTnvPEVDw"]
}

test "a refusal says what's wrong" {
  problems: List<canary.Problem> = [
    :name_taken("a"),
    :not_visible_ascii,
    :alphabet_too_small,
    :too_short(6),
    :nothing_secret,
  ]
  expect problems.map(problem => "{problem}") == [
    "there's already a marker named a",
    "a prefix or an alphabet has to be visible ASCII, with no spaces",
    "an alphabet needs two characters besides masks and separators",
    "a value with under 6 random characters could show up by chance",
    "the policy allows the whole value to show",
  ]
}

test "a token whose prefix is thousands of one letter is found in good time" {
  var markers = Markers("seed")
  token = markers.token("token", prefix: "A".repeat(3000))
  expect only(search_log(markers, token)).is_complete()
}

test "any prefix, alphabet and size is refused, or gives a value that's found" (
  prefix: Text,
  alphabet: Text,
  size: u8,
  policy: Policy,
) {
  var markers = Markers("seed")
  token = markers.token("token", policy, size, prefix, alphabet + each("", "01")) catch _ { return }
  expect search_log(markers, codec.base64(token), 1).any(it => it.visible == token)
}
