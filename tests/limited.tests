import canary { Finding, Leaked, Limit, Output, Span }
import codec
import ./framing_model { lines }
import ./helpers { only }
import ./known { card, password, with_card_and_password }

fn log(text: Str) -> Output {
  var output = Output()
  output.write("log", text)
  output
}

fn records(text: Str) -> Output {
  var output = log(text)
  output.declare("log", [lines])
  output
}

fn search(output: Output, limit: Limit?) -> List<Finding> {
  with_card_and_password().search(output, limit: limit)
}

// Each finding's range, and its count of more.
fn ranges(findings: [Finding]) -> Text {
  findings.map(it => "{it.start}..{it.end}+{it.more}").join(" ")
}

fn failure(output: Output, limit: Limit?, depth: Size = 3) -> Leaked {
  markers = with_card_and_password()
  markers.check(output, depth, limit) catch leaked { return leaked }
  panic("the check passed")
}

test "a limit keeps the early findings, and a check's text still counts every leak" {
  output = log("{card}\n".repeat(5))
  expect ranges(search(output, 2)) == "0..16+0 17..33+3"
  expect "{failure(output, 2)}".lines() == [
    "found 5 leaks:",
    "  card reached log, line 1, bytes 0..16, as plain text: all 16 characters ({card})",
    "  card reached log, line 2, bytes 17..33, as plain text: all 16 characters ({card}), and 3 more",
  ]
}

test "only the count of leaks has commas in a check's text" {
  expect "{failure(log("{card}\n".repeat(1002)), 1)}".lines() == [
    "found 1,002 leaks:",
    "  card reached log, line 1, bytes 0..16, as plain text: all 16 characters ({card}), and 1001 more",
  ]
}

test "a limit changes nothing until there are more findings than it" {
  output = log("{card}\n".repeat(5))
  all = with_card_and_password().search(output)
  expect ranges(all) == "0..16+0 17..33+0 34..50+0 51..67+0 68..84+0"
  expect search(output, each(5, 100)) == all

  findings = search(output, 4)
  expect ranges(findings) == "0..16+0 17..33+0 34..50+0 51..67+1"
  expect "{findings[3]}".ends_with(", and 1 more")
}

test "a limit counts for each marker by itself" {
  output = log("{card}\n{password}\n{card}\n{password}\n{card}\n")
  expect search(output, 1).map(it => it.marker) == ["card", "password"]
  expect ranges(search(output, 1)) == "0..16+2 17..33+1"
  expect search(output, 2).map(it => (it.line, it.more)) == [(1, 0), (2, 0), (3, 1), (4, 0)]
}

test "a limit counts for each destination by itself" {
  var output = Output()
  for name in ["reply", "reply", "log", "log", "log"] { output.write(name, "{card}\n") }
  expect search(output, 1).map(it => it.destination) == ["reply", "log"]
  expect ranges(search(output, 1)) == "0..16+1 0..16+2"
  expect "{failure(output, 1)}".starts_with("found 5 leaks:")
}

test "parts are limited too, and allowed fragments still pass" {
  findings = search(log("paid ****24351\n".repeat(3)), 2)
  expect ranges(findings) == "9..14+0 24..29+1" and findings.all(it => it.shown == 5)
  expect with_card_and_password().check(log("paid ****4351\n".repeat(3)), limit: 1) succeeds
}

test "a limit keeps an early finding under an encoding, and counts only what the depth reaches" {
  output = log("34313038393437353234383234333531;{card}")
  deep = search(output, 1)
  expect ranges(deep) == "0..32+1" and deep[0].is_complete() and deep[0].encodings == [:hex]

  shallow = with_card_and_password().search(output, 0, 1)
  expect ranges(shallow) == "33..49+0" and shallow[0].encodings.is_empty()
  expect failure(output, 1).findings == deep and failure(output, 1, depth: 0).findings == shallow
}

test "a limit counts leaks across records, and not each reading of one" {
  framed = only(search(records("INFO 41089475\nINFO 24824351;\n".repeat(3)), 1))
  expect framed.is_complete() and framed.framings == [lines] and framed.more == 2
  expect framed.spans == [Span { start: 5, end: 13 }, Span { start: 19, end: 27 }]

  plain = search(records("INFO {card}\n".repeat(2)), 1)
  expect ranges(plain) == "5..21+1" and plain[0].framings.is_empty()
}

test "the first whole value takes the last place, if only parts would be kept" {
  output = log("paid ****24351\n".repeat(3) + "{card}\n".repeat(2))
  expect ranges(search(output, 1)) == "45..61+4"
  expect ranges(search(output, 2)) == "9..14+0 45..61+3"
  expect ranges(search(output, 4)) == "9..14+0 24..29+0 39..44+0 45..61+1"
}

test "a whole value across records isn't left out for a part either" {
  output = records("paid ****24351\nINFO 41089475\nINFO 24824351\n")
  expect ranges(search(output, 1)) == "20..42+1"
}

test "an early part doesn't give way to a second whole value, or to a larger part" {
  expect ranges(search(log("{card}\npaid ****24351\n{card}\n"), 2)) == "0..16+0 26..31+1"
  expect ranges(search(log("paid ****24351\npaid ****947524824351\n"), 1)) == "9..14+1"
}

// The card's first characters, which are only found across the records.
fn framed_part(size: Int) -> Text { "INFO {card[..6]}\nINFO {card[6..size]};\n" }

fn amounts(findings: [Finding]) -> Text { findings.map(it => "{it.shown}+{it.more}").join(" ") }

test "a framed part doesn't take the place of a larger one that's kept with no framing" {
  text = framed_part(9) + "WARN {card[..12]};\nWARN {card[..14]};\n"
  expect amounts(search(log(text), 1)) == "12+1"
  expect amounts(search(records(text), 1)) == "12+2"
  expect amounts(search(records(text), 2)) == "9+0 14+1"
}

test "nor does it if the larger one lies within another framed part" {
  text = framed_part(9) + "INFO {card[..12]}\nINFO {card[12..14]};\n"
  expect amounts(search(log(text), 1)) == "12+0"
  expect amounts(search(records(text), 1)) == "14+1"
}

test "nor does a part in a dump, which nobody declared" {
  output = log("0000: 3431 3038 3934\n0006: 3735 32\n;{card[..12]}")
  expect amounts(search(output, none)) == "9+0 12+0"
  expect amounts(search(output, 1)) == "12+1"
}

test "an early framed part is kept if nothing larger would be with no framing" {
  later = each(framed_part(12) + framed_part(14), "WARN {card[..9]};\nWARN {card[..14]};\n")
  expect ranges(search(records(framed_part(9) + later), 1)) == "5..20+2"
}

type Secret = card | password
type Destination = log | reply
type Form = plain | hex | cut | cut_late

table Amount | size: Int {
  small      | 10
  medium     | 12
  large      | 14
  whole      | 16
}

data Leak { secret: Secret, destination: Destination, form: Form, amount: Amount }
type Leaks = List<Leak> where it.size <= 24

fn written(leaks: [Leak]) -> Output {
  var output = Output()
  for leak in leaks {
    part = (if leak.secret is :card { card } else { password })[..leak.amount.size]
    output.write(leak.destination.name, match leak.form {
      :plain => "INFO {part};\n"
      :hex => "WARN {codec.hex(part)};\n"
      :cut => "INFO {part[..5]}\nINFO {part[5..10]}\nINFO {part[10..]};\n"
      :cut_late => "INFO {part[..9]}\nINFO {part[9..]};\n"
    })
  }

  output
}

fn like(found: Finding, findings: [Finding]) -> List<Finding> {
  findings.filter(it => it.marker == found.marker and it.destination == found.destination)
}

// A plain model of a limit, on the findings of one marker in one destination.
fn kept_of(group: [Finding], limit: Int, unframed: [Finding]) -> List<Finding> {
  if group.size <= limit { return group }

  needed = (group.filter(it => it.is_complete()) + unframed).map(it => it.shown).max() else 0
  first = group.find_where(it => it.shown >= needed) else panic("a framing hid a leak")
  group[..limit - 1] + [Finding { ..group[max(first, limit - 1)], more: group.size - limit }]
}

test "a limit agrees with a plain model, on any mix of leaks" (leaks: Leaks) {
  var output = written(leaks)
  output.declare("log", [lines])
  (all, unframed) = (search(output, none), search(written(leaks), none))
  for limit in 1..=4 {
    expected = all.filter_map(found => {
      kept = kept_of(like(found, all), limit, kept_of(like(found, unframed), limit, []))
      kept.first_where(it => Finding { ..it, more: 0 } == found)
    })

    expect search(output, limit) == expected
    if all.size > 0 {
      leaked = failure(output, limit)
      expect leaked.findings == expected and "{leaked}".starts_with("found {all.size} leak")
    }
  }
}
