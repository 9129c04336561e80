import canary { EmptyDelimiter, Finding, Framing, Output, Piece, Policy, WriteRange }
import ./framing_model { events, lines }
import ./helpers { only, search_framed }
import ./known { card, with_card, with_card_and_password }

fn search(log: Str, declarations: [List<Framing>] = [], depth: Size = 3) -> List<Finding> {
  search_framed(with_card_and_password(), log, declarations, depth)
}

fn spans(finding: Finding) -> Text { finding.spans.map(it => "{it.start}..{it.end}").join(" ") }

test "a value is found across prefixed lines, and its writes leave out the prefix" {
  var output = Output()
  output.declare("log", [lines])
  output.write("log", "10:00 INFO 41089475\n")
  output.write("log", "10:00 INFO 24824351\n")

  finding = only(with_card_and_password().search(output, 0))
  expect finding.framings == [lines] and spans(finding) == "11..19 31..39"
  expect finding.pieces == [Piece { from: 0, to: 16, start: 11, end: 39 }]
  expect finding.writes
    == [WriteRange { write: 0, start: 11, end: 19 }, WriteRange { write: 1, start: 11, end: 19 }]

  expect "{finding}"
    == "card reached log, line 1, bytes 11..39, across records, as plain text: "
      + "all 16 characters (4108947524824351)"
}

test "a declaration is only for its own destination" {
  var output = Output()
  output.declare("reply", [lines])
  output.write("log", "10:00 INFO 41089475\n10:00 INFO 24824351\n")
  expect with_card_and_password().search(output, 0).is_empty()
  expect output.bytes("reply") is none
}

test "a declaration doesn't change the order of the destinations" {
  var output = Output()
  output.declare("log", [lines])
  output.write("reply", card)
  output.write("log", card)
  expect with_card_and_password().search(output).map(it => it.destination) == ["reply", "log"]
}

test "records with an empty opening or closing are refused, and nothing is declared" {
  var output = Output()
  output.write("log", "INFO 41089475\nINFO 24824351\n")
  empty = each(Framing.records("", "\n"), Framing.records("INFO ", ""))
  expect output.declare("log", [empty]) fails EmptyDelimiter {}
  expect output.declare("log", [lines, empty]) fails EmptyDelimiter {}
  expect with_card_and_password().search(output).is_empty()
}

test "a framing takes no depth, and an escaped quote doesn't end an event" {
  log = `{"t":"\"YW5uOlAk"}{"t":"THFlSjBNM"}{"t":"GUwZjVtb2E="}`
  finding = only(search(log, [[events]], 1))
  expect finding.marker == "password" and finding.is_complete() and finding.encodings == [:base64]
  expect spans(finding) == "13..16 24..33 41..51"
}

test "a copy between a finding's spans is a leak of its own" {
  findings = search("INFO 41089475\nWARN 4108947524824351\nINFO 24824351", [[lines]])
  expect findings.map(it => (it.shown, it.framings.size, it.line, spans(it)))
    == [(16, 1, 1, "5..13 41..49"), (16, 0, 2, "19..35")]
}

test "a value that no framing cuts is reported with none" {
  finding = only(search("INFO 4108947524824351\n", [[lines], []]))
  expect finding.framings.is_empty() and spans(finding) == "5..21"
}

test "joined payloads are judged by the marker's policy" {
  expect search("INFO ****43\nINFO 51\n", [[lines]]).is_empty()

  finding = only(search("INFO ****243\nINFO 51\n", [[lines]]))
  expect finding.shown == 5 and spans(finding) == "9..12 18..20"
}

test "each declaration is searched by itself, and a repeat changes nothing" {
  log = "A: 41089475\nB: P$Lqe\nA: 24824351\nB: J0M0e0f5moa\n"
  (a, b) = (Framing.records("A: ", "\n"), Framing.records("B: ", "\n"))
  findings = search(log, [[a], [b]])
  expect findings.map(it => (it.marker, it.shown, it.line, spans(it)))
    == [("card", 16, 1, "3..11 24..32"), ("password", 16, 2, "15..20 36..47")]

  expect search(log, [[a], [b], [a], [b]]) == findings
}

// As written, the last of these can seem to end with the card's last digit.
test "a part that a framed finding includes isn't reported again, wherever the cut is" {
  text = each(card, "4108 9475 2482 4351", "410894****824351", "4****1089475248")
  at = each(1..text.size)
  finding = only(search("INFO {text[..at]}\nINFO {text[at..]}\n", [[lines]]))
  expect finding.visible == only(search(text)).visible
  expect spans(finding) == "5..{5 + at} {11 + at}..{11 + text.size}"
}

test "in a tie, the fewest framings win, and then the earliest declared" {
  log = "> INFO 41089475\n;> INFO 24824351\n;"
  (quoted, short) = (Framing.records("> ", ";"), Framing.records("O ", "\n"))
  expect only(search(log, [[quoted, lines]])).framings == [quoted, lines]
  expect only(search(log, [[quoted, lines], [short], [lines]])).framings == [short]
  expect only(search(log, [[lines], [short], [lines]])).framings == [lines]
}

test "fewer encodings win over fewer framings" {
  log = `\n41089475\n24824351`.replace(`\n`, `\r\n`)
  expect only(search(log)).encodings == [:backslash]
  expect only(search(log, [[:records(`\n`, `\r`)]])).encodings.is_empty()
}

test "a part that begins in the framing, before a framed finding, is still reported" {
  findings = search("4108947524;4108824351;", [[:records("4108", ";")]])
  expect findings.map(it => (it.visible, it.framings.size))
    == [("4108947524******", 0), ("****947524824351", 1)]
}

test "a value is found across chunks, unless one's size is wrong" {
  log = "8\r\n41089475\r\n8;a=b\r\n24824351\r\n"
  finding = only(search(log, [[:chunks]]))
  expect finding.visible == card and spans(finding) == "3..11 20..28"
  expect search(log.replace("8;a=b", "ffffffffffffffffff"), [[:chunks]]).is_empty()
}

test "a value is found across events that chunks have cut" {
  log = ["a", `{"t":"4108`, "16", `9475"}{"t":"24824351"}`, "0", "", ""].join("\r\n")
  finding = only(search(log, [[:chunks, events]]))
  expect finding.visible == card and spans(finding) == "9..13 19..23 31..39"
  expect "{finding}".contains("across chunks > records, as plain text")
}

// As written, the sizes 4 and 8 make a wrapped 475248, most of whose bytes are framing.
test "a part that runs into the sizes of chunks isn't reported again" {
  markers = with_card(Policy { report_from: 6 })
  log = "2\r\n41\r\n4\r\n0894\r\n4\r\n7524\r\n8\r\n824351;;\r\n"
  expect search_framed(markers, log, []).any(it => it.visible == "*****475248*****")
  expect only(search_framed(markers, log, [[:chunks]])).is_complete()
}

test "a dump's rows are read with nothing declared, and take one level of hex" {
  log = """
    DEBUG 00000000: 6361 7264 5f6e 6f3d 3431 3038 3934 3735  card_no=41089475
    DEBUG 00000010: 3234 3832 3433 3531                      24824351
    """

  finding = only(search(log, depth: 1))
  expect finding.visible == card and spans(finding) == "36..55 90..109"
  expect "{finding}".contains("across dump, as hex")
  expect search(log, depth: 0).is_empty()
}

test "a dump's text column is a leak of its own" {
  log = """
    00000000: 7061 6e3d 3431 3038 3934 3735 3234 3832  pan=410894752482
    00000010: 3433 3531                                4351
    """

  [whole, column] = search(log) else panic("there aren't two findings")
  expect whole.visible == card and whole.framings == [:dump] and whole.encodings == [:hex]
  expect spans(whole) == "20..49 78..87"
  expect column.shown == 12 and column.framings.is_empty() and column.encodings.is_empty()
  expect spans(column) == "55..67"
}

test "a dump comes last in a tie, even if it's declared, but before a stack" {
  log = "> 0000: 3431 3038 3934 3735\n> 0008: 3234 3832 3433 3531\n"
  after_colon: Framing = :records(": ", "\n")
  expect only(search(log, [[:dump], [after_colon]])).framings == [after_colon]
  expect only(search(log, [[:records(">", "!"), after_colon]])).framings == [:dump]
}

test "a dump that another framing has cut is only read whole if it's declared there" {
  log = "e\r\n0000: 3431 303\r\n26\r\n8 3934 3735\n0008: 3234 3832 3433 3531\n\r\n"
  expect only(search(log, [[:chunks]])).shown == 10  // As written, 3934 is an offset.
  expect only(search(log, [[:chunks, :dump]])).visible == card
}

test "a card in groups is one finding with no framing, though it looks like a row" {
  finding = only(search(each("", "2027 ") + "4108 9475 2482 4351"))
  expect finding.visible == card and finding.framings.is_empty()
}

// As written, the offset's 30 is a 0 before the card's start.
test "a row's offset doesn't make a longer number of a masked value" {
  expect only(search("00000030: 3431 3038 2a2a 2a2a 3433 3531")).visible == "4108********4351"
  expect search("00000030: 3134 3130 382a 2a2a 2a34 3335 31").is_empty()
}

// These are " 14108 ****4351;" and "   14108 ****4351;".
test "in hex with no offsets, a line's first group is no part of a longer number" {
  expect only(search("2031 3431 3038 202a 2a2a 2a34 3335 313b")).visible == "4108********4351"
  expect search("2020 2031 3431 3038 202a 2a2a 2a34 3335 313b").is_empty()
}
