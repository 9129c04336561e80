# Reviews

## 2027-01-08, at 63fb706
I called the library from an optimized program that isn't committed. It got 37,000 outputs built from
known answers: whole, overexposed and properly masked values, once and repeated, through up to three
of 16 encoders, and then records, events, chunks, dumps or wrapped lines. Another 4,000 mixes were
compared with a limit, with none, and with their writes cut. I also tried real `xxd`, `hexdump` and
`od` output, huge depths and limits, and up to 10,000 markers.

No generated whole value was missed, nothing panicked, and every limit kept and counted the right
number. There are two bugs.

Unless a case says otherwise, the random bytes are "seed", the depth is 3, and the card named "card"
is 4108947524824351, with its last four allowed. `\r` and `\n` are those characters, and "lines" are
records that open with `INFO ` and close with `\n`.

### Bugs
1. **An allowed fragment is flagged when a chunk's size falls inside it.**
   - Input: with the random bytes "seed 238", the card is 4478268588055937. Declare `[:chunks]`, and
     write `e\r\n{"card":"****5\r\n5\r\n937"}\r\n0\r\n\r\n`. That's `{"card":"****5937"}` in two chunks.
   - Right answer: no finding, as for that body with no chunks. SPEC.md and rule 3 say that an allowed
     fragment is never flagged, and neither of that rule's exceptions applies. Rule 8 keeps what's
     found as written, but this is no leak.
   - What it did: `card reached log, line 2, bytes 16..25, as plain text: 5 of 16 characters
     (***********55937)`. One of the five is the chunk's size. With that cut, 46 of 5,000 seeds fail.
2. **With a card for each request, searching under a megabyte takes minutes.**
   - Input: 10,000 cards named `c0` to `c9999`, each with its last four allowed, and a line for each,
     such as `2027-01-08T10:00:00.123Z INFO order=100000 amount=19.99 card=************0304 status=200`.
     That's 890 KB.
   - Right answer: no finding, within seconds. README.md gives 3 to 15 MB a second, and names no cost
     or limit for the number of markers.
   - What it did: no finding, after 154 s. The same log took 0.06 s with 3 cards. 1,000 cards and
     their 89 KB took 0.7 s, which is 0.13 MB a second.

### Gaps for the owner to decide
Each of these follows a rule or a limit in README.md or NOTES.md, but could hurt a user.

**The whole value is in the output, and the check passes.** The dumps are of `card_no=` and the card,
which their rows cut 8 and 8.
- A dump whose offsets have no colon, after a time in microseconds, as in
  `02:13:59.123456 0000  63 61 72 …`. It's found without the time.
- Plain `hexdump`, `od -x` and `xxd -g4`. So too rows like `0000 - 63 61 …`, or with three spaces
  after the offset.
- An `xxd` dump in a JSON string, as a structured logger would write it, or chunks in base64.
- With lines, `INFO 41089475\nINFO ping\nINFO 24824351\n`.
- Events that are declared for "log" but written to "Log". Nothing says that the declaration is unused.
- Groups that are parted by no-break spaces, `_` or `","`. So too decimal bytes (`[52, 49, 48, …]`),
  UTF-16, and a password in capitals.
- At depth 1, a card in `\x` escapes, with a continued line after its seventh digit and a wrapped
  escape for its ninth. Depth 3 finds it.

**More shows than is allowed, and the check passes.**
- A mask of one or two characters that isn't the size of what it hides. `41089475..4824351` shows 15
  of 16 digits, and `4108-9475-**-4351` shows 12.
- `41089475[REDACTED]4351`, and a line that's wrapped beside a mask, as in `410894\n******4351`.
- Joined payloads can make a longer number. With lines, `INFO 410\nINFO 894****4351\n` is flagged,
  but not after `INFO status 200\n`. Written three times, it's one finding of 6 digits, not three of 10.
- One marker's allowed fragment excuses another's secret, and not just "a digit or two". With cards
  `c0` to `c999`, each logged with its first and last four, 92 have no finding. One is `c7`, as
  `4172********3474`, which is flagged if it's the only marker.
- One character too many of a token, if the piece has a `%` or a `\`, as in `****whdb%`.

**A report misleads.**
- With a limit of 1, `****24351\n410894752482435\n` gives 5 digits "and 1 more". The other shows 15.
- With `[:chunks]`, the card as `%34%31…` in chunks of 3 bytes is two whole leaks. One is
  "percent > hex" at 0..126, which starts in a chunk's size, and the true one is at 3..126.
- These are flagged though nothing leaked: `order 4108 ****4351`, the same cut after `4108` into two
  lines, `%314108 ****4351`, and ` 14108 ****4351` as hex in groups of four with no offsets.

## 2027-01-08, at 24a8077
I looked where the review above didn't, with a caller that isn't committed, and from the tests of a
new project that added the package. I tried:
- Every way to star out some of one card and one password, and 20 such masks on 1,000 seeds.
- 50,000 whole, overexposed and properly masked values, with 9 alphabets, 14 prefixes and policies for
  both ends, under up to three encoders. No whole value was missed, and no allowed fragment flagged.
- 30,000 bare pieces at the edge of `report_from`, refusals to plant, and long random bytes.
- Source code, test logs and dumps of binary files that hold no marker, and output that's cut short.
- The time and memory for tokens of up to 4,000 characters, and for 45 repeated patterns.

Nothing panicked. There are three bugs, and the two above are still open. The defaults are as above.

### Bugs
1. **A masked value can be missed if it shows characters from its middle.** Here the card's policy
   allows nothing.
   - Input: with the random bytes "seed 4", the card is 4944567958963505. Write `4*** 5*** 5*** 3***`,
     which shows the first digit of each group.
   - Right answer: one finding of 4 digits. README.md reports "a value whose other characters are
     masked" from 4 digits on, and every mask here is just the size of what it hides. With "seed 0",
     `4*** 4*** 3*** 0***` is reported.
   - What it did: no finding, so the check passes. That mask passes with 210 of 1,000 seeds, and
     each group's last digit with 186. `44***9***2929***` passes with "seed 147", though it shows 7
     digits, and so does the password `k***0***g***t***` with "seed 290".
   - Such a value can also be misreported. With "seed 16", `4*** 1*** 6*** 7***` is given as
     `4***1***6******7`, which shows a digit that was masked. That happens with 83 of 1,000 seeds.
     With "seed 59", `40*****68*****68` is two findings, at 0..9 and 7..16, against rule 5.
2. **A test that's written as in README.md doesn't print the failure's text.**
   - Input: in a test, write the card on five lines and then the password, call
     `markers.check(output, limit: 2)` with no `catch`, and run `stet test`.
   - Right answer: `found 6 leaks:` and a line for each finding kept, as README.md shows under that
     call. The ticket asked for a limit so that a second marker could be spotted there.
   - What it did: `stet test` printed `a call failed here, with Leaked { findings: [Finding { marker:
     "card", …`, which was cut off in the second finding, and the name of a file of whole values. The
     password and the count of 3 more weren't shown. The text itself is right, and is printed with
     `catch e { panic("{e}") }`, but README.md doesn't say to do that.
3. **A search can take more memory than README.md's bounds.** This one is minor.
   - Input: 10 MB of the line `GET /a%2520b from C:\\temp in 3 ms`, with a card, a password and a token.
   - Right answer: "up to 70 times its size", since no backslash ends a line.
   - What it did: it peaked at 984 MB, of which 40 MB was my caller's. The line
     `make C:\\temp a%2520 \` took 1,219 MB, where the bound is 100 times.

### Gaps for the owner to decide
Each of these follows a rule or a limit in README.md or NOTES.md, but could hurt a user.

**The whole value is in the output, and the check passes.**
- With `[:chunks]`, a reply that's cut short in its last chunk, as in `8\r\n41089475\r\n8\r\n24824351`.
  So too one whose `\r\n` became `\n`, as when it's read as text.
- A card in pairs, as in `41 08 94 75 24 82 43 51`. That's how a dump shows packed decimal digits,
  which payment messages use.
- A token of hex digits that's written as bytes (`4a:b2:c7:…`) or in capitals.
- A dump with 32 bytes a row, as from `xxd -c 32`, whose rows cut the card 8 and 8.

**More shows than is allowed, and the check passes.**
- A piece just after a `%` or a `\` loses what looks like an escape's digits. `LIKE '%7524824351%'`
  shows 10 digits and passes, but is flagged without its first `%`.

**Nothing leaked, and the check fails.** README.md's rates of chance matches leave out dots, which
count as a mask. Of 100 seeds:
- 14 flag a token of 32 hex digits in 8,000 lines like `Updating 8af66f9...e7cce0d main`.
- 7 flag the card in 8,000 lines like `step 47573... 99 ms`.
- 2 flag the password in an `xxd` dump of 60 KB of random bytes.
