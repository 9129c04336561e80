// Counts the sets of markers that fail a check by chance, on logs that hold no leak. README.md
// gives these rates. An argument can set the number of sets.

import canary { Markers, Output, Policy }
import random { Rng }

// Each kind of log, its number of lines, and the most sets in 1,000 that it may fail. All but the
// last have the card masked as allowed, after a number.
table Load     | lines: Int | most_failures: Int {
  long_number  | 1000       | 0
  time         | 1000       | 0
  price        | 1000       | 0
  six_digits   | 1000       | 10
  four_digits  | 1000       | 150
  fitting_mask | 1000       | 150
  banners      | 3000       | 10
}

fn line_of(load: Load, last_four: Str, edit rng: Rng) -> Text {
  (short, long) = (1000 + rng.below(9000), 100_000 + rng.below(900_000))
  match load {
    :long_number => "order {short}{long} ****{last_four}"
    :time => "12:00:03.{short} ****{last_four}"
    :price => "paid {short / 100}.{(short % 100).zero_pad(2)} ****{last_four}"
    :six_digits => "order {long} ****{last_four}"
    :four_digits => "order {short} ****{last_four}"
    :fitting_mask => "order {long} ********{last_four}"
    :banners => "12:00:03.{short} *** {rng.below(5000)} done *** job {long}... {rng.next()}"
  }
}

fn fails_check(load: Load, seed: Int) -> Bool {
  var markers = Markers("seed {seed}"), output = Output(), rng = random.new(seed)
  card = markers.card_number("card", Policy { allow_last: 4 })
  _ = markers.password("password")
  _ = markers.token("token")
  for _ in 0..load.lines {
    output.write("log", line_of(load, card[12..], edit rng) + "\n")
  }

  not markers.search(output).is_empty()
}

fn main() -> u8 {
  sets = Env.args().first()?.to_int() else 400
  var status: u8 = 0
  for load in Load.all {
    var failures = 0
    for seed in 0..sets {
      if fails_check(load, seed) { failures += 1 }
    }

    Console.print("{load.name.pad_end(13)} {failures} of {sets} sets failed")
    if failures * 1000 > load.most_failures * sets { status = 1 }
  }

  status
}
