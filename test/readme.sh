#!/bin/sh
# Runs README.md's examples in a project of their own, and checks what they print.
set -eu

package=$(pwd)
folder=$(mktemp -d)
trap 'rm -rf "$folder"' EXIT
cd "$folder"
stet new shop package empty > /dev/null
cd shop
stet add "$package" team/canary > /dev/null

# Tests the first example, with one more write before its first, and some arguments added to its check.
run_example() {
  WRITE=$1 ARGUMENTS=$2 awk '
    /^```/ { if (is_inside) exit; is_inside = 1; next }
    !is_inside { next }
    /output\.write/ && !has_written { print "  output.write(\"log\", " ENVIRON["WRITE"] ")"; has_written = 1 }
    /This passes/ { sub(/output\)/, "output" ENVIRON["ARGUMENTS"] ")") }
    { print }
  ' "$package/README.md" > shop.tests
  shift 2
  stet test "$@" > printed.txt 2>&1
}

give_up() {
  printf '%s\n' "$1" >&2
  head -n 40 printed.txt >&2
  exit 1
}

has_expected_text() {
  sed 's/^ *//' printed.txt | grep -E '^(found|card|password) ' | cmp -s - expected.txt
}

# Runs the first example, which has to fail, and print the failure's text that's in expected.txt.
expect_text() {
  if run_example "$@"; then give_up "the test passed, though $1 was written"; fi
  has_expected_text || give_up "the whole text wasn't printed for $1"
}

run_example '""' '' || give_up "the example fails as it is"

# Each later example goes after the first, and has to print the indented lines that follow it.
for number in $(seq 2 "$(grep -c '^```stet' "$package/README.md")"); do
  awk -v number="$number" '
    /^```/ { is_inside = !is_inside; count += is_inside; next }
    is_inside && (count == 1 || count == number) { print > "shop.tests" }
    !is_inside && count == number && sub(/^    +/, "") { print > "expected.txt" }
  ' "$package/README.md"
  if stet test -v > printed.txt 2>&1; then give_up "example $number passed"; fi
  has_expected_text || give_up "example $number doesn't print what README.md shows"
done

cat > expected.txt <<'TEXT'
found 6 leaks:
card reached log, line 1, bytes 0..16, as plain text: all 16 characters (4108947524824351)
card reached log, line 2, bytes 17..33, as plain text: all 16 characters (4108947524824351), and 3 more
password reached log, line 6, bytes 85..101, as plain text: all 16 characters (P$LqeJ0M0e0f5moa)
TEXT
expect_text '"{card}\n".repeat(5) + "{password}\n"' ', limit: 2'

# However many findings there are, the last one shows. `stet test` needs -v past 30 lines in all.
for count in 2 10 20 26 900; do
  awk -v count="$count" 'BEGIN {
    print "found " count " leaks:"
    for (line = 1; line <= count; line++) {
      name = line < count ? "card" : "password"
      value = line < count ? "4108947524824351" : "P$LqeJ0M0e0f5moa"
      printf "%s reached log, line %d, bytes %d..%d, ", name, line, line * 17 - 17, line * 17 - 1
      print "as plain text: all 16 characters (" value ")"
    }
  }' > expected.txt

  write='"{card}\n".repeat('$((count - 1))') + "{password}\n"'
  if [ "$count" -le 20 ]; then expect_text "$write" ''; else expect_text "$write" '' -v; fi
done
