#!/bin/sh
# Settles a year of inquiries, and then a cascade that runs through all of them, with payouts.
set -eu

count=${1:-200000}
mkdir books
"$PROGRAM" start books > out

# The leads come at even steps through 2025, from 200 partners. Each prospect asks twice in a row,
# first through an even partner and then through the next odd one.
awk -v count="$count" 'BEGIN {
  print "lead,partner,prospect,received"
  for (i = count - 1; i >= 0; i--) {
    day = int(i * 336 / count)
    if (i % 2 == 1) day = int((i - 1) * 336 / count)
    printf "L%d,p%d,person%d,2025-%02d-%02dT12:00:0%dZ\n",
      i, i % 200, int(i / 2), int(day / 28) + 1, day % 28 + 1, i % 2
  }
}' > books/inquiries.csv

# There's a century to dispute, so that the payments are still open by the real clock.
awk 'BEGIN {
  printf "{\"exclusion_days\": 400, \"partners\": {"
  for (p = 0; p < 200; p++)
    printf "%s\"p%d\": {\"dispute_days\": 36500, \"prices\": {\"2025-01-01\": 2}, %s}",
      (p ? "," : ""), p, (p % 2 ? "\"caps\": {\"2025-01\": 10}" : "\"caps\": {}")
  print "}}"
}' > books/terms.json

# Every first lead is rejected on January 10, and all the prospects are merged on January 20.
awk -v count="$count" 'BEGIN {
  print "lead,on"
  for (i = 0; i < count; i += 2) printf "L%d,2026-01-10\n", i
}' > books/rejections.csv
awk -v count="$count" 'BEGIN {
  print "lead,same_as,on"
  for (i = count - 2; i > 0; i -= 2) printf "L%d,L%d,2026-01-20\n", i, i - 2
}' > books/merges.csv

# Settles on a day, and checks the sum of the adjustments.
expect_total() {
  "$PROGRAM" settle books --on "$1" > out 2> warnings || { cat warnings; exit 1; }
  total=$(awk '/^p[0-9]+ / { sum += $2 } END { printf "%d", sum }' out)
  [ "$total" = "$2" ] || { echo "$1: expected a total of $2, but got $total"; exit 1; }
}

# Pays out, and checks the sum of what's sent.
expect_payout() {
  "$PROGRAM" payout books > out
  total=$(awk '/^p[0-9]+ / { sum += $5 } END { printf "%d", sum }' out)
  [ "$total" = "$1" ] || { echo "expected a payout of $1, but got $total"; exit 1; }
}

capped=$((100 * 12 * 10 * 2))  # What the odd partners earn when each of their months is full.
expect_total 2026-01-01 "$count"
grep -q "^leads: rejections.csv: $((count / 2)) dated after .* 2026-01-10 (lead L0)$" warnings
expect_payout "$count"
expect_payout 0

# Every lead is extended twice on January 5.
awk -v count="$count" 'BEGIN {
  print "lead,until,on"
  for (i = 0; i < 2 * count; i++) printf "L%d,%d-01-01,2026-01-05\n", i / 2, 2150 - i % 2
}' > books/extensions.csv

# Settled only after the old deadline, they'd be too late for every payment.
"$PROGRAM" preview books --on 2148-01-01 > out 2> warnings
test "$(grep -c '^leads: extensions.csv: too late' warnings)" = $((count / 2))

# In time, they move the first leads' deadlines, and no money.
expect_total 2026-01-05 0
test "$(grep -c 'deadline 2125-.*deadline 2150-01-01$' out)" = $((count / 2))

expect_total 2026-01-10 $((capped - count))
expect_payout "$capped"  # What the even partners now owe doesn't come out of it.
expect_total 2026-01-20 $((2 - capped))

"$PROGRAM" preview books --on 2200-01-01 > out 2> warnings
grep -qx 'No lead has changed.' out
test ! -s warnings
"$PROGRAM" history books > out
test "$(grep -c '^Settlement of' out)" = 4
test "$(grep -c '^Payout of' out)" = 2

# Partner p2 was paid for leads that were all extended and then rejected, and gives it back.
"$PROGRAM" refund books p2 $((count / 100)) > out
"$PROGRAM" account books p2 > out
test "$(wc -l < out)" -eq $((3 + 3 * count / 200 + 2))
tail -n 1 out | grep -q ' 0.00  refund$'
