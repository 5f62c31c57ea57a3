#!/bin/sh
# Runs the built program, $PROGRAM, on a copy of example/.
set -eu

cp -R "$(dirname "$0")/../example" books

# Nothing is paid until the ledger is started, and only one of several runs starts it.
status=0
"$PROGRAM" settle books 2> refusal || status=$?
test "$status" = 2
test ! -e books/ledger.json
for run in 1 2 3 4; do "$PROGRAM" start books > "start.$run" 2>&1 & done
wait
test "$(cat start.* | grep -cx 'Started an empty ledger.')" = 1
test "$(cat start.* | grep -c 'already')" = 3

# Several runs at once pay for each lead only once between them.
runs=
for run in 1 2 3 4; do
  "$PROGRAM" settle books --on 2026-02-01 > "first.$run" &
  runs="$runs $!"
done
for run in $runs; do wait "$run"; done
test "$(cat first.* | grep -cx 'acme  *+120.00')" = 1
test "$(cat first.* | grep -cx 'acme  *0.00')" = 3

# Nor do several payouts at once send anything twice.
runs=
for run in 1 2 3 4; do
  "$PROGRAM" payout books > "payout.$run" &
  runs="$runs $!"
done
for run in $runs; do wait "$run"; done
test "$(cat payout.* | awk '$1 == "acme" { sum += $5 } END { print sum }')" = 120
"$PROGRAM" account books bolt > account
test "$(grep -c ' payout$' account)" = 1
grep -q "duplicate of another partner's lead" account

"$PROGRAM" preview books --on 2026-02-15 > second 2> warnings
grep -qx 'acme  *-80.00' second
grep -qx 'bolt  *-2.50' second
grep -q '^leads: rejections.csv: 1 dated after' warnings

# A warning that can't be written changes neither the statement nor the exit code.
"$PROGRAM" preview books --on 2026-02-15 > unwarned 2>&-
cmp second unwarned

# By the real clock, it's too late to take those payments back.
status=0
"$PROGRAM" settle books --on 2026-02-15 2> refusal || status=$?
test "$status" = 1
grep -q 'lead A1 is now past dispute' refusal

"$PROGRAM" settle books --on 2026-04-01 > third
grep -q '^A2 .* 0.00 .*rejected, but past dispute$' third

# A link to extensions that aren't there isn't taken for having none.
ln -s moved.csv books/extensions.csv
status=0
"$PROGRAM" settle books 2> refusal || status=$?
test "$status" = 2
grep -q 'extensions.csv' refusal

test "$("$PROGRAM" history books | grep -c '^Settlement of')" = 2

# A ledger can be a link to another file in the folder, but not to one outside it.
mv books/ledger.json books/kept.json
ln -s kept.json books/ledger.json
"$PROGRAM" refund books acme 1 > refunded
grep -q '"refund"' books/kept.json
mv books/kept.json outside.json
ln -sf ../outside.json books/ledger.json
status=0
"$PROGRAM" refund books acme 1 2> refusal || status=$?
test "$status" = 2
grep -q 'access is denied' refusal
