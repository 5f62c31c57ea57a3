#!/bin/sh
# Runs the built program, $PROGRAM, on a copy of example/.
set -eu

cp -R "$(dirname "$0")/../example" books

"$PROGRAM" preview books --on 2026-02-01 > out
grep -qx 'acme  *+120.00' out
