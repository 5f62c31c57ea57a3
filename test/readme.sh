#!/bin/sh
# Runs README.md's examples in order, and checks that they print what it shows.
set -eu

project=$(cd "$(dirname "$0")/.." && pwd)

# Prints the README's code blocks in one language.
blocks() { awk -v fence="\`\`\`$1" '/^```/ { is_in = ($0 == fence); next } is_in' "$project/README.md"; }

# The command has been built already.
mkdir tmp
cp "$PROGRAM" tmp/leads
cp -R "$project/example" example
blocks sh | grep -v '^stet build' > examples.sh
sh -e examples.sh > printed 2>&1 || { cat printed; exit 1; }

# The extension's old deadline depends on the day.
grep -q '^A3 .* paid, deadline .* paid, deadline 2099-12-31$' printed

stet new app tool empty > /dev/null
blocks stet > app/src/main.stet
(cd app && stet add "$project/src" sales/resettle && stet run src/main.stet) >> printed

blocks text > shown
test -s shown
if grep -vxFf printed shown; then echo "README.md shows those lines, but they weren't printed"; exit 1; fi
