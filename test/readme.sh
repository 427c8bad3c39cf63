#!/bin/sh
# The takeover in README.md runs as it's shown, and prints what's shown below it.
set -eu
unset HANDOVER_DESK
readme=$(dirname "$0")/../README.md

# block LANGUAGE: the lines of that fenced block.
block() { awk -v start="\`\`\`$1" '/^```/ { inside = $0 == start; next } inside' "$readme"; }

block sh > commands
block text > expected
grep -q stranded expected

mkdir programs empty
ln -s "$PROGRAM" programs/handover
PATH=$PWD/programs:$PATH
(cd empty; timeout 60 sh -e ../commands) > printed
diff expected printed
