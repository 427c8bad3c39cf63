#!/bin/sh
# Tests the built program, $PROGRAM, with real files and processes. It runs in an empty folder.
set -eu
unset VISUAL HANDOVER_DESK

mkdir 'the desk'
echo 'Rivr rises.' > 'the desk/flood.md'
EDITOR='sed -i s/Rivr/River/' "$PROGRAM" --desk 'the desk' edit flood.md
test "$(cat 'the desk/flood.md')" = 'River rises.'
