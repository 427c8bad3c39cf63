#!/bin/sh
# Saves while a real process has the draft open.
set -eu
. "$(dirname "$0")/helpers"
printf 'Flood hits town\n\nTwelve people were hurt.\n' | tee original > desk/flood.md

start Ann; ann=$!
keys Ann 'exec 4> "$1"; printf "Flood hits" >&4'
test "$(from_editor Ann save)" = 1
diff original desk/flood.md

keys Ann 'printf " city" >&4; exec 4>&-'
test "$(from_editor Ann save)" = 0

keys Ann ': > "$1"; exit 0'
expect_exit 1 $ann
test "$(cat desk/flood.md)" = 'Flood hits city'
