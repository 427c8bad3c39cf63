#!/bin/sh
# Kills a session while its editor is writing.
set -eu
. "$(dirname "$0")/helpers"
printf 'Flood hits town\n\nTwelve people were hurt.\n' > desk/flood.md

start Ann; ann=$!
keys Ann 'exec 4> "$1"; printf "Flood hits town\n\nTwelve peo" >&4; touch writing'
wait_for test -e writing
kill -KILL $ann

EDITOR='tail -n 1' "$PROGRAM" edit flood.md --as Bob > opened 2> Bob.log
test "$(cat opened)" = 'Twelve peo'
told Bob 'check how it ends'
"$PROGRAM" desk > listed
test "$(grep -v '^ ' listed)" = 'flood.md: free, since Bob finished (turn 2)'
