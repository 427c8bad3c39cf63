#!/bin/sh
# Puts a story on hold from a real editor, and suspends its wrapper.
set -eu
. "$(dirname "$0")/helpers"
echo Lead. > desk/flood.md

start Ann; ann=$!
test "$(from_editor Ann 'hold 15m1s')" = 2
test "$(from_editor Ann 'hold 15m')" = 0
told Ann 'your hold on flood.md lasts 900s'
kill -STOP $ann

# Without the hold, he would have it after a second.
start Bob --deadline 1s; bob=$!
wait_for told Bob 'Ann has a hold on flood.md'
sleep 2
"$PROGRAM" desk | grep -x '  hold: 14m left'

test "$(from_editor Ann 'hold 1s')" = 0
wait_for told Bob 'as turn 2, after Ann ran out of time'
test "$(from_editor Ann 'hold 1m')" = 3

test "$(from_editor Bob 'hold 15m')" = 0
kill -STOP $bob
start Cy --rank correction --deadline 1s
wait_for told Cy 'as turn 3, after Bob ran out of time'
if "$PROGRAM" desk | grep hold; then exit 1; fi
