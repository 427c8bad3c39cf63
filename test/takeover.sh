#!/bin/sh
# Takes a story from sessions that are really suspended or killed.
set -eu
. "$(dirname "$0")/helpers"
echo Lead. > desk/flood.md

start Ann; ann=$!
keys Ann 'printf "\nCarried.\n" >> "$1"; touch written'
wait_for test -e written
kill -STOP $ann

start Bob --rank correction --deadline 1s; bob=$!
wait_for told Bob 'as turn 2, after Ann ran out of time'
keys Bob 'printf "\nCorrected.\n" >> "$1"; cd /; "$PROGRAM" save'
wait_for told Bob 'saved flood.md'

kill -CONT $ann
keys Ann 'printf "\nLate.\n" >> "$1"; exit 0'
expect_exit 3 $ann
printf 'Lead.\n\nCarried.\n\nCorrected.\n' | diff - desk/flood.md
test "$(stranded)" = Late.

start Cy --deadline 1h; cy=$!
wait_for told Cy 'asks for a moment'
keys Bob '"$PROGRAM" yield; exit 0'
wait_for told Cy 'as turn 3, after Bob yielded'
expect_exit 3 $bob

# A killed wrapper's editor gets a hangup, and a draft that it was still writing isn't carried.
keys Cy 'trap "touch hung-up; read -r _ <&3; exit 1" HUP; exec 4> "$1"; printf Half >&4; touch writing'
wait_for test -e writing
start Di --deadline 1h; di=$!
kill -KILL $cy
wait_for test -e hung-up
wait_for told Di 'only partly written'
keys Cy done
keys Di 'exit 0'
expect_exit 0 $di
test "$(stranded | xargs)" = 'Late. Half'

"$PROGRAM" dismiss flood.md $("$PROGRAM" desk | sed -n 's/^  stranded \(.*\), by .*/\1/p')
test "$("$PROGRAM" desk)" = 'flood.md: free, since Di finished (turn 4)'
