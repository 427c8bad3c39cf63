#!/bin/sh
# Deletes the hidden folder under running sessions, as `git clean -x` does.
set -eu
. "$(dirname "$0")/helpers"
printf 'Flood hits town\n\nTwelve people were hurt.\n' > desk/flood.md

start Ann; ann=$!
wait_for told Ann 'as turn 1'
keys Ann :
kill -STOP $ann
EDITOR='sed -i s/Twelve/Two/' "$PROGRAM" edit flood.md --as Bob --deadline 1s
cp desk/flood.md corrected
grep -q Two corrected

rm -r desk/.flood.md.handover
start Cy; cy=$!
kill -CONT $ann
keys Ann 'echo Twelve, I said. > "$1"'
test "$(from_editor Ann save) $(from_editor Ann yield)" = '3 3'
wait_for told Ann 'Keep your text elsewhere'
keys Ann 'exit 0'
expect_exit 3 $ann

diff corrected desk/flood.md
"$PROGRAM" desk | grep -q 'Cy has it'
keys Cy 'cp "$1" opened; printf "\nMore.\n" >> "$1"'
test "$(from_editor Cy save) $(tail -n 1 desk/flood.md)" = '0 More.'
diff corrected opened

# Now Cy has it, and Di is waiting.
start Di --deadline 10m; di=$!
wait_for told Di 'asks for a moment'
rm -r desk/.flood.md.handover
start Ed
expect_exit 3 $di
sleep 2
test "$("$PROGRAM" desk | cut -d '(' -f 1)" = 'flood.md: Ed has it '
test "$(from_editor Cy save)" = 3
