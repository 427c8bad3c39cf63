#!/bin/sh
# Whatever a file is called, the desk works, and lists it exactly if it can be edited as a story.
set -eu
. "$(dirname "$0")/helpers"
export EDITOR='sed -i s/Lead/Edited/'

# A name that's too long hides no other story.
echo Lead. > desk/flood.md
"$PROGRAM" edit flood.md --as Bob 2> Bob.log
touch "desk/$(printf %0250d 0)"
"$PROGRAM" desk > listed
test "$(cat listed)" = 'flood.md: free, since Bob finished (turn 1)'

# The limit is in bytes, so the names end in characters of each size, and in a byte that isn't UTF-8.
for ending in x é € 🌊 "$(printf '\377')"; do
  for size in 20 $(seq 243 247) 255; do
    name=$(printf "%0$((size - $(printf %s "$ending" | wc -c)))d" 0)$ending
    rm -rf desk
    mkdir desk
    echo Lead. > "desk/$name"
    "$PROGRAM" desk > listed
    if "$PROGRAM" edit "$name" 2> edit.log; then
      test "$(wc -l < listed) $(cat "desk/$name")" = '1 Edited.'
    else
      test "$(wc -l < listed) $(cat "desk/$name")" = '0 Lead.'
      test "$size" -gt 245
    fi
  done
done
