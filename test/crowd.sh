#!/bin/sh
# Forty colleagues ask at once for a story of 1 MB, and each adds a paragraph to it.
set -eu
. "$(dirname "$0")/helpers"
seq 20000 | sed 's/.*/The river stood at mark & when the gauge was read.\n/' > desk/flood.md

start Ann
for number in $(seq 40); do
  rank=routine
  if [ $((number % 4)) = 0 ]; then rank=correction; fi
  EDITOR="sed -i '\$a by $number'" "$PROGRAM" edit flood.md --as $number --rank $rank --deadline 1h \
    2> $number.log &
  sessions="$sessions $!"
done

is_full() { "$PROGRAM" desk | grep -q 'waiting 40:'; }
wait_for is_full
"$PROGRAM" desk > queue
test "$(grep -c 'waiting \([1-9]\|10\): .*(correction' queue)" = 10

keys Ann 'exit 0'
for session in $sessions; do expect_exit 0 "$session"; done
sed -n 's/^  waiting [0-9]*: \([0-9]*\) .*/by \1/p' queue > expected
tail -n 40 desk/flood.md | diff expected -
test -z "$(stranded)"
