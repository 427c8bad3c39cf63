#!/bin/sh
# Someone who is typing counts as being there, even if their draft is old.
set -eu
if ! command -v script > /dev/null; then
  echo 'this needs script(1)' > "$SKIP_FILE"
  exit 0
fi

. "$(dirname "$0")/helpers"
mkfifo Ann.keys
KEYBOARD="$PWD/Ann.keys" script -qfec '"$PROGRAM" edit flood.md --as Ann' Ann.log > /dev/null &
ann=$!
sessions=$ann
keys Ann 'touch -d "1 hour ago" "$1"; touch backdated'
wait_for test -e backdated

start Bob --deadline 1h; bob=$!
wait_for told Bob 'asks for a moment'
wait_for told Ann 'Bob wants flood.md'

keys Ann 'touch -a -d "1 hour ago" "$(tty)"'
wait_for told Bob 'after Ann yielded'
for name in Ann Bob; do keys $name 'exit 0'; done
expect_exit 0 $bob
expect_exit 3 $ann  # Backdating the draft counts as writing it, so her save is refused.
