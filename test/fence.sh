#!/bin/sh
# Holds a save at the very system call that would replace the story, after all of its own checks,
# and lets it go once the next holder has saved. Only the kernel can refuse it then.
set -eu
if ! strace -o /dev/null true 2> /dev/null; then
  echo 'this needs a working strace' > "$SKIP_FILE"
  exit 0
fi

. "$(dirname "$0")/helpers"
echo Lead. > desk/flood.md

start Ann; ann=$!
keys Ann 'echo Stale. > "$1"; touch written'
wait_for test -e written
kill -STOP $ann

# -P picks the renames that involve the session's folder. Killing strace lets the call go ahead.
renames=rename,renameat,renameat2
folder=$(echo "$HANDOVER_DESK"/.flood.md.handover/sessions/*)
HANDOVER_SESSION=${folder##*/} strace -f -o trace -P "$folder" \
  -e trace=$renames -e inject=$renames:delay_enter=100s \
  sh -c 'HANDOVER_STORY=flood.md HANDOVER_TURN=1 "$PROGRAM" save 2> save.log; echo $? > code' &
tracer=$!
sessions="$sessions $tracer"
wait_for grep -qs '"save".*"flood.md"' trace

start Bob --deadline 1s; bob=$!
keys Bob 'echo Fresh. > "$1"; exit 0'
expect_exit 0 $bob

test ! -e code
kill -KILL $tracer
wait_for test -s code
test "$(cat code) $(cat desk/flood.md) $(stranded)" = '3 Fresh. Stale.'
