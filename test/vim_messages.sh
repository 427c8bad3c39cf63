#!/bin/sh
# What a holder is told while real vim has the screen.
set -eu
. "$(dirname "$0")/screen_helpers"

# asks NAME: that colleague waits for the story, and would only look at it.
asks() {
  EDITOR=true "$PROGRAM" edit flood.md --as "$1" --deadline 1h 2> "$1.log" &
  sessions="$sessions $!"
}

# cuts_a_line LINES NAME...: those colleagues ask for the story while Ann types a last line.
cuts_a_line() {
  seq "$1" | sed 's/.*/Line &./' | tee first > desk/flood.md
  line="Line $(($1 - 4))."
  shift
  WIDTH=100 open_screen Ann
  send Ann Go 'The mayor '
  wait_for cursor_is_on Ann 'The mayor'
  for colleague in "$@"; do
    asks "$colleague"
    wait_for shows Ann "$colleague wants flood.md"
  done

  send Ann resigned.
  wait_for cursor_is_on Ann 'The mayor resigned.'
  send Ann Escape 5k
  wait_for cursor_is_on Ann "$line"
  enter Ann 'dd:wq'
  exits Ann 0
  { grep -vxF "$line" first; echo 'The mayor resigned.'; } | cmp - desk/flood.md
}

side_by_side cuts_a_line 60 Bob
side_by_side cuts_a_line 20 Bob Cy
finish_cases
