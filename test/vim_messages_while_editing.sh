#!/bin/sh
# What a holder is told while real vim has the screen.
set -eu
. "$(dirname "$0")/screen_helpers"

# asks NAME: that colleague waits for the story, and would only look at it.
asks() {
  EDITOR=true "$PROGRAM" edit flood.md --as "$1" --deadline 1h 2> "$1.log" &
  sessions="$sessions $!"
}

# cuts_a_line LINES NAME...: those colleagues ask for the story while Ann types a last line.
cuts_a_line() {
  seq "$1" | sed 's/.*/Line &./' | tee first > desk/flood.md
  line="Line $(($1 - 4))."
  shift
  WIDTH=100 open_screen Ann
  send Ann Go 'The mayor '
  wait_for cursor_is_on Ann 'The mayor'
  for colleague in "$@"; do
    asks "$colleague"
    wait_for shows Ann "$colleague wants flood.md"
  done

  send Ann resigned.
  wait_for cursor_is_on Ann 'The mayor resigned.'
  send Ann Escape 5k
  wait_for cursor_is_on Ann "$line"
  enter Ann 'dd:wq'
  exits Ann 0
  { grep -vxF "$line" first; echo 'The mayor resigned.'; } | cmp - desk/flood.md
}

# is_told GIST MESSAGE
is_told() {
  gist=$1 message="handover: $2"
  wait_for shows Ann "$gist"
}

# Each of these has Ann told something.
request() {
  asks Bob
  is_told 'Bob wants' 'Bob wants flood.md (routine), and takes it within 3630s. Write your draft, or finish'
}

handover() {
  asks Bob
  is_told 'handed over' 'flood.md has been handed over. What you write now is only kept for review'
}

deletion() {
  rm -r desk/.flood.md.handover
  is_told 'Keep your text' \
    'the hidden folder of flood.md has been deleted, and this session with it. Keep your text elsewhere'
}

# A script of hers prints this on her terminal.
background_command() {
  HANDOVER_STORY=flood.md HANDOVER_TURN=1 HANDOVER_SESSION=$(ls desk/.flood.md.handover/sessions) \
    "$PROGRAM" hold 1m 2> "$(tmux -S Ann.tmux display -p '#{pane_tty}')"
}

# Ann's cursor is where the twin's is, on the same text. Her other lines of text are the twin's too,
# unless they show the message, or vim's own about keeping her typing. Status lines have the
# files' names, and a redraw drops the ^ that stands for Ctrl-V.
agrees_with_twin() {
  for name in Ann Twin; do
    tmux -S $name.tmux display -p '#{cursor_y} #{cursor_x}' \; capture-pane -p |
      sed '/^handover: /!s/.*\.md.*/status/; s/^^$//' > $name.screen
  done

  MESSAGE="$message handover: can't keep a copy of what you type" awk '
    function plain(text) { gsub(/[0-9]+s/, "", text); return text }
    NR == FNR { twin[FNR] = $0; next }
    FNR == 1 { cursor = $1 + 2 }
    $0 == twin[FNR] || (FNR == 25 && cursor != 25) { next }
    FNR == 1 || FNR == cursor || $0 == "" || !index(plain(ENVIRON["MESSAGE"]), plain($0)) { exit 1 }
  ' Twin.screen Ann.screen
}

both() { for name in Ann Twin; do send $name "$@"; done; }

# as_if_untold EVENT KEYS MORE [OPTION]: Ann is told something between two runs of keys. Her screen
# and her text stay like those of a plain vim that gets the same keys, and is told nothing.
as_if_untold() {
  seq 60 | sed 's/.*/Line &./' | tee twin.md > desk/flood.md
  EDITOR="vim ${4-}"
  open_screen Ann --idle "$(if [ "$1" = handover ]; then echo 0s; else echo 1h; fi)"
  tmux -S Twin.tmux -f /dev/null new -d -x 80 -y 24 "exec $EDITOR twin.md"
  sessions="$sessions $(tmux -S Twin.tmux display -p '#{pid}')"
  for name in Ann Twin; do wait_for shows $name 'Line 1.'; done

  message=
  both $2
  sleep 1
  $1
  sleep 1
  wait_for agrees_with_twin
  if [ "$1" != background_command ]; then shows Ann "$gist"; fi

  both $3
  sleep 1
  wait_for agrees_with_twin
  for name in Ann Twin; do
    send $name Escape
    enter $name ":w $name.text"
    wait_for test -s $name.text
  done

  cmp Twin.text Ann.text
}

# She sees a warning during a shell command, and again once she's back.
is_in_a_shell() {
  open_screen Ann
  enter Ann ':!echo "in a" shell; cat'
  wait_for shows Ann 'in a shell'
  request
  send Ann C-d
  wait_for shows Ann 'Press ENTER'
  send Ann Enter
  wait_for shows Ann 'Twelve people'
  wait_for shows Ann "$gist"
}

# There's room for five of these. The newest is shown at once, and the others get their turn.
many_requests() {
  seq 60 > desk/flood.md
  open_screen Ann
  send Ann M
  for number in $(seq 8); do
    asks Bob$number
    wait_for shows Ann "Bob$number wants"
    wait_for cursor_is_on Ann 12
  done

  send Ann j
  wait_for shows Ann 'Bob1 wants'
  send Ann j
  wait_for hides Ann 'handover:'
}

# The opening messages make way for the cursor too.
goes_to_the_foot() {
  EDITOR="sh -c 'seq 60 > \"\$0\"; exit 127'" "$PROGRAM" edit flood.md --as Bob 2> Bob.log || test $? = 1
  open_screen Ann
  wait_for shows Ann "hasn't been saved"
  send Ann G
  wait_for shows Ann Bot
  cursor_is_on Ann 60
}

# Insert, replace, normal and visual modes, half-typed commands, completion, the command line and its
# window, another window or tab, prompts, and Ex mode.
while IFS='|' read -r keys more; do side_by_side as_if_untold request "$keys" "$more"; done <<'END'
G o a|Enter Space b
g g O a|Space b
G R a|Enter b
G|g g d d
G V k|d
G d|k
G o C-v|u00e9
G o Li C-n|C-y x
G :s/Li|ne/Row/ Enter
G q :|i d Enter
:split Enter C-w j G o a|Enter b
:tab Space split Enter G o a|Enter b
G :echo Space "a\nb" Enter|Enter d d
G :s/Line/Row/c Enter|y
G Q|d Enter visual Enter
END

for event in handover deletion background_command; do
  side_by_side as_if_untold $event 'G o a' 'Enter b'
  side_by_side as_if_untold $event 'g g O a' 'Enter b'
done

for option in -Z '-u NONE --cmd "set shortmess=F"'; do
  side_by_side as_if_untold request 'G o a' 'Enter b' "$option"
done

for scene in is_in_a_shell many_requests goes_to_the_foot; do side_by_side $scene; done
side_by_side cuts_a_line 60 Bob
side_by_side cuts_a_line 20 Bob Cy
finish_cases
