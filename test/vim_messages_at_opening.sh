#!/bin/sh
# The opening messages are on real vim's screen, as tmux shows it.
set -eu
. "$(dirname "$0")/screen_helpers"

# leaves_draft NAME OPTION...: that colleague adds a paragraph, and is cut off.
leaves_draft() {
  name=$1
  shift
  EDITOR="sh -c 'printf \"\\nBy $name.\\n\" >> \"\$0\"; exit 127'" "$PROGRAM" edit flood.md --as "$name" "$@" \
    2> "$name.log" || test $? = 1
}

corrects_over_lunch() {
  printf '\nThe river rose overnight.\n' | tee -a two >> desk/flood.md
  sed s/Twelve/Two/ two > corrected
  printf '\nPolice have arrested TK\n' | cat corrected - > four
  open_vim Ann --idle 1s
  press Ann 'Go\rPolice have arrested TK'
  sleep 10

  open_screen Bob --from-saved --rank correction
  wait_for shows Bob "Ann's draft from turn 1 is parked"
  cmp two desk/.flood.md.handover/turns/2/draft*/flood.md
  enter Bob ':%s/Twelve/Two/ | wq'
  exits Bob 0
  cmp corrected desk/flood.md
  "$PROGRAM" desk | grep -x "  parked: Ann's draft from turn 1"
  test "$(stranded_by)" = 'Ann 1 Police have arrested TK'

  open_screen Cy
  wait_for shows Cy "you are resuming Ann's draft from turn 1"
  cmp four desk/.flood.md.handover/turns/3/draft*/flood.md
  test "$("$PROGRAM" desk | wc -l)" = 1
  enter Cy ':silent !"$PROGRAM" save 2> Cy.log'
  wait_for told Cy 'nothing new to save'
  cmp corrected desk/flood.md
  enter Cy ':w'
  enter Cy ':silent !"$PROGRAM" save 2> Cy.log'
  wait_for told Cy 'saved flood.md'
  cmp four desk/flood.md
}

# shown_by EDITOR: every message stays until the cursor moves, and no key is lost.
shown_by() {
  echo 'autocmd! | set shortmess=aF laststatus=2 | autocmd VimEnter * redraw!' | tr '|' '\n' > vimrc
  leaves_draft Ann
  leaves_draft Bob --from-saved
  EDITOR=$1 open_screen Cy
  wait_for shows Cy 'you have flood.md, as turn 3, after Bob was cut off'
  sleep 4
  for message in "you are starting from a draft that hasn't been saved" 'check how it ends' \
    "you are resuming Ann's draft from turn 1" '0 paragraphs were left out' 'By Ann.'; do
    shows Cy "$message"
  done

  enter Cy 'ggj'
  wait_for hides Cy 'handover:'
  enter Cy ':wq'
  exits Cy 0
  printf '\nBy Bob.\n\nBy Ann.\n' | cat two - | cmp - desk/flood.md
}

left_behind() {
  leaves_draft Ann
  cp three desk/flood.md
  open_screen Bob
  wait_for shows Bob "isn't carried along: the story has changed since it was begun"
}

too_many_for_one_screen() {
  for number in $(seq 15); do leaves_draft "Ann$number" --from-saved; done
  EDITOR='vim -u NONE' open_screen Cy
  wait_for shows Cy 'you have flood.md'
  tmux -S Cy.tmux send-keys Space
  wait_for shows Cy '0 paragraphs were left out'
}

nothing_to_tell() {
  open_screen Ann --from-saved
  wait_for shows Ann 'Flood hits town'
  hides Ann 'handover:'
}

# The messages don't make a lost terminal look like `:cq`, which would discard the draft.
loses_its_terminal() {
  leaves_draft Ann
  ON_HANGUP='' open_vim Bob
  wait_for told Bob '~'
  kill -KILL $terminal
  exits Bob 1
  "$PROGRAM" desk | grep 'since Bob was cut off'
}

for editor in vim 'vim -u NONE' 'vim --clean --' 'vim -u vimrc'; do side_by_side shown_by "$editor"; done
for scene in corrects_over_lunch left_behind too_many_for_one_screen nothing_to_tell loses_its_terminal; do
  side_by_side $scene
done
finish_cases
