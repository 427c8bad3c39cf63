#!/bin/sh
# However vim is called, wherever it's left and however the turn ends, the next holder starts from
# what `:w` would have written, and the story stays as it was.
set -eu
. "$(dirname "$0")/vim_helpers"

# is_carried [DEADLINE]
is_carried() {
  take_as_bob --deadline "${1-1s}"
  cmp three opened
  cmp two desk/flood.md
}

# left_after KEYS
left_after() {
  open_vim Ann --idle 1s
  type_third Ann
  press Ann "$1"
  sleep 10
  is_carried
}

called_as() {
  mkdir 'my bin'
  ln -s "$(command -v vim)" 'my bin/vi'
  echo 'autocmd! | set noswapfile updatetime=99999 hidden backupcopy=no' | tr '|' '\n' > vimrc
  EDITOR=$1
  left_after ''
}

# ended_by COMMAND
ended_by() {
  open_vim Ann
  type_third Ann
  sleep 10
  eval "$1"
  is_carried 20s
  told Bob 'after Ann was cut off'
  told Bob 'check how it ends'
  test "$(stranded_by)" = 'Ann 1 The mayor has resigned.'
}

# Nobody gets a signal here. Vim finds its terminal gone, and gives up as `:cq` does.
loses_its_terminal() { ON_HANGUP='' ended_by 'kill -KILL $terminal; exits Ann 1'; }

# stored_as COMMAND: the command turns plain UTF-8 into the story's format.
stored_as() {
  for file in two three; do
    sed s/Twelve/Zwölf/ $file | eval "$1" > converted
    mv converted $file
  done
  cp two desk/flood.md
  left_after ''
}

# rewritten_by KEYS: the keys write "stayed" to the draft, and make `written`. Vim is then suspended.
rewritten_by() {
  open_vim Ann
  type_third Ann
  sleep 10
  sed -i s/resigned/stayed/ three
  press Ann "\\033$1"
  wait_for test -e written
  kill -STOP $wrapper $vim
  is_carried
}

# quits_by KEYS CODE
quits_by() {
  open_vim Ann
  type_third Ann
  sleep 10
  press Ann "\\033$1"
  exits Ann "$2"
  take_as_bob
  cmp two opened
  test -z "$(stranded)"
}

# quits_late_by KEYS CODE: nobody has taken the story yet, and she quits as soon as she has typed.
quits_late_by() {
  open_vim Ann
  press Ann ':!"$PROGRAM" yield\r'
  wait_for told Ann 'has been handed over'
  press Ann '\r'
  type_third Ann
  press Ann "\\033$1"
  exits Ann "$2"
  take_as_bob
  cmp two opened
  test "$(stranded_by)" = 'Ann 1 The mayor has resigned.'
}

# saves_by KEYS: what's written is published, and typing that came after it isn't.
saves_by() {
  open_vim Ann
  type_third Ann
  press Ann "\\033$1"
  exits Ann 0
  cmp three desk/flood.md
  test -z "$(stranded)"
}

# A vi that isn't vim gets no option that it doesn't know.
another_vi() {
  printf '#!/bin/sh\ncase $1 in -*) exit 1; esac\ncp three "$1"\n' > vi
  chmod +x vi
  EDITOR=./vi "$PROGRAM" edit flood.md 2> Ann.log
  cmp three desk/flood.md
}

# Colleagues can read what she typed, whatever her umask.
keeps_the_drafts_mode() {
  chmod 2770 desk
  umask 077
  left_after ''
  test -z "$(find desk/.flood.md.handover/turns/1 -type f ! -name '*.swp' ! -perm 660)"
}

# Normal, visual, replace and Ex modes, a half-typed command or operator, a prompt, another window,
# the command-line window, a shell command, and Ctrl-Z.
for keys in '\033' '\033v' '\033R' '\033Q' '\033:s/' '\033d' '\026' '\033:ls\r' '\033:set all\r' \
  '\033:new\r' '\033q:' '\033:!cat\r' '\033\032'; do
  side_by_side left_after "$keys"
done

for editor in '' 'vim -u NONE -n' 'vim --clean --' 'vim -u vimrc' '"$HOME/my bin/vi" -c 1'; do
  side_by_side called_as "$editor"
done

for ending in 'kill -KILL $wrapper' 'kill -KILL $wrapper $vim' 'kill -KILL $vim' 'kill -HUP $vim' \
  'kill -TERM $vim' 'kill -KILL $terminal'; do
  side_by_side ended_by "$ending"
done

for format in 'iconv -t latin1' 'sed "s/$/\r/"' 'sed "1s/^/\xef\xbb\xbf/"'; do
  side_by_side stored_as "$format"
done

side_by_side rewritten_by ':s/resigned/stayed/ | noautocmd w | call writefile([], "written")\r'
side_by_side rewritten_by ':!cp three %% && touch written\r'
side_by_side saves_by ':wq\r'
side_by_side saves_by 'ZZ'
side_by_side saves_by ':w\roUnwritten.\033:q!\r'
side_by_side quits_by ':cq\r' 1
side_by_side quits_by 'ZQ' 0
side_by_side quits_by ':bdelete!\r:q\r' 0
side_by_side quits_late_by ':cq\r' 1
side_by_side quits_late_by 'ZQ' 0
side_by_side quits_late_by ':bdelete!\r:q\r' 0
for scene in loses_its_terminal another_vi keeps_the_drafts_mode; do side_by_side $scene; done
finish_cases
