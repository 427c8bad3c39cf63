# What the scripts that read real vim's screen share. They see it as tmux shows it.
if ! command -v tmux > /dev/null; then
  echo 'this needs tmux(1)' > "$SKIP_FILE"
  exit 0
fi

. "$(dirname "$0")/vim_helpers"

# open_screen NAME OPTION...: starts a session on a screen of 24 lines, and waits for vim to take it.
open_screen() {
  name=$1
  shift
  tmux -S "$name.tmux" -f /dev/null new -d -x "${WIDTH-80}" -y 24 \
    "\"\$PROGRAM\" edit flood.md --as $name $*; echo \$? > $name.exit"
  sessions="$sessions $(tmux -S "$name.tmux" display -p '#{pid}')"
  wait_for is_in_vim "$name"
}

is_in_vim() { test "$(tmux -S "$1.tmux" display -p '#{alternate_on}')" = 1; }

# shows NAME TEXT: the text may go over the end of a line.
shows() { tmux -S "$1.tmux" capture-pane -p | tr -s ' \n' ' ' | grep -qF -- "$2"; }
hides() { ! shows "$@"; }

# enter NAME LINE
enter() { tmux -S "$1.tmux" send-keys -l "$2"; tmux -S "$1.tmux" send-keys Enter; }

# send NAME KEY...: the keys have tmux's names, such as Escape and C-v.
send() {
  socket=$1.tmux
  shift
  tmux -S "$socket" send-keys "$@"
}

# cursor_is_on NAME TEXT
cursor_is_on() {
  row=$(tmux -S "$1.tmux" display -p '#{cursor_y}')
  test "$(tmux -S "$1.tmux" capture-pane -p -S "$row" -E "$row")" = "$2"
}
