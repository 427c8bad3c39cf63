# What the scripts that use real vim share. Their cases run side by side, since each has to leave
# the keyboard alone for 10 seconds.
if ! { command -v script && command -v pgrep && vim --version | grep +timers; } > /dev/null; then
  echo 'this needs vim, script(1) and pgrep(1)' > "$SKIP_FILE"
  exit 0
fi

tests=$(dirname "$0")
cases=

# side_by_side FUNCTION ARGUMENT...: starts a case in a folder of its own.
side_by_side() {
  (
    cd "$(mktemp -d ./case.XXXXXX)"
    printf '%s\n' "$*" > case
    . "$tests/helpers"
    export HOME="$PWD" EDITOR=vim TERM=xterm SHELL=/bin/sh LC_ALL=C.UTF-8
    unset VIMINIT
    printf 'Flood hits town\n\nTwelve people were hurt.\n' | tee two > desk/flood.md
    printf '\nThe mayor has resigned.\n' | cat two - > three
    "$@"
    rm case
  ) &
  cases="$cases $!"
}

finish_cases() {
  wait $cases || true
  if grep -H '' case.*/case 2> /dev/null; then
    echo 'those cases failed'
    exit 1
  fi
}

# open_vim NAME OPTION...: starts a session on a terminal, and waits for vim to take the screen. The
# pids are then in $terminal, $wrapper and $vim. $ON_HANGUP is the terminal's shell's trap.
open_vim() {
  name=$1
  shift
  mkfifo "$name.keys"
  script -qfec "trap '${ON_HANGUP--}' HUP; \"\$PROGRAM\" edit flood.md --as $name $*; echo \$? > $name.exit" \
    "$name.log" 0<> "$name.keys" > /dev/null &
  terminal=$!
  sessions="$sessions $terminal"
  wait_for told "$name" '[?1049h'
  wrapper=$(pgrep -P "$(pgrep -P $terminal)")
  vim=$(pgrep -P "$wrapper")
  sessions="$sessions $wrapper $vim"
}

# press NAME KEYS: the keys are a format for printf, so \033 is Escape and \r is Enter.
press() { printf "$2" > "$1.keys"; }

type_third() { press "$1" 'Go\rThe mayor has resigned.'; }

# exits NAME CODE
exits() {
  wait_for test -s "$1.exit"
  test "$(cat "$1.exit")" = "$2"
}

# take_as_bob OPTION...: Bob copies his draft to `opened`, and quits.
take_as_bob() { EDITOR=cat "$PROGRAM" edit flood.md --as Bob "$@" > opened 2> Bob.log; }

# The desk's stranded paragraphs, as in "Ann 1 Late quote."
stranded_by() {
  "$PROGRAM" desk | sed -n 's/^  stranded .*, by \(.*\) in turn \(.*\):/\1 \2/p; s/^    | //p' | xargs
}
