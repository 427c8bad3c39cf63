# What the scripts share. They run the built program, $PROGRAM, in an empty folder.
unset VISUAL HANDOVER_DESK
mkdir desk
export HANDOVER_DESK="$PWD/desk"

# This editor runs each line that's sent to it as a shell command, with the draft in $1.
cat > editor <<'END'
#!/bin/sh
exec 3<> "$KEYBOARD"
while read -r line <&3; do eval "$line"; done
END
chmod +x editor
export EDITOR="'$PWD/editor'"

sessions=
trap 'kill -KILL $sessions 2> /dev/null || true' EXIT

# wait_for TEST...: waits up to 30 seconds for the test to pass.
wait_for() {
  for _ in $(seq 600); do
    if "$@"; then return; fi
    sleep 0.05
  done
  echo "still not true: $*"
  tail ./*.log
  exit 1
}

# start NAME OPTION...: starts a session of flood.md, and waits until it's in line. Its pid is in $!.
start() {
  name=$1
  shift
  mkfifo "$name.keys"
  KEYBOARD="$PWD/$name.keys" "$PROGRAM" edit flood.md --as "$name" "$@" 2> "$name.log" &
  sessions="$sessions $!"
  wait_for test -s "$name.log"
}

# keys NAME LINE: has that session's editor run the line, once it has started.
keys() { printf '%s\n' "$2" | timeout 60 tee "$1.keys" > /dev/null; }

# from_editor NAME COMMAND: has that session's editor run the command, and prints its exit code.
from_editor() {
  rm -f "$1.code"
  keys "$1" "\"\$PROGRAM\" $2; echo \$? > '$PWD/$1.code'"
  wait_for test -s "$1.code"
  cat "$1.code"
}

told() { grep -qsF -- "$2" "$1.log"; }

# expect_exit CODE PID
expect_exit() {
  code=0
  wait "$2" || code=$?
  test "$code" = "$1" || { echo "expected exit code $1, but got $code"; tail ./*.log; exit 1; }
}

stranded() { "$PROGRAM" desk | sed -n 's/^    | //p'; }
