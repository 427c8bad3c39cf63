#!/bin/sh
# Shares a desk with a colleague. Every process here is root's, so the colleague is played by giving
# the files another owner, and running without the capabilities that let root ignore that.
set -eu
without_privileges() { setpriv --bounding-set=-all --inh-caps=-all "$@"; }

touch probe
chmod 600 probe
if ! { chown 1234 probe && without_privileges test ! -r probe; } 2> /dev/null; then
  echo 'this needs root and setpriv(1)' > "$SKIP_FILE"
  exit 0
fi

. "$(dirname "$0")/helpers"
chmod 2770 desk
as_colleague() {
  chown -R 1234 desk
  without_privileges "$@"
}

# A story that was begun in private can be taken over once it has been shared.
echo Lead. > desk/flood.md
chmod 600 desk/flood.md
start Ann; ann=$!
wait_for told Ann 'as turn 1'
chmod 660 desk/flood.md
kill -STOP $ann
as_colleague env EDITOR='sed -i s/Lead/Corrected/' "$PROGRAM" edit flood.md --deadline 1s
test "$(cat desk/flood.md)" = Corrected.
