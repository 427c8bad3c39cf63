#!/bin/sh
# Shares a desk with a colleague. Every process here is root's, so the colleague is played by giving
# the files another owner, and running without the capabilities that let root ignore that.
set -eu
without_privileges() { setpriv --bounding-set=-all --inh-caps=-all "$@"; }

touch probe
chmod 600 probe
if ! { chown 1234 probe && without_privileges test ! -r probe; } 2> /dev/null; then
  echo 'this needs root and setpriv(1)' > "$SKIP_FILE"
  exit 0
fi

. "$(dirname "$0")/helpers"
chmod 2770 desk
as_colleague() {
  chown -R 1234 desk
  without_privileges "$@"
}

# A story that was begun in private can be taken over once it has been shared.
echo Lead. > desk/flood.md
chmod 600 desk/flood.md
start Ann; ann=$!
wait_for told Ann 'as turn 1'
chmod 660 desk/flood.md
kill -STOP $ann
as_colleague env EDITOR='sed -i s/Lead/Corrected/' "$PROGRAM" edit flood.md --deadline 1s
test "$(cat desk/flood.md)" = Corrected.

# Whatever a story's permissions were in earlier turns, its present ones say who may edit it. A draft
# can be read by just those who could read the story when it was made.
can_read() { if as_colleague cat "$1" > /dev/null 2>&1; then echo yes; else echo no; fi; }
own_group=$(id -g)
for mask in 022 077; do
  for group in $own_group 4321; do
    for mode in 600 640 660 644 444; do
      story=$mask-$group-$mode.md
      echo Lead. > desk/$story
      chgrp $group desk/$story
      chmod $mode desk/$story
      (umask $mask; EDITOR='sed -i s/Lead/First/' "$PROGRAM" edit $story)
      turn=desk/.$story.handover/turns/1
      for file in $turn/base $turn/draft-*/$story; do
        test -f $file
        test "$(can_read $file)" = "$(can_read desk/$story)"
      done

      chgrp $own_group desk/$story
      chmod 660 desk/$story
      as_colleague env EDITOR='sed -i s/First/Second/' "$PROGRAM" edit $story
      test "$(cat desk/$story)" = Second.
    done
  done
done

# Linux only tells a file's owner whether it's being written. So half of a colleague's draft mustn't
# pass for a whole one.
start Bob; bob=$!
keys Bob 'exec 4> "$1"; printf Half >&4; touch writing'
wait_for test -e writing
kill -STOP $bob
as_colleague env EDITOR=true "$PROGRAM" edit flood.md --deadline 1s 2> Cy.log
told Cy 'partly written'

# A draft that its own user handed over needs no warning.
start Di; di=$!
keys Di 'echo Whole. > "$1"; "$PROGRAM" yield; exit 0'
expect_exit 3 $di
as_colleague env EDITOR=cat "$PROGRAM" edit flood.md > opened 2> Ed.log
test "$(cat opened)" = Whole.
if told Ed 'partly written'; then exit 1; fi

# A draft from when the story was private stays parked until someone who may read it comes.
echo Lead. > desk/fire.md
chmod 600 desk/fire.md
EDITOR="sh -c 'echo Secret. > \"\$0\"; exit 127'" "$PROGRAM" edit fire.md --as Ann || test $? = 1
EDITOR=true "$PROGRAM" edit fire.md --from-saved
chmod 660 desk/fire.md
as_colleague env EDITOR=cat "$PROGRAM" edit fire.md > opened 2> Flo.log
test "$(cat opened)" = Lead.
told Flo "Ann's draft from turn 1 stays parked"
as_colleague "$PROGRAM" desk fire.md > listed || test $? = 1
grep -x "  parked: Ann's draft from turn 1" listed
test "$(EDITOR=cat "$PROGRAM" edit fire.md)" = Secret.

# A colleague's deletion leaves the private turns behind, and they aren't taken for later ones.
echo Lead. > desk/arrest.md
chmod 600 desk/arrest.md
adds() { echo "sh -c 'echo $1 >> \"\$0\"; \"\$PROGRAM\" yield'"; }
EDITOR=$(adds Smith.) "$PROGRAM" edit arrest.md --as Ann || test $? = 3
EDITOR='sed -i s/Smith/Someone/' "$PROGRAM" edit arrest.md --as Ann
chmod 660 desk/arrest.md
if as_colleague rm -rf desk/.arrest.md.handover 2> /dev/null; then exit 1; fi
EDITOR=$(adds Bridge.) "$PROGRAM" edit arrest.md --as Ann || test $? = 3
as_colleague env EDITOR=cat "$PROGRAM" edit arrest.md --as Cy > opened
test "$(xargs < opened)" = 'Lead. Someone. Bridge.'
as_colleague "$PROGRAM" desk arrest.md
