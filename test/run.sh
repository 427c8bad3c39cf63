#!/bin/sh
# Tests the built program, $PROGRAM, with real files and processes. It runs in an empty folder.
set -eu
unset VISUAL HANDOVER_DESK

mkdir 'the desk'
echo 'Rivr rises.' > 'the desk/flood.md'
EDITOR='sed -i s/Rivr/River/' "$PROGRAM" --desk 'the desk' edit flood.md
test "$(cat 'the desk/flood.md')" = 'River rises.'

# $VISUAL comes before $EDITOR, unless it's blank.
toll_with_visual() {
  echo 'Twelve people were hurt.' > flood.md
  VISUAL=$1 EDITOR='sed -i s/Twelve/Ten/' "$PROGRAM" edit flood.md
  test "$(cat flood.md)" = "$2 people were hurt."
}

toll_with_visual 'sed -i s/Twelve/Two/' Two
toll_with_visual ' ' Ten

# In a shared folder, the group gets all that it needs for a takeover. The editor's umask stays.
mkdir -m 2770 shared
echo Lead. > shared/fire.md
chmod 640 shared/fire.md
cat > editor <<'END'
#!/bin/sh
umask > editor-umask
stat -c %a shared/.fire.md.handover/sessions/* > session-mode
echo More. >> "$1"
END
chmod +x editor
(umask 077; EDITOR=./editor "$PROGRAM" --desk shared edit fire.md)
test "$(cat editor-umask) $(cat session-mode) $(stat -c %a shared/fire.md)" = '0077 2770 640'
test -z "$(find shared/.fire.md.handover ! -perm 2770 ! -perm 660)"

# A link isn't a story, since two names for one file would have two holders.
ln -s fire.md shared/alias.md
if EDITOR=./editor "$PROGRAM" --desk shared edit alias.md; then exit 1; fi
test -L shared/alias.md
test ! -e shared/.alias.md.handover
