#!/bin/sh
# Parks ten drafts of a story of 1 MB, and resumes them over a correction of every tenth paragraph.
set -eu
. "$(dirname "$0")/helpers"
seq 20000 | sed 's/.*/The river stood at mark & when the gauge was read.\n/' | tee first > desk/flood.md

# Each colleague rewords the paragraphs whose number ends in one digit, and is then cut off.
cat > reword <<'END'
#!/bin/sh
sed -i "s/$1 when/$1 as/" "$2"
exit 127
END
chmod +x reword
for digit in $(seq 0 9); do
  EDITOR="./reword $digit" "$PROGRAM" edit flood.md --as "Ann$digit" --from-saved 2> Ann.log || test $? = 1
done

EDITOR="sed -i 's/0 when/0 before/'" "$PROGRAM" edit flood.md --as Bob --from-saved 2> Bob.log
sed 's/0 when/0 before/' first | tee corrected | cmp - desk/flood.md
test "$("$PROGRAM" desk | grep -c '^  parked: ')" = 10

EDITOR=cat "$PROGRAM" edit flood.md --as Cy > opened 2> Cy.log
sed 's/ when/ as/' corrected | cmp - opened
told Cy '2000 paragraphs were left out'
cmp corrected desk/flood.md

EDITOR=touch "$PROGRAM" edit flood.md --as Di 2> Di.log
cmp opened desk/flood.md
test "$(stranded | grep -c '0 as')" = 2000
test "$(stranded | wc -l)" = 2000
