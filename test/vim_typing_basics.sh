#!/bin/sh
# What a reporter types in real vim, and never writes.
set -eu
. "$(dirname "$0")/vim_helpers"

goes_to_lunch() {
  open_vim Ann --idle 1s
  type_third Ann
  sleep 10
  open_vim Bob --rank correction
  diff three desk/.flood.md.handover/turns/2/draft*/flood.md
  told Bob "hasn't been saved"
  diff two desk/flood.md
  press Bob ':cq\r'
  exits Bob 1
  test "$(stranded_by)" = 'Ann 1 The mayor has resigned.'
}

types_late() {
  open_vim Ann
  ann="$wrapper $vim"
  type_third Ann
  sleep 10
  kill -STOP $ann
  open_vim Bob --deadline 1s
  kill -CONT $ann
  wait_for told Ann 'has been handed over'
  press Ann '\r\rLate quote.'
  sleep 10
  press Ann '\033:q!\r'
  exits Ann 0
  diff three desk/.flood.md.handover/turns/2/draft*/flood.md
  diff two desk/flood.md
  test "$(stranded_by)" = 'Ann 1 Late quote.'
}

reloads_late() {
  open_vim Ann --idle 1s
  EDITOR='sed -i s/Twelve/Two/' "$PROGRAM" edit flood.md --as Bob 2> Bob.log
  wait_for told Ann 'has been handed over'
  press Ann 'Go\rLate quote.'
  sleep 11
  press Ann '\033:e!\r'
  sleep 2
  press Ann ':q\r'
  exits Ann 0
  test "$(stranded_by)" = 'Ann 1 Late quote.'
}

throws_it_away() {
  open_vim Ann
  type_third Ann
  sleep 10
  press Ann '\033:!"$PROGRAM" save\r'
  wait_for told Ann 'nothing new to save'
  press Ann ':q!\r'
  exits Ann 0
  test -z "$(stranded)"
  take_as_bob
  diff two opened
  diff two desk/flood.md
}

writes_and_yields() {
  open_vim Ann
  type_third Ann
  sleep 10
  press Ann '\033:s/resigned/stayed/\r:w\r:!"$PROGRAM" yield\r'
  wait_for told Ann 'you have yielded'
  take_as_bob
  sed s/resigned/stayed/ three | diff - opened
  test "$(stranded)" = 'The mayor has stayed.'
}

for scene in goes_to_lunch types_late reloads_late throws_it_away writes_and_yields; do
  side_by_side $scene
done
finish_cases
