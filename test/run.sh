#!/bin/sh
# Plays the built program, $PROGRAM. It runs in an empty folder.
set -eu

expect_text() {
  grep -qF -- "$1" out || { echo "expected '$1', but got:"; tail -40 out; exit 1; }
}

"$PROGRAM" --help > out
expect_text usage

# The session in README.md.
printf '%s\n' 'menu steak bream risotto' 'prep auto' open 'start 1' wait quit |
  "$PROGRAM" --seed 1 > out
expect_text 'Table 1: 2 guests, relaxed. Hopes to eat by 19:32, and leaves at 19:48.'
expect_text '  steak    suggest 19:03  ready 19:15, holds 6'
expect_text '  risotto  suggest 19:00  ready 19:15, holds 5'
expect_text "'start 1' lands it at 19:15."
expect_text 'Table 1 lands at 19:15.'
expect_text '  steak (starts 19:03) and risotto (toast)'
expect_text '19:09  Table 2 sits down and orders.'

# Prints thirty days of play with that menu. Each turn tries to start every table, and the lines
# that don't apply are refused. A cook moves every few turns, which makes the searches longest.
# Any more arguments are lines to type each afternoon.
month() {
  echo "menu $1"
  shift
  for day in $(seq 30); do
    printf '%s\n' "$@" 'prep auto' open
    for turn in $(seq 40); do
      for table in $(seq 20); do echo "start $table"; done
      case $turn in
        *3) echo 'move bo counter' ;;
        *5) echo 'move bo stove' ;;
      esac
      echo wait
    done
    echo next
  done
}

month 'steak duck stew pie scallops mussels bream chowder risotto ravioli souffle salad' > in
timeout 50 "$PROGRAM" --seed 7 < in > out
expect_text 'Day 31, afternoon'

# The longest search for a replacement: every dish is on the menu, and is binned until it runs out.
dishes='steak duck stew pie scallops mussels bream chowder risotto ravioli souffle salad'
{
  printf '%s\n' "menu $dishes" 'prep auto' open
  for turn in $(seq 40); do
    for table in $(seq 10); do
      for dish in $dishes; do echo "bin $table $dish"; done
      echo "start $table"
    done
    echo next
  done
} > in
timeout 50 "$PROGRAM" --seed 7 < in > out
expect_text 'will have'
expect_text 'Day 1, closed'

# Profits build the largest kitchen and fill the house. Then it's all sold, and that crowd meets the
# smallest kitchen, with the dishes that have the most starting times to try.
{
  month 'steak bream risotto' 'buy back' 'hire dee counter' 'buy pot' 'buy oven'
  month 'steak bream risotto' 'hire eli stove' 'buy skillet' 'buy tray' 'buy oven' shop
  sales=$(for piece in 1 2 3 4; do printf 'sell %s\n' front back oven skillet pot tray; done)
  month 'stew pie chowder salad risotto' 'dismiss dee' 'dismiss eli' "$sales" shop
} > in
timeout 50 "$PROGRAM" --seed 7 < in > out
expect_text '60 guests booked'
expect_text 'Eli is at the stove.'
for row in 'back        4' 'oven        4' 'skillet     5' 'pot         5' 'tray        5'; do
  expect_text "  $row  "
  expect_text "  ${row%?}1  "
done
expect_text 'Day 91, afternoon'

# The same seed and the same lines give the same game.
month 'steak chowder souffle' > in
"$PROGRAM" --seed 7 < in > first
"$PROGRAM" --seed 7 < in > out
cmp first out
expect_text 'Day 30, closed'
