#!/bin/sh
# Disturbs the built program, $PROGRAM, while it saves as fast as it can on a real disk.
set -e

fail() { echo "$1"; cat errors; exit 1; }

win() { printf '%s\n' next 'c1> d2\' run | "$PROGRAM" --save "$1" > /dev/null; }

# The game's process is $busy. Its input lasts for 20 seconds.
start_busy() {
  rm -f game.txt
  timeout 20 yes "$(printf 'c1/\nundo')" | "$PROGRAM" --save game.txt > /dev/null 2> errors &
  busy=$!
  until grep -qs 'batch 1' game.txt; do kill -0 "$busy"; done
}

stop_busy() {
  kill -9 "$busy"
  wait "$busy" 2> /dev/null || true
}

trap 'kill -9 "$busy" 2> /dev/null || true' EXIT

expect_win_kept() {
  code=0
  wait "$busy" || code=$?
  cmp -s game.txt won.txt || fail 'the win was lost'
  [ "$code" = 2 ] || fail "the busy game exited with $code"
  [ "$(cat errors)" = "chutes: game.txt: $1" ] || fail "expected '$1'"
}

win won.txt

# A second game is refused, or else keeps its score.
for _ in $(seq 30); do
  start_busy
  kill -STOP "$busy"
  sleep 0.05
  rm game.txt
  if win game.txt 2> refusal; then
    kill -CONT "$busy"
    expect_win_kept 'another file has taken its place'
  else
    [ "$(cat refusal)" = 'chutes: game.txt: in use by another game' ] || fail "$(cat refusal)"
    stop_busy
  fi
done

# A file that's moved into place is left alone.
for _ in $(seq 30); do
  win other.txt
  start_busy
  mv other.txt game.txt
  expect_win_kept 'another file has taken its place'
done
