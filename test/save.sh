#!/bin/sh
# Tries `--save` with the built program, $PROGRAM, on a real disk.
set -e

expect_text() {
  grep -qF -- "$1" out || { echo "expected '$1', but got: $(tail -n 40 out)"; exit 1; }
}

expect_refusal() {
  code=0
  "$PROGRAM" --save "$1" < /dev/null > printed 2> out || code=$?
  expect_text "chutes: $1$2"
  [ "$code" = 2 ]
  [ ! -s printed ]
}

# A game keeps others out under each of its file's names, until it's killed.
mkdir 'my games'
ln -s 'my games/game.txt' link
mkfifo keys screen
"$PROGRAM" --save link < keys > screen &
first=$!
exec 3> keys 4< screen
printf 'c1/ b2/\nrun\n' >&3
grep -q 'Sorted!' <&4
expect_refusal link ': in use'
expect_refusal "$PWD/my games/game.txt" ': in use'
kill -9 "$first"
wait "$first" 2> /dev/null || true
"$PROGRAM" --save 'my games/game.txt' < /dev/null > out
expect_text "Welcome back. You've sorted 1 of 12 batches, 1 at par."
[ "$(ls -A 'my games')" = game.txt ]

expect_refusal 'my games' ': '
expect_refusal keys ': '
expect_refusal nowhere/game.txt ': no such file or folder'
[ ! -e nowhere ]

# A file's name needn't be UTF-8.
latin1=$(printf 'caf\351')
echo next | "$PROGRAM" --save "$latin1" > out
grep -qx 'at 2' "$latin1"

head -c 10000000 /dev/zero > zeros
expect_refusal zeros ':1: '

# A very long game opens, and is saved again just as it was.
{
  printf 'chutes save 1\nbatch 1\n'
  seq 100000 | awk '{ print "undo"; print "undo c1/ b2/" }'
  echo wall
  seq 500 | awk '{ print "surprise " $1; print "wall" }'
  printf 'at 1\nend\n'
} > long.txt
cp long.txt before.txt
printf 'undo\nclear\n' | "$PROGRAM" --save long.txt > out
expect_text '0 of 512 batches'
expect_text 'Fitted: 2'
cmp long.txt before.txt
