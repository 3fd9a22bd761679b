#!/bin/sh
# Plays the built program, $PROGRAM, in an empty folder.
set -e

expect_text() {
  grep -qF -- "$1" out || { echo "expected '$1', but got: $(tail -n 40 out)"; exit 1; }
}

batches_sum() { grep -E '^(==|Hopper|Sacks|Fitted)|V$|__' out | cksum; }

printf '%s\n' 'slide c1 left' 'slide b2 left' run next 'c1> d2\' run | "$PROGRAM" > out
expect_text "You've sorted 2 of 12 batches, 2 at par."

# Bytes that aren't text, and a line of 10 MB, are only mistakes.
{ printf '\377\000\033\n'; head -c 10000000 /dev/zero | tr '\000' c; printf '\nrun\n'; } |
  "$PROGRAM" > out
expect_text "That isn't a command."
expect_text '4 on the floor'

# Every seed deals a batch, which the program only does once it has checked a solution.
seq 1 3000 | sed 's/^/surprise /' | { cat; echo quit; } | "$PROGRAM" > out
expect_text '0 of 3012 batches'

# A seed's batch must never change, since save files name it by that alone.
[ "$(batches_sum)" = '1834391735 687238' ]

# Nor must a seed and a count's. Of these 520, 28 can't be sorted, and aren't dealt.
for seed in $(seq 40); do seq 4 16 | sed "s/^/surprise $seed /"; done |
  { cat; echo quit; } | "$PROGRAM" > out
expect_text '0 of 504 batches'
[ "$(grep -c "can't be sorted" out)" = 28 ]
[ "$(batches_sum)" = '2809089720 115329' ]

"$PROGRAM" --help > out
expect_text usage

code=0
"$PROGRAM" extra > out 2>&1 || code=$?
[ "$code" = 2 ]
