# Reviews

## 2027-01-08, at 38062d5

**No bug found.**

### What I tried, on the built game
- **Par and refusals.** An exhaustive search of my own, fed from the printed batches, agrees on all
  twelve, and on every count from 4 to 16 of 3,000 seeds that the tests don't pin. Each shorter batch
  had the full one's wall, sacks, supply and first envelopes. The slowest seed took 0.8 s for a count.
- **Play.** 200 random games, of 140,000 lines in all, agree with a model of my own that drops one
  envelope at a time: fitting, `undo`, `clear`, `best`, `run`, `drop`, `trace` of a cell, and following
  hints to par, with several lengths of one seed in each game. Each was killed and resumed at random,
  and printed what an unbroken game does. All 22 examples and 8 ticket cases match.
- **Odd lines.** The largest and smallest seeds, counts such as `+8`, `08`, `-0`, `8.0` and one of 23
  digits, cells far off the wall, letters that aren't ASCII, and a par of 0.
- **Saving.** 300 kills during a stream of saves lost nothing that was shown, and a second game was
  refused each time. Also a save that runs out of room, chains of links, odd and 255-byte names,
  devices, closed standard streams, and the file as the game's own input or output.
- **Reading a file.** One cut short at every byte, doubled, in UTF-16, with a byte-order mark, tabs or
  other line ends, and with one batch spelled two ways. Each bad one was refused and left untouched.
- **Not tried:** a real power cut, and files that permissions forbid, since I ran as root.

### For the owner to decide
NOTES.md allows each of these, but they could hurt a player.

1. **A file that's changed in place during a game is overwritten without a word.** Start
   `--save game.txt`, run `cp other.txt game.txt` in another terminal, and fit a part. All of
   other.txt's scores are gone from game.txt. A mend by an editor that writes in place is the same
   case. If the new file is moved into place, the game stops with 2 and keeps it. Should both stop?
2. **If the file goes missing during a game, `quit` neither saves nor warns.** Sort a batch, remove
   game.txt, and type `quit`. It says "You've sorted 1 of 12 batches", exits with 0 and leaves no file.
   Any change before `quit` would have brought the whole game back. Should `quit` do that too?
3. **Some counts from 4 to 16 are refused,** though the ticket allows them all. This is the open
   question in NOTES.md. It was 1,254 of my 36,000 shorter batches, such as `surprise 5` at 7, 11 and
   15. None of them can be sorted with its supply, so dealing them as they are would break SPEC.md.
4. **A hard link stops being the same game at the first save.** After `ln game.txt other.txt`, a
   second game on other.txt is refused as in use, but only until the first game saves. Then it opens,
   with the older scores and no warning. Nothing is overwritten. NOTES.md says that FILE is in use
   "under all of its names", which a player could take to cover this.

## 2027-01-08, at e40362f

A second review, of what the first didn't try. **Two bugs, which both lose scores without a warning.**
Both depend on timing, so the steps keep one game busy with piped lines, and may need a few tries.
Neither is likely when playing by hand: a save took under a millisecond here, though a slow disk
would take longer.

### Bug 1: one game overwrites another's score
Suspend a busy game, remove its file, sort a batch in a second game, and let the first go on.

    rm -f game.txt
    yes 'c1/
    undo' | head -n 4000 | tmp/main --save game.txt > /dev/null &
    first=$!
    sleep 0.2; kill -STOP $first; sleep 0.1
    rm game.txt
    printf '%s\n' next 'c1> d2\' run | tmp/main --save game.txt
    kill -CONT $first; wait $first; echo "first: $?"
    tmp/main --save game.txt < /dev/null | grep Welcome

- **Right:** the second game said "You've sorted 1 of 12 batches", so that score stays in game.txt,
  and the first game stops with 2. Rule 14 of NOTES.md is "Two games at once never overwrite each
  other's scores", and rule 12 keeps every change that was shown.
- **Seen:** in 26 of 40 tries, both games ended without an error, and the score was gone: "Welcome
  back. You've sorted 0 of 12 batches". The other 14 were right. With TSTP, which Ctrl-Z sends, it was
  lost in 11 of 20. If the first game wasn't suspended, the second was refused in all of 40 tries.

### Bug 2: a file that's moved into place during a game can be overwritten

    rm -f game.txt other.txt
    printf '%s\n' next 'c1> d2\' run | tmp/main --save other.txt > /dev/null
    yes 'c1/
    undo' | head -n 4000 | tmp/main --save game.txt > /dev/null &
    sleep 0.2; mv other.txt game.txt; wait $!; echo "first: $?"
    tmp/main --save game.txt < /dev/null | grep Welcome

- **Right:** the game stops with 2 and "another file has taken its place", and game.txt keeps
  other.txt's score. NOTES.md says "If another file with anything in it takes its place, that save
  fails, since it may hold another game's scores."
- **Seen:** in 27 of 40 tries, the game played on and exited with 0, and the only copy of that score
  was gone. The other 13 were right, as is a game that's waiting for a line when the file is moved.

### What else I tried, on the built game, and found right
- **Traces.** `trace N` and the wall that `drop N` draws, for 59,000 envelopes on random walls, agree
  with a model of my own that drops one envelope at a time.
- **Seeds.** Every seed from 0 to 100,099 deals a batch with a par of 5 to 8. Of 120,000 random 64-bit
  seeds with counts, none crashed, and the slowest took 1.2 s. I didn't check these pars by a search.
- **Edited files.** 8,000 with lines or words dropped, doubled, swapped or changed. A reader of my own
  agrees on which open, and on the first line at fault. Opening changed none of them.
- **Failing saves.** An error, and a kill, at each file system call of a short sitting. The file always
  opened again with every change that was shown.
- **Permissions,** with root's power to ignore them dropped: files and folders that can't be read or
  written, from the start or from partway. A private file stays private when it's saved.
- **Paths.** `..` after a link, a link that's repointed during a game, a folder that's moved, and 300
  rounds of eight games starting at once on a missing file.
- **Terminals and pipes.** Ctrl-C, Ctrl-D, a hang-up, pasted lines, pipes that don't block, the game
  piped into itself, and lines of a million words. A save with 1,000 surprises opens in 1.6 s.
- **Not tried:** a real power cut, a network disk, and a file that another user owns.

### For the owner to decide
The first review's four are still open. NOTES.md allows these two as well.

5. **A game in a folder that can't be written opens as usual, and then stops at the first change.**
   With a writable game.txt in a read-only folder, it says "Welcome back", and then `play 2` ends it
   with 2. Only that line is lost. Should it be refused at the start, as a read-only file is?
6. **Removing a symbolic link during a game splits the game in two.** Start `--save link`, remove the
   link, and fit a part. The game goes on in a new ordinary file called `link`, and the file that it
   led to keeps the older game, with no warning. Nothing is overwritten.
