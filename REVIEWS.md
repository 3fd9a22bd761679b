# Reviews

## 2027-01-08, at 38062d5

**No bug found.**

### What I tried, on the built game
- **Par and refusals.** An exhaustive search of my own, fed from the printed batches, agrees on all
  twelve, and on every count from 4 to 16 of 3,000 seeds that the tests don't pin. Each shorter batch
  had the full one's wall, sacks, supply and first envelopes. The slowest seed took 0.8 s for a count.
- **Play.** 200 random games, of 140,000 lines in all, agree with a model of my own that drops one
  envelope at a time: fitting, `undo`, `clear`, `best`, `run`, `drop`, `trace` of a cell, and following
  hints to par, with several lengths of one seed in each game. Each was killed and resumed at random,
  and printed what an unbroken game does. All 22 examples and 8 ticket cases match.
- **Odd lines.** The largest and smallest seeds, counts such as `+8`, `08`, `-0`, `8.0` and one of 23
  digits, cells far off the wall, letters that aren't ASCII, and a par of 0.
- **Saving.** 300 kills during a stream of saves lost nothing that was shown, and a second game was
  refused each time. Also a save that runs out of room, chains of links, odd and 255-byte names,
  devices, closed standard streams, and the file as the game's own input or output.
- **Reading a file.** One cut short at every byte, doubled, in UTF-16, with a byte-order mark, tabs or
  other line ends, and with one batch spelled two ways. Each bad one was refused and left untouched.
- **Not tried:** a real power cut, and files that permissions forbid, since I ran as root.

### For the owner to decide
NOTES.md allows each of these, but they could hurt a player.

1. **A file that's changed in place during a game is overwritten without a word.** Start
   `--save game.txt`, run `cp other.txt game.txt` in another terminal, and fit a part. All of
   other.txt's scores are gone from game.txt. A mend by an editor that writes in place is the same
   case. If the new file is moved into place, the game stops with 2 and keeps it. Should both stop?
2. **If the file goes missing during a game, `quit` neither saves nor warns.** Sort a batch, remove
   game.txt, and type `quit`. It says "You've sorted 1 of 12 batches", exits with 0 and leaves no file.
   Any change before `quit` would have brought the whole game back. Should `quit` do that too?
3. **Some counts from 4 to 16 are refused,** though the ticket allows them all. This is the open
   question in NOTES.md. It was 1,254 of my 36,000 shorter batches, such as `surprise 5` at 7, 11 and
   15. None of them can be sorted with its supply, so dealing them as they are would break SPEC.md.
4. **A hard link stops being the same game at the first save.** After `ln game.txt other.txt`, a
   second game on other.txt is refused as in use, but only until the first game saves. Then it opens,
   with the older scores and no warning. Nothing is overwritten. NOTES.md says that FILE is in use
   "under all of its names", which a player could take to cover this.
