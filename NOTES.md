# Notes

FILE is the file that `--save` names.

## Rules that must always hold
1. No envelope is lost or doubled. Each ends in one sack, in one pocket or on the floor, and the
   totals match the batch.
2. No part can read. Change the addresses, and every envelope still ends where it did.
3. Every batch that I'm given can be sorted with the parts supplied.
4. I'm told that a batch is sorted exactly when every envelope is in its own sack. On such a wall,
   `drop` never marks an envelope astray, wherever I pause.
5. No command and no edit of FILE gives me more parts than were supplied, or one off the wall.
6. My score is the number of parts on the wall, and my best never gets worse. Only a design that
   sorts its batch has a score, however FILE has been edited.
7. From any wall, the game accepts the line that each hint tells me to try, and following them ends
   with the batch sorted at par.
8. In any one batch, the same wall always gets the same hint, however I came to build it.
9. Work on one batch never changes the wall, the undo steps or the best of another, even another
   length of the same surprise.
10. A seed and a count give the same batch in every version, since FILE names it by those alone.
11. However the game ends, even in the middle of a save, FILE opens again with every change that I
    was shown, and coming back changes no later reply, apart from the seed that `surprise` alone
    draws. Even if FILE has been disturbed, the game only exits with 0 once it holds those changes.
12. Two games at once never overwrite each other's scores. Nor does a save replace anything else that
    this game didn't read or write, apart from the limits that README.md gives.

## Other rules

### Runs
- Envelopes fall one at a time, so their paths can cross and merge without a jam. If several have
  been knocked loose, the one in the lowest pocket falls first. A knock leaves its pocket empty.
- An envelope that slides off an edge, or comes down where there's no sack, ends on the floor.
- An envelope in a wrong sack or on the floor is marked astray. One in a pocket is only marked once
  the whole batch has dropped, by `run` or by `drop`, even if nothing will knock it loose. If none is
  marked, the Astray line is left out.
- Every run and trace starts with empty pockets, and with each flap as it was fitted.
- A trace draws the flaps on its path as that envelope found them, and the others as they were fitted.
- A part counts toward the score even if no envelope touches it. Hints and runs cost nothing.

### Building
- A part that's fitted over another sends that one back to the supply. `remove` refuses an empty cell.
- A line that changes the wall, even `clear` or `best`, is done whole or not at all, and is one step
  for `undo`. A line that leaves the wall as it was isn't one.
- If a line names a cell twice, only the last part for it is fitted, and it's removed only once.
- Of two designs with the same best score, `best` puts back the one that was run last.
- A hint changes nothing. It says to run if my wall sorts the batch at par. Otherwise it names the
  first part of one design at par that I lack, from the top row down and from left to right. If I have
  none of that kind to spare, and it wouldn't replace one, it tells me to remove the first of that
  kind, in the same order, that stands where that design has none of that kind, whichever way either
  points. If I lack nothing, it names the first part, in the same order and of any kind, that stands
  where that design has none.

### Batches and surprises
- Batches can be played in any order.
- A full surprise has a par of 5 to 8. A shorter one's may be 0, or above the full batch's.
- A new surprise joins the end of the list. Naming one that has been dealt goes back to it, and a
  count of 16 is the same as none. `surprise` alone takes a seed that hasn't been dealt at any length.
- A count that's refused changes nothing. If it's a whole number out of range, however long, I'm told
  the range.
- At a par of 0, running the bare wall scores 0, and "Your design: " has nothing after it. FILE keeps
  that best as a `best` line with no parts.

### Mistakes and exit codes
- A mistyped line gets advice on standard output, and the game goes on. `quit` or the end of the
  input exits with 0. A wrong argument, or input that can't be read, exits with 2.
- A closed pipe ends the game quietly, with 141. If other output is lost, as on a full disk, the game
  goes on, and at its end says so and exits with 101.
- A FILE that's refused at the start is named on standard error, and the game prints nothing else of
  its own and exits with 2. That includes one that a save couldn't make its draft beside, and one that
  isn't an ordinary file. Missing folders aren't created.
- If a save fails, or finds someone else's work in FILE, the game names FILE and the reason in place
  of the reply, and exits with 2. A save that fails leaves the game from just before or just after
  that line.

### Reading FILE
- A saved game, even one that I haven't touched, opens with "Welcome back. " and what `quit` would
  say. Coming back scores nothing.
- A line's first word is in lower case. Parts can be in any order. They and numbers are read as they
  are when typed, so `B2u` and `+7` will do. Extra spaces, tabs, blank lines, Windows line ends and a
  byte-order mark at the start do no harm.
- A count of 16 is read, but never written. A surprise's heading is at fault if its count is out of
  range, or its batch can't be sorted or was given before.
- An `undo` line that's the same as the next wall is kept, as a step of its own.
- The number of the line at fault counts blank ones, and is one after the last if the file stops
  early. A missing line is blamed on the one that stands in its place.

### Writing FILE
- A new game is saved at once, and going to another batch is a change. Opening a saved game doesn't
  write FILE, however it's laid out. A line that changes nothing doesn't even look at FILE, apart from
  `quit`, which only writes it if it's missing or empty.
- A save leaves out each numbered batch that has no parts, undo steps or best.
- A game that's killed may leave a hidden draft beside FILE. The next game to open FILE removes it.
- FILE is in use by any path that leads to it. If it's a symbolic link, the game is saved where that
  leads, and if the link is removed, the game is saved again under the link's name.
- A hard link to FILE keeps the older game after a save. From then on it's a separate file, which
  another game may use.
- While a game is in the middle of a save, even a suspended one, FILE is in use though it's been
  removed. A game that's refused then may leave an empty FILE, which the first one saves over.
- FILE is only "changed by another program" if its bytes aren't those that the game last read or
  saved. But "another file has taken its place" even if that has the same bytes. An empty one is saved
  over, unless another game has it.
