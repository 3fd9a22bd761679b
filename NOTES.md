# Notes

## Open questions
None.

## Rules that must always hold
1. No envelope is lost or doubled. Each ends in one sack, in one pocket or on the floor, and the
   totals match the batch.
2. No part can read. Change the addresses, and every envelope still ends where it did.
3. Every batch that I'm given can be sorted with the parts supplied.
4. I'm told that a batch is sorted exactly when every envelope is in its own sack.
5. I can't fit more parts than were supplied, or fit one off the wall.
6. My score is the number of parts on the wall. Only a sorted batch scores, and my best never gets
   worse.
7. Whatever is on my wall, the game accepts the line that a hint tells me to try.
8. From any wall, in any batch, doing what each hint says ends with the batch sorted at par.
9. On a wall that sorts the batch, `drop` never marks an envelope astray, wherever I pause.
10. In any one batch, the same wall always gets the same hint, however I came to build it.
11. With `--save`, stopping after any line and coming back changes no later reply, apart from the
    seed that `surprise` alone draws.
12. However the game is stopped, even in the middle of a save, FILE opens again with every change
    that I was shown.
13. No file, however it's been edited, gives me a wall that I couldn't have built, or a score for a
    design that doesn't sort its batch.
14. Two games at once never overwrite each other's scores.
15. A seed and a count always give the same batch, and a seed alone gives the batch that it always
    has.
16. Work on one length of a surprise never changes the wall or the best of another.
17. A save never replaces contents that this game didn't read or write, apart from the limits that
    README.md gives.
18. When a game exits with 0, FILE holds every change that I was shown.

## Other rules
- The envelope that knocks a pocket loose falls ahead of the one that was held, and leaves the pocket
  empty.
- Envelopes fall one at a time, so their paths can cross and merge without a jam. If several have
  been knocked loose, the one in the lowest pocket falls first.
- An envelope that slides off an edge, or comes down where there's no sack, ends on the floor.
- An envelope in a wrong sack or on the floor is marked astray. One in a pocket is only marked once
  the whole batch has dropped, by `run` or by `drop`, even if nothing will knock it loose. If none is
  marked, the Astray line is left out.
- Every run and trace starts with empty pockets, and with each flap as it was fitted.
- A trace draws the flaps on its path as that envelope found them, and the others as they were fitted.
- A part that's fitted over another sends that one back to the supply. A line that fits or removes
  several parts is done whole or not at all, and is one step for `undo`.
- If a line names a cell twice, only the last part for it is fitted, and it's removed only once.
- `clear` and `best` are each one step for `undo` too. A line that leaves the wall as it was isn't one.
- Of two designs with the same best score, `best` puts back the one that was run last.
- A part counts toward the score even if no envelope touches it. Hints and runs cost nothing.
- A hint changes nothing. It names the first part of one design at par that I lack, from the top row
  down and from left to right. If I have none of that kind to spare, and it wouldn't replace one, it
  tells me to remove the first of that kind, in the same order, that stands where that design has
  none of that kind, whichever way either points. If I lack nothing, it names the first part, in the
  same order and of any kind, that stands where that design has none.
- Batches can be played in any order, and each keeps its own wall, undo steps and best score.
- A full surprise has 16 envelopes and a par of 5 to 8. A shorter one has its wall, sacks and supply,
  and its first 4 to 15 envelopes. Its par is its own, which may be 0, or above the full batch's.
- Each seed and count is a batch of its own, which joins the end of the list. Naming one that has been
  dealt goes back to it, and a count of 16 is the same as none. `surprise` alone deals a full batch,
  from a seed that hasn't been dealt at any length.
- A count that's a whole number out of range, however long, changes nothing, and I'm told the range.
  So does one whose envelopes can't be sorted with the supply, and I'm told to try another.
- At a par of 0, running the bare wall scores 0, and "Your design: " has nothing after it. FILE keeps
  that best as a `best` line with no parts.
- A mistyped line gets advice on standard output, and the game goes on. `quit` or the end of the
  input exits with 0. A wrong argument, or input that can't be read, exits with 2.
- A closed pipe ends the game quietly, with 141. If other output is lost, as on a full disk, the game
  goes on, and at its end says so and exits with 101.
- A FILE that's missing or has no bytes gets a new game at once. Any other game, even one that I
  haven't touched, opens with "Welcome back. " and what `quit` would say. Coming back scores nothing.
- A change is saved before its reply is printed. Going to another batch is a change. Opening a saved
  game doesn't write FILE, and nor does a line that changes nothing, however FILE is laid out. Only
  `quit`, of those lines, looks at FILE, and it saves first if that's missing or empty.
- A save leaves out each numbered batch that has no parts, undo steps or best.
- In FILE, a line's first word is in lower case. Parts and numbers are read as they are when typed,
  so `B2u` and `+7` will do, and a tab is a space. A byte-order mark at the start is ignored.
- In FILE, a shorter surprise's heading has its count. A count of 16 is read, but never written. A
  heading is at fault if its count is out of range, or its batch can't be sorted or was given before.
- An `undo` line that's the same as the next wall is kept, as a step of its own.
- A bad file's LINE is the first at fault, counting blank ones, or the one after the last if the file
  stops early. A missing line is blamed on the one that stands in its place.
- Every refusal at the start names FILE on standard error, prints nothing else and exits with 2. That
  includes a FILE that I may read but not write, one that a save couldn't make its draft beside, and
  one that isn't an ordinary file. Missing folders aren't created.
- In a sticky folder, a FILE that's another user's may open, and only be refused at the first save.
- A game that's killed may leave a hidden draft beside FILE. The next game to open FILE removes it.
- If a save fails, the game names FILE and the reason in place of the reply, and exits with 2. FILE
  holds the game from just before or just after that line.
- FILE is in use by any path that leads to it. If it's a symbolic link, the game is saved where that
  leads, and if the link is removed, the game is saved again under the link's name.
- A hard link to FILE keeps the older game after a save. From then on it's a separate file, which
  another game may use.
- While a game is in the middle of a save, even a suspended one, FILE is in use though it's been
  removed. A game that's refused then may leave an empty FILE, which the first one saves over.
- Another file with anything in it that takes FILE's place fails a save even if it has the same
  bytes. An empty one is saved over, unless another game has it.
