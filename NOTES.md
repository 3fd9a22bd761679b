# Notes

## Open questions
- **What becomes of the envelope that knocks a pocket loose?** SPEC.md doesn't say. Here it falls
  through, the held one follows it, and the pocket is empty again, so a pocket swaps each pair. If it
  took the other's place, a used pocket would always keep an invitation, and no design that used one
  could sort a whole batch.
- **Should scores outlast a sitting?** SPEC.md asks for no files, so nothing is saved.

## Rules that must always hold
1. No envelope is lost or doubled. Each ends in one sack, in one pocket or on the floor, and the
   totals match the batch.
2. No part can read. Change the addresses, and every envelope still ends where it did.
3. Every batch that I'm given can be sorted with the parts supplied.
4. I'm told that a batch is sorted exactly when every envelope is in its own sack.
5. I can't fit more parts than were supplied, or fit one off the wall.
6. My score is the number of parts on the wall. Only a sorted batch scores, and my best never gets
   worse.

## Other rules
- Envelopes fall one at a time, so their paths can cross and merge without a jam. If several have
  been knocked loose, the one in the lowest pocket falls first.
