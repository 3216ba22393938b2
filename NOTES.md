# Notes

## Open questions
None.

## Rules that must always hold
1. Once a find is uncovered, it's recorded at the layer where it lay. That never changes, whatever
   I press or paste.
2. My penalty is exactly the number of pairs with the older find above the newer.
3. Soil only collapses where its unsupported span is too wide, and it always trembles first. While
   my mole is uncaught, I see it tremble for a second and a half, at any speed. The exception is
   after `u`: a roof that was trembling has only the rest of its warning left.
4. No find is ever lost or doubled. Each one ends up in the record, and the report tells of them
   all, in the order found.
5. The diggers take one layer after another from the top, and never skip ahead.
6. Every site that I'm offered is muddled, and can be finished with the best verdict, at four keys a
   second.
7. No single key but Ctrl-C ends a dig that I'm still playing.
8. Once a move is taken back, the dig goes on just as if I had never made it.
9. A replay shows only the moves that I kept, and ends as the dig did, with every find recorded in
   the same layer.
10. A best is only ever replaced by a strictly better dig, and no saved entry is lost, even if the
    game is killed while saving, or another game shares the diary.
11. A dig that I finished, or left once caught, is saved, or else I'm warned on any terminal that
    still works.
12. While the terminal refuses the game's output, I lose no time and no warning.

## Other rules
These are the ones that neither SPEC.md nor README.md gives.

### The site
- A new site has at least half of its pairs muddled, and each find starts in a layer of its own.
- A number gives a different site at each level.
- The diggers work along one layer and back along the next, and take stones as fast as soil. A layer
  takes 9.6, 8.8 or 8 seconds, by level.
- The mole can dig in any direction and never falls. Going through loose soil counts as walking.
- The mole doesn't hold up a roof. A stone or a find in a roof ends the span there.
- Soil stops trembling once its span is narrow enough, and starts again with the whole warning.
  Loose soil follows the same rule as firm.
- Being caught adds nothing to the penalty. The rest of the dig is fast-forwarded, and no tremor
  slows it.
- The history runs from the top down, so it begins with what the diggers take for the latest event.

### The keys and the clock
- A letter does the same in either case.
- The clock stops while the window is too small. Moving ends a pause or a fast-forward.
- `q`, `r` and `n` ask first from when the clock first runs until the mole is caught or the last
  find is recorded, even in a window that's too small. The help then says only "y yes  any other key
  no". At other times they act at once, as Ctrl-C always does.
- `u` works just when `q` would ask first, except in a window that's too small, and the help shows
  "u undo" just then.
- `u` says "Move taken back. Paused.", or "Nothing to take back. Paused." if I've no moves, or else
  "A find was recorded after your last move, so it stays. Paused." That lasts until the clock runs
  or another message replaces it, so a withdrawn question leaves "Paused."
- A replay goes by the dig's clock, so it shows at normal speed what I fast-forwarded. Its moves
  don't end a fast-forward, and nothing in it asks first.
- A replay, and a dig whose mole is caught, wait for a frozen terminal too. Keys that I type once the
  game is waiting for it, even Ctrl-C, take effect when it thaws.

### The menu's number
- It has no leading zeros, and ignores a digit that would pass 4294967295.
- After Backspace or a paste, typing goes on from what's shown, so 42, Backspace and 7 give 47.
- A paste never starts a dig, and is ignored on every other screen and at a question.
- After `n`, it's one more than the site that I've just dug, even one that I chose in the diary.
  Looking at the diary or a replay leaves it alone.

### Saving and ending
- A game reads the diary when it starts and each time that it saves. So it shows another game's
  entries from then on, and its report compares the dig with those too.
- A missing file is an empty diary, but a missing folder isn't made.
- A save waits up to three seconds for another game's, and then fails. Keys wait with it, even Ctrl-C.
- After a signal, a caught dig is saved within five seconds, even if the terminal never takes output
  again.
- The game exits with 0 after `q`, 130 after Ctrl-C, 1 with no terminal and 2 for a bad option. A
  warning about the diary doesn't change that.
