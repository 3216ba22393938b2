# Notes

## Open questions
None.

## Rules that must always hold
1. Once a find is uncovered, it's recorded at the layer where it lay, and that never changes.
2. My penalty is exactly the number of pairs with the older find above the newer.
3. Soil only collapses where its unsupported span is too wide, and it always trembles first.
4. No find is ever lost or doubled, and each one ends up in the record.
5. The diggers take one layer after another from the top, and never skip ahead.
6. The report tells of every find, in the order found.
7. Every site that I'm offered is muddled, and can be finished with the best verdict, at four keys a
   second.
8. No single key but Ctrl-C ends a dig that I'm still playing.
9. While my mole is uncaught, I see a roof tremble for a second and a half before it falls, at any
   speed. The exception is after `u`: a roof that was trembling has only the rest of its warning
   left.
10. A best is only ever replaced by a strictly better dig, and no saved entry is lost, even if the
    game is killed while saving, or another game shares the diary.
11. A replay records every find in the same layer as the dig that I played.
12. Once a move is taken back, the dig goes on just as if I had never made it.
13. The replay of a dig shows only the moves that I kept, and ends as the dig did.
14. A dig that I finished, or left once caught, is saved, or else I'm warned on any terminal that
    still works.
15. While the terminal refuses the game's output, I lose no time and no warning.
16. No key or paste changes a record.

## Other rules
- The diggers work along one layer and back along the next, and take stones as fast as soil. A layer
  takes 9.6, 8.8 or 8 seconds, by level. The dig ends at the last find.
- Being caught adds nothing to the penalty. The rest of the dig is fast-forwarded, and no tremor
  slows it.
- The mole can dig in any direction and never falls. A step takes 0.1 s in a tunnel or loose soil,
  0.15 s in firm soil and 0.2 s with a shove. While it's busy, it remembers only the latest key.
- The mole holds up a find, but not a roof. Soil that lands on it dazes it for a second.
- A stone or a find in a roof ends the span there. Stones never move.
- Soil stops trembling once its span is narrow enough, and starts again with the whole warning.
  Loose soil follows the same rule as firm.
- A dig begins paused, so a move, `p` or `f` starts the clock. It stops while the window is too
  small. Moving ends a pause or a fast-forward.
- A replay, and a dig whose mole is caught, wait for a frozen terminal too. Keys that I type once the
  game is waiting for it, even Ctrl-C, take effect when it thaws.
- A letter does the same in either case.
- `q`, `r` and `n` ask first from when the clock first runs until the mole is caught or the last
  find is recorded, even in a window that's too small. At other times they act at once, as Ctrl-C
  always does, once any save is done.
- While a question is showing, the help says only "y yes  any other key no".
- `f` never asks.
- A new site has at least half of its pairs muddled, and each find starts in a layer of its own. It
  opens within two seconds.
- The history runs from the top down, so it begins with what the diggers take for the latest event.
- The verdict changes at penalties of 1, 3 and 7.
- `n` adds one to the site's number. A number gives a different site at each level.
- It exits with 0 after `q`, 130 after Ctrl-C, 1 with no terminal and 2 for a bad option.
- A move is a cell that the mole walks, digs or shoves its way into before the last find is recorded.
  Blocked and forgotten keys don't count, nor do moves that I took back, and moves don't affect the
  penalty or the verdict.
- `u` puts the whole dig back to the moment just before my last move, and the mole forgets any key
  that it was remembering. It never goes back past a record.
- `u` works just when `q` would ask first, except in a window that's too small, and the help shows
  "u undo" just then. At a question it's just another key.
- `u` always pauses. It says "Move taken back. Paused.", or "Nothing to take back. Paused." if I've
  no moves, or else "A find was recorded after your last move, so it stays. Paused." That lasts
  until the clock runs or another message replaces it, so a withdrawn question leaves "Paused."
- A dig is entered and saved once, when its last find is recorded. One that's left after the mole is
  caught, even by Ctrl-C or a signal, is entered as it would have ended. No other unfinished dig is.
- After a signal, a caught dig is saved within five seconds, even if the terminal never takes output
  again.
- The warning at the end is printed even if I've seen it already, and doesn't change the exit code.
- The best at a level and site number has the lowest penalty, then the fewest finds sharing a layer,
  then the fewest moves. A tie keeps the earlier dig, but still counts as a dig and as last entered.
- The menu's number has no leading zeros, and ignores a digit that would pass 4294967295. Looking at
  the diary or a replay leaves it alone, but after a dig from the diary, `n` goes on from that site.
- After Backspace, a digit adds to what's left of the menu's number, so 42, Backspace and 7 give 47.
- Typing and Backspace go on from a pasted number. A tab beside it makes it a paste that's ignored. A
  paste never starts a dig, and is ignored on every other screen and at a question.
- A replay goes by the dig's clock, so it leaves out pauses, and shows at normal speed what I
  fast-forwarded. Its moves don't end a fast-forward. Nothing asks first, and it's never entered.
- An entry can't be replayed unless its moves are all made on time, and put each find in its layer.
- A game reads the diary when it starts and each time that it saves. So it shows another game's
  entries from then on, and its report compares the dig with those too.
- A diary that can't be read, is damaged or can't be written is left as it is. New results are kept
  until I quit, and the menu and the report say "The diary isn't being saved", and why. A missing
  folder isn't made. After a failed save, the game leaves the file alone until it's restarted.
- A missing file is an empty diary, and so is a file with no bytes.
- A save waits up to three seconds for another game's, and then fails. Keys wait with it, even Ctrl-C.
