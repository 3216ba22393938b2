# Notes

## Open questions
- **Should a game try to save again after it has failed to?** For now it leaves the file alone until
  it's restarted, even if the fault is mended. A save that reports a failure may still have been
  made, so trying it again could count a dig twice.
- **Is a file with no bytes an empty diary?** Only a missing file is said to be. For now it counts as
  damaged, since it may be a diary that was wiped.
- **Does a digit still replace the menu's number after Backspace?** For now it adds to what's left,
  so 42, Backspace and 7 give 47.

## Rules that must always hold
1. Once a find is uncovered, it's recorded at the layer where it lay, and that never changes.
2. My penalty is exactly the number of pairs with the older find above the newer.
3. Soil only collapses where its unsupported span is too wide, and it always trembles first.
4. No find is ever lost or doubled, and each one ends up in the record.
5. The diggers take one layer after another from the top, and never skip ahead.
6. The report tells of every find, in the order found.
7. Every site that I'm offered is muddled, and can be finished with the best verdict, at four keys a
   second.
8. No single key but Ctrl-C ends a dig that I'm still playing.
9. While my mole is uncaught, I see a roof tremble for a second and a half before it falls, at any
   speed.
10. A best is only ever replaced by a strictly better dig, and no saved entry is lost, even if the
    game is killed while saving, or another game shares the diary.
11. A replay records every find in the same layer as the dig that I played.

## Other rules
- The diggers work along one layer and back along the next, and take stones as fast as soil. A layer
  takes 9.6, 8.8 or 8 seconds, by level. The dig ends at the last find.
- Being caught adds nothing to the penalty. The rest of the dig is fast-forwarded, and no tremor
  slows it.
- The mole can dig in any direction and never falls. A step takes 0.1 s in a tunnel or loose soil,
  0.15 s in firm soil and 0.2 s with a shove. While it's busy, it remembers only the latest key.
- The mole holds up a find, but not a roof. Soil that lands on it dazes it for a second.
- A stone or a find in a roof ends the span there. Stones never move.
- Soil stops trembling once its span is narrow enough, and starts again with the whole warning.
  Loose soil follows the same rule as firm.
- A dig begins paused, so a move, `p` or `f` starts the clock. It stops while the window is too
  small. Moving ends a pause or a fast-forward.
- A letter does the same in either case.
- `q`, `r` and `n` ask first from when the clock first runs until the mole is caught or the last
  find is recorded, even in a window that's too small. At other times they act at once, as Ctrl-C
  always does, once any save is done.
- While a question is showing, the help says only "y yes  any other key no".
- `f` never asks.
- A new site has at least half of its pairs muddled, and each find starts in a layer of its own. It
  opens within two seconds.
- The history runs from the top down, so it begins with what the diggers take for the latest event.
- The verdict changes at penalties of 1, 3 and 7.
- `n` adds one to the site's number. A number gives a different site at each level.
- It exits with 0 after `q`, 130 after Ctrl-C, 1 with no terminal and 2 for a bad option.
- A move is a cell that the mole walks, digs or shoves its way into before the last find is recorded.
  Blocked and forgotten keys don't count, and moves don't affect the penalty or the verdict.
- A dig is entered and saved once, when its last find is recorded. One that's left after the mole is
  caught, even by Ctrl-C or a signal, is entered as it would have ended. No other unfinished dig is.
- The best at a level and site number has the lowest penalty, then the fewest finds sharing a layer,
  then the fewest moves. A tie keeps the earlier dig, but still counts as a dig and as last entered.
- The menu's number has no leading zeros, and ignores a digit that would pass 4294967295. Looking at
  the diary or a replay leaves it alone, but after a dig from the diary, `n` goes on from that site.
- A replay goes by the dig's clock, so it leaves out pauses, and shows at normal speed what I
  fast-forwarded. Its moves don't end a fast-forward. Nothing asks first, and it's never entered.
- An entry can't be replayed unless its moves are all made on time, and put each find in its layer.
- A game reads the diary when it starts and each time that it saves. So it shows another game's
  entries from then on, and its report compares the dig with those too.
- A diary that can't be read, is damaged or can't be written is left as it is. New results are kept
  until I quit, and the menu and the report say "The diary isn't being saved", and why. A missing
  folder isn't made.
- A save waits up to three seconds for another game's, and then fails. Keys wait with it, even Ctrl-C.
  If the save of a caught dig fails as I quit, there's no screen left to say so.
