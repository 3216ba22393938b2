# Notes

## Open questions
- **Should `f` ask too?** It's beside `d`. It doesn't end a dig, and any move undoes it, but left
  alone it gets the mole caught within a few seconds. For now it acts at once.
- **What should the help say at a question?** The dig is paused then, so it says "p play", as it does
  in any pause. But `p` only withdraws the question, like any other key, and it takes a second `p`
  to play.

## Rules that must always hold
1. Once a find is uncovered, it's recorded at the layer where it lay, and that never changes.
2. My penalty is exactly the number of pairs with the older find above the newer.
3. Soil only collapses where its unsupported span is too wide, and it always trembles first.
4. No find is ever lost or doubled, and each one ends up in the record.
5. The diggers take one layer after another from the top, and never skip ahead.
6. The report tells of every find, in the order found.
7. Every site that I'm offered is muddled, and can be finished with the best verdict, at four keys a
   second.
8. No single key but Ctrl-C ends a dig that I'm still playing.
9. While my mole is uncaught, I see a roof tremble for a second and a half before it falls, at any
   speed.

## Other rules
- The diggers work along one layer and back along the next, and take stones as fast as soil. A layer
  takes 9.6, 8.8 or 8 seconds, by level. The dig ends at the last find.
- Being caught adds nothing to the penalty. The rest of the dig is fast-forwarded, and no tremor
  slows it.
- The mole can dig in any direction and never falls. A step takes 0.1 s in a tunnel or loose soil,
  0.15 s in firm soil and 0.2 s with a shove. While it's busy, it remembers only the latest key.
- The mole holds up a find, but not a roof. Soil that lands on it dazes it for a second.
- A stone or a find in a roof ends the span there. Stones never move.
- Soil stops trembling once its span is narrow enough, and starts again with the whole warning.
  Loose soil follows the same rule as firm.
- A dig begins paused, so a move, `p` or `f` starts the clock. It stops while the window is too
  small. Moving ends a pause or a fast-forward.
- A letter does the same in either case.
- `q`, `r` and `n` ask first from when the clock first runs until the mole is caught or the last
  find is recorded, even in a window that's too small. At other times they act at once, as Ctrl-C
  always does.
- A new site has at least half of its pairs muddled, and each find starts in a layer of its own. It
  opens within two seconds.
- The history runs from the top down, so it begins with what the diggers take for the latest event.
- The verdict changes at penalties of 1, 3 and 7.
- `n` adds one to the site's number. A number gives a different site at each level.
- It exits with 0 after `q`, 130 after Ctrl-C, 1 with no terminal and 2 for a bad option.
