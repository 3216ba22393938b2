# Notes

## Open questions
- **Do two finds in one layer cost anything?** SPEC.md counts only pairs with the older object
  *above* the newer, so they don't. That lets a player reach a penalty of 0 by lining finds up, so
  the report keeps its best verdict for a dig in which every find has a layer to itself.
- **Which way does the history run?** "In the order found" is from the top down, so the report
  begins with what the diggers take for the latest event and works back to the town's founding.

## Rules that must always hold
1. Once a find is uncovered, it's recorded at the layer where it lay, and that never changes.
2. My penalty is exactly the number of pairs with the older find above the newer.
3. Soil only collapses where its unsupported span is too wide, and it always trembles first.
4. No find is ever lost or doubled, and each one ends up in the record.
5. The diggers take one layer after another from the top, and never skip ahead.
6. The report tells of every find, in the order found.
7. A new site is muddled, and there's time to put it right.
