# Reviews

## 2027-01-09, at 97c903b (after the undo key)
**No bug found.**

### For the owner to decide
NOTES.md names each of these, and each was seen in the built program, in the Garden with `--seed 42`.
1. **Uncovering any find puts every earlier move beyond `u`, even one made a moment ago.** Press `p`,
   wait 30 seconds, and dig `ssdddd`, which sinks find 1 too far. About a second later the diggers
   uncover find 4, far from the mole. `u` now says "Nothing to take back. Paused." beside "Moves: 6",
   so only a retry undoes the slip. The ticket has `u` go back "to my first" move, and SPEC.md says
   that a record is fixed. This is the open question in NOTES.md. If the limit stays, should the
   news give the reason?
2. **After `u`, a roof can fall with little warning.** Dig `dddd`, wait a second, press `s` to get
   clear, and wait three more. Press `u`, then `p`. The roof dazes the mole in about 0.35 s. It's
   shown trembling during the pause, and rule 12 calls for this, but rule 9 promises a second and a
   half. Should rule 9 name the exception?
3. **A caught dig can go unsaved without a word.** Start with `--diary gone/d`, where the folder
   exists. Dig `wwwwww`, press `p` once caught, remove the folder, and press `q`. The dig is lost,
   nothing is printed, and the exit code is 0. Should it say so after leaving the screen?

### What was tried
In the built program, on a terminal:
- **Undo:** several presses in one burst, more presses than moves, all of 280 moves, after Ctrl-Z
  and `fg`, after a record, once caught, in a small window and in a replay. A perfect dig after a
  detour was entered and replayed with its 56 kept moves.
- **The diary:** four games saving at once into a file with no bytes, two of them through a link. A
  file that was emptied, moved or overwritten during a dig, or cut short. A folder, a device, a hard
  link, an odd name, and a hangup after being caught. A diary from the build before undo still
  loads and replays.
- **Limits:** a dig of 1,007 moves kept time and replayed. Site 4294967295 with nine finds and a
  diary warning fits 80 by 24. Control keys and bad options.

In scratch code that isn't committed:
- 60 whole digs over the three levels, with random moves, pauses, questions, resizes and about 2,600
  undos. No key changed a record or the number of finds. Each dig was entered once, and its replay
  had the same records, moves and clock.
- 3,000 site numbers at each level. The slowest site took 53 ms to find.
- Four slips, planted together, left all 109 claims proved: entering a dig under the wrong site,
  saving it without its records, ignoring a bad checksum, and passing every replay's check. So
  README.md shouldn't be read as saying that those jobs are proved.
