# Reviews

## 2027-01-09, at 63dfa36 (a second look: the terminal, signals and paths)
**One small bug.** Everything here was seen in the built program, in the Garden with `--seed 42`,
unless it says otherwise.

### Bug: a signal loses a caught dig if the terminal has stopped taking output
- **Input.** Run it on a pseudo-terminal with `COLORTERM=truecolor` and a new diary. Dig `wwwwww`,
  press `f`, and press `p` once caught. Stop reading the terminal's output, as a frozen connection
  would, but keep it open. Press Ctrl-L six times, 0.3 s apart, which fills its buffer. Send SIGTERM
  or SIGHUP, and read again seven seconds later.
- **The right answer.** The diary has the Garden, 42, penalty 6, 0 sharing, 6 moves, 1 dig. NOTES.md
  says that a dig that's left after the mole is caught, "even by Ctrl-C or a signal, is entered as
  it would have ended", and README.md says so too. That's what happens if the output is being read.
- **What it did.** It saved nothing, in four runs of four, and the next game said "The diary is
  empty." It stayed alive until the output was read again, printed "stopped: the grace period after
  a signal ran out" and a stack trace, and died by the signal.
- **How far it goes.** It needs no pause or Ctrl-L: dig `s`, press `f`, stop reading, and send
  SIGTERM 4.3 s later, between the catch and the last find. Only that one dig is lost. Closing the
  stalled terminal does save it, and so does Ctrl-C, once the output is read again.

### For the owner to decide
1. **The dig goes on unseen behind a stalled terminal.** Dig `ddd`, stop the terminal's output
   (`tcflow`), press `d`, and let it flow three seconds later. Two frames arrive, and the roof has
   already dazed the mole. Rule 9 promises a second and a half of trembling. Should the clock wait?
2. **A finished dig can go unsaved without a word, too.** This widens item 3 of the review below,
   since NOTES.md names only a caught dig. Start with `--diary d`, dig `ssssssss`, make a folder
   called `d`, and press `f`. Press `q` at "That's the last find", before the report. No warning is
   ever shown, and the exit code is 0.
3. **The menu ignores a pasted site number.** Paste `12345`, and it still says "Site 42". It also
   ignores Backspace from a terminal that sends it as Ctrl-H.

### What was tried, and held
- **Keys:** 31 odd inputs in a dig, such as function keys, Alt, kitty's codes, bytes that aren't
  UTF-8, pastes and the mouse. Esc twice in quick succession. 18,000 random keys, clicks and resizes,
  from 0 by 0 to 500 by 200, over all the screens, with no panic.
- **Whole digs:** 30 random ones in real time, on random sites at all three levels, half with
  `NO_COLOR`. In about 47,000 readings of the screen, the list and the penalty matched the board.
  Each report matched the records, and each replay after a restart gave the same report. Every roof
  that fell with the mole free had trembled for at least 1.49 s, with fast-forwards among the keys.
- **Leaving once caught:** SIGINT, SIGQUIT and SIGTERM. After Ctrl-Z in a shell: `kill`, `bg`, `exit`
  and closing the terminal. A signal, Ctrl-C, `q` or `r` while another process held the diary's
  lock. Each entered the dig once.
- **Paths:** a `HOME` that's empty, missing, relative, a link or not UTF-8. A diary that's linked from
  another folder, a link loop, a name of 255 or 256 bytes, a limit on file size, and junk left by an
  earlier save. Each one saved, or said that it wasn't saving.
- **Sites,** in scratch code: all 100,000 numbers that the game can choose by itself, at each level.
  Each had its finds in separate layers, with half the pairs or more muddled. The slowest took 224 ms.

Not tried: a diary that the player has no permission to read or write, and a full disk.

## 2027-01-09, at 97c903b (after the undo key)
**No bug found.**

### For the owner to decide
NOTES.md names each of these, and each was seen in the built program, in the Garden with `--seed 42`.
1. **Uncovering any find puts every earlier move beyond `u`, even one made a moment ago.** Press `p`,
   wait 30 seconds, and dig `ssdddd`, which sinks find 1 too far. About a second later the diggers
   uncover find 4, far from the mole. `u` now says "Nothing to take back. Paused." beside "Moves: 6",
   so only a retry undoes the slip. The ticket has `u` go back "to my first" move, and SPEC.md says
   that a record is fixed. This is the open question in NOTES.md. If the limit stays, should the
   news give the reason?
2. **After `u`, a roof can fall with little warning.** Dig `dddd`, wait a second, press `s` to get
   clear, and wait three more. Press `u`, then `p`. The roof dazes the mole in about 0.35 s. It's
   shown trembling during the pause, and rule 12 calls for this, but rule 9 promises a second and a
   half. Should rule 9 name the exception?
3. **A caught dig can go unsaved without a word.** Start with `--diary gone/d`, where the folder
   exists. Dig `wwwwww`, press `p` once caught, remove the folder, and press `q`. The dig is lost,
   nothing is printed, and the exit code is 0. Should it say so after leaving the screen?

### What was tried
In the built program, on a terminal:
- **Undo:** several presses in one burst, more presses than moves, all of 280 moves, after Ctrl-Z
  and `fg`, after a record, once caught, in a small window and in a replay. A perfect dig after a
  detour was entered and replayed with its 56 kept moves.
- **The diary:** four games saving at once into a file with no bytes, two of them through a link. A
  file that was emptied, moved or overwritten during a dig, or cut short. A folder, a device, a hard
  link, an odd name, and a hangup after being caught. A diary from the build before undo still
  loads and replays.
- **Limits:** a dig of 1,007 moves kept time and replayed. Site 4294967295 with nine finds and a
  diary warning fits 80 by 24. Control keys and bad options.

In scratch code that isn't committed:
- 60 whole digs over the three levels, with random moves, pauses, questions, resizes and about 2,600
  undos. No key changed a record or the number of finds. Each dig was entered once, and its replay
  had the same records, moves and clock.
- 3,000 site numbers at each level. The slowest site took 53 ms to find.
- Four slips, planted together, left all 109 claims proved: entering a dig under the wrong site,
  saving it without its records, ignoring a bad checksum, and passing every replay's check. So
  README.md shouldn't be read as saying that those jobs are proved.
