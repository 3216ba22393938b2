#!/usr/bin/env python3
# A pipe, a device or a huge file that's given as the diary mustn't hold up the menu. A fake disk
# has none of those.
import os, pty, select, subprocess, termios, time

os.mkfifo("pipe")
with open("huge", "wb") as huge:
    huge.truncate(4 << 30)  # It's sparse, so it takes no room.

for diary in ["pipe", "/dev/zero", "huge"]:
    ours, theirs = pty.openpty()
    termios.tcsetwinsize(theirs, (24, 80))
    command = [os.environ["PROGRAM"], "--diary", diary]
    game = subprocess.Popen(command, stdin=theirs, stdout=theirs, stderr=theirs)
    try:
        shown, deadline = b"", time.monotonic() + 2
        while b"The diary isn't being saved" not in shown:
            assert time.monotonic() < deadline, f"with {diary}, it showed only {shown}"
            if select.select([ours], [], [], 0.1)[0]:
                shown += os.read(ours, 65536)
    finally:
        game.kill()
        game.wait()
