#!/usr/bin/env python3
# A pipe, a device or a huge file that's given as the diary mustn't hold up the menu. A fake disk
# has none of those.
import os

from terminal_games import Game

os.mkfifo("pipe")
with open("huge", "wb") as huge:
    huge.truncate(4 << 30)  # It's sparse, so it takes no room.

for diary in ["pipe", "/dev/zero", "huge"]:
    with Game(diary) as game:
        game.wait_for("The diary isn't being saved", seconds=2)
