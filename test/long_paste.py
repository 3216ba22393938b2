#!/usr/bin/env python3
# However long a paste is, it's judged as a whole. By default, term_ui cuts one up at 16 MiB.
from terminal_games import Game

PADDING = 17 << 20

with Game() as game:
    game.wait_for("Site 42 ")
    game.send(f"\x1b[200~{'0' * PADDING}12345\n\x1b[201~")
    game.wait_for("Site 12345 ")
    game.send(f"\x1b[200~9{' ' * PADDING}x\x1b[201~\x08")
    game.wait_for("Site 1234 ")
