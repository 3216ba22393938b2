#!/usr/bin/env python3
# A real terminal that stops taking output mustn't cost the player anything.
import signal, time
from concurrent.futures import ThreadPoolExecutor

from terminal_games import Game, saved_lines

CAUGHT_DIG = "The Vicarage Garden 42 penalty 6, 0 sharing, 6 moves 1 dig"


def freeze_and_redraw(game):
    game.freeze()
    game.send("\x0c")


def fill_the_buffer(game):
    for _ in range(30):
        game.send("\x0c")
        time.sleep(0.1)


def a_signal_saves_a_caught_dig(stall, number):
    with Game() as game:
        game.get_caught()
        stall(game)
        time.sleep(0.25)
        game.process.send_signal(number)
        time.sleep(5)
        assert saved_lines(game.diary) == [CAUGHT_DIG], (stall, number)


with ThreadPoolExecutor(16) as pool:
    runs = [
        pool.submit(a_signal_saves_a_caught_dig, stall, number)
        for stall in [freeze_and_redraw, fill_the_buffer]
        for number in [signal.SIGTERM, signal.SIGHUP]
    ]
    for run in runs:
        run.result()
