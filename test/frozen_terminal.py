#!/usr/bin/env python3
# A real terminal that stops taking output mustn't cost the player anything.
import os, signal, time
from concurrent.futures import ThreadPoolExecutor

from terminal_games import LEAVE_SCREEN, Game, saved_lines

CAUGHT_DIG = "The Vicarage Garden 42 penalty 6, 0 sharing, 6 moves 1 dig"
WARNING = "The diary isn't being saved: it's a folder."


def freeze_and_redraw(game):
    game.freeze()
    game.send("\x0c")


def fill_the_buffer(game):
    for _ in range(30):
        game.send("\x0c")
        time.sleep(0.1)


def freeze_and_interrupt(game):
    game.freeze()
    game.send("\x03")


def freeze_and_suspend(game):
    game.freeze()
    game.send("\x1a")


def freeze_and_resume(game):
    game.freeze()
    game.process.send_signal(signal.SIGCONT)


def a_signal_saves_a_caught_dig(stall, number):
    with Game() as game:
        game.get_caught()
        stall(game)
        time.sleep(0.25)
        game.process.send_signal(number)
        time.sleep(5)
        assert saved_lines(game.diary) == [CAUGHT_DIG], (stall, number)
        assert game.end(reads=False) == (-number, ""), (stall, number)


def a_terminal_that_thaws_after_a_signal_is_put_back(stall):
    with Game() as game:
        game.get_caught()
        stall(game)
        time.sleep(0.25)
        game.process.terminate()
        time.sleep(3)
        game.thaw()
        assert game.end() == (-signal.SIGTERM, "") and game.output.endswith(LEAVE_SCREEN), stall


def the_warning_follows_the_screen(stall):
    with Game(shows_errors=True) as game:
        game.get_caught()
        os.mkdir(game.diary)
        stall(game)
        time.sleep(0.25)
        game.process.terminate()
        time.sleep(3)
        game.thaw()
        game.end()
        assert game.output.endswith(LEAVE_SCREEN + f"{WARNING}\r\n".encode()), stall


def the_warning_gets_past_a_terminal_that_never_thaws():
    with Game() as game:
        game.get_caught()
        os.mkdir(game.diary)
        freeze_and_redraw(game)
        game.process.terminate()
        assert game.end() == (-signal.SIGTERM, f"{WARNING}\n")


def cells_cleared(game):
    return 16 - game.lines()[3][3:51].count("░░░")


def the_dig_waits():
    with Game() as game:
        game.dig("ddd")
        game.freeze()
        game.read(0.05)
        cleared = cells_cleared(game)
        game.send("d")
        time.sleep(3)
        thawed_at = time.monotonic()
        game.thaw()
        game.wait_for("Moves: 4")
        assert cells_cleared(game) <= cleared + 1 and "x_x" not in game.screen(), game.screen()
        game.wait_for("≈")
        game.wait_for("x_x")
        assert time.monotonic() - thawed_at >= 1.5


STALLS = [
    freeze_and_redraw,
    fill_the_buffer,
    freeze_and_interrupt,
    freeze_and_suspend,
    freeze_and_resume,
]

with ThreadPoolExecutor(32) as pool:
    runs = [pool.submit(the_warning_gets_past_a_terminal_that_never_thaws)]
    for stall in STALLS:
        runs.append(pool.submit(a_signal_saves_a_caught_dig, stall, signal.SIGTERM))
        runs.append(pool.submit(a_signal_saves_a_caught_dig, stall, signal.SIGHUP))
        runs.append(pool.submit(a_terminal_that_thaws_after_a_signal_is_put_back, stall))
        runs.append(pool.submit(the_warning_follows_the_screen, stall))
    for run in runs:
        run.result()

# This one watches the clock, so it runs alone.
the_dig_waits()
