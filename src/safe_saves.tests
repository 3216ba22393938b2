// No saved entry is lost when games share a diary, or when one is killed while it saves.
import sim
import unix
import server/scenarios
import ./machine { caught_game, on_machine, save_digs, saved_lines, start_game }
import ./player { perfect_keys }

test "two games that are open together each add to the diary, and keep its best" with scenarios {
  on_machine(() => {
    save_digs([perfect_keys])
    var first = start_game(), second = start_game()
    first.process.type_text("\x1b[B")
    first.dig_to_report("\r", ["The Market Square"])
    second.dig_to_report("\rsw", ["The Vicarage Garden"])
    first.quit()
    second.quit()
    [garden, market] = saved_lines() else panic("there aren't two lines")
    expect garden == "The Vicarage Garden 42 penalty 0, 0 sharing, 56 moves 2 digs *"
    expect market.starts_with("The Market Square 42 ") and market.ends_with(" 1 dig")
  })
}

test "the report compares a dig with a best that another game has saved meanwhile" with scenarios {
  on_machine(() => {
    var first = start_game(), second = start_game()
    first.dig_to_report("\r", ["Your first dig here."])
    second.dig_to_report("\rsw", ["Your best: penalty 6, 0 sharing, 0 moves."])
  })
}

const slower_dig = "The Vicarage Garden 42 penalty 6, 0 sharing, 2 moves 1 dig"
const both_digs = "The Vicarage Garden 42 penalty 6, 0 sharing, 0 moves 2 digs"

// No save takes this many file operations.
const most_operations = 24

test "two games that save at the same time both keep their digs" with scenarios {
  set_time_limit(120s)
  on_machine(() => {
    (first, second) = (caught_game(""), caught_game("sw"))
    operation = each(1..=most_operations)
    (_, interrupted) =
      sim.pause_at_file_operation(operation, 500ms, () => first.quit(), _ => second.quit())
    if interrupted is none { second.quit() }
    expect operation < most_operations or interrupted is none
    expect saved_lines() == [both_digs]
  })
}

test "a game that's stopped at any point of a save loses no entry, and doubles none"
    with scenarios {
  set_time_limit(120s)
  on_machine(() => {
    caught_game("sw").quit()
    game = caught_game("")
    (operation, signal) = (each(1..=most_operations), each(unix.SignalKind.kill, :term))
    _ = sim.pause_at_file_operation(
      operation,
      500ms,
      () => game.type_slowly("n"),
      _ => game.process.signal(signal),
    )
    if game.process.wait_for_exit(1s) is none { game.quit() }
    lines = saved_lines()
    expect lines == [both_digs] or (signal is :kill and lines == [slower_dig])

    // Nothing that it left behind stops the next save.
    caught_game("").quit()
    expect saved_lines()[0].ends_with(if lines == [both_digs] { " 3 digs" } else { " 2 digs" })
  })
}
