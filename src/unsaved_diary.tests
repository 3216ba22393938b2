// If the diary can't be saved, the game plays on, leaves the file alone and warns the player.
import server/scenarios { main_host, read_file, read_file_bytes, set_disk_fault, write_file }
import ./machine { caught_game, on_machine, saved_lines, start_game, untouched_dig }
import ./main
import ./reading { diary_lines }

test "a file that isn't a diary is left alone, and the game plays on" with scenarios {
  on_machine(() => {
    warning = "The diary isn't being saved: its file is damaged, or isn't a diary."
    var game = start_game("--diary home/list")
    expect game.shows(warning)
    game.type_slowly("\r")
    game.finish()
    expect game.shows(warning) and game.shows("Your first dig here.")
    game.type_slowly("nd")
    expect diary_lines(game.screen()) == [untouched_dig]
    game.quit()
    expect read_file("home/list") == "shopping list"
  })
}

test "the menu says at once if the diary can't be read or written" with scenarios {
  on_machine(() => {
    (path, why) = each(("home", "it's a folder"), ("away/diary", "its folder doesn't exist"))
    var game = start_game("--diary {path}")
    expect game.shows("The diary isn't being saved: {why}.")
    game.quit()
  })
}

test "after a save fails, the game keeps its results and leaves the file alone" with scenarios {
  on_machine(() => {
    var game = start_game()
    game.dig_to_report("\rsw", ["Your first dig here."])
    is_full = each(true, false)
    if is_full { set_disk_fault(:full) } else { write_file("home/.mole-diary", "shopping list") }
    before = read_file_bytes("home/.mole-diary")
    game.dig_to_report("rs", ["A new best!", "The diary isn't being saved: "])

    if is_full { set_disk_fault(:ok) }
    game.dig_to_report("r", ["A new best!", "The diary isn't being saved: "])
    game.type_slowly("n")
    expect game.shows("The diary isn't being saved: ")
    game.type_slowly("d")
    expect diary_lines(game.screen())
      == ["The Vicarage Garden 42 penalty 6, 0 sharing, 0 moves 3 digs"]
    game.quit()
    expect read_file_bytes("home/.mole-diary") == before
  })
}

test "if a caught dig's save fails as I quit, standard error says so" with scenarios {
  on_machine(() => {
    _ = main_host().edit_disk((edit disk) => disk.folders.put("gone", true))
    game = caught_game("wwwwww", "--diary gone/d")
    is_removed = each(true, false)
    if is_removed {
      _ = main_host().edit_disk((edit disk) => disk.folders.swap_remove("gone"))
    }

    (key, code) = each(("q", 0), ("\x03", 130))
    game.type_slowly(key)
    expect game.process.exit_code() == code
    if is_removed {
      expect game.process.stderr() == "The diary isn't being saved: its folder doesn't exist.\n"
    } else {
      expect game.process.stderr() == "" and saved_lines("--diary gone/d").size == 1
    }
  })
}

test "quitting before the report warns of a failed save, but only after a dig" with scenarios {
  on_machine(() => {
    var game = start_game("--diary d")
    game.type_slowly("\rssssssss")
    write_file("d/other", "")
    game.type_slowly("f")
    game.wait_for("That's the last find.")
    game.quit()
    expect game.process.stderr() == "The diary isn't being saved: it's a folder.\n"

    game = start_game("--diary d")
    game.quit()
    expect game.process.stderr() == ""
  })
}

// How far the player gets before the game ends.
table Progress     | keys: Str | sign: Str               | digs: Int {
  still_digging    | "s"       | "Moves: 1"              | 0
  caught           | "f"       | "Caught!"               | 1
  at_the_last_find | "f"       | "the last find"         | 1
  at_the_report    | "f"       | "a history of the town" | 1
}

type Spoiling = never_spoiled | before_the_game | during_the_dig

test "however a game ends, it warns once if a dig that it entered isn't saved, and else is silent"
    with scenarios {
  set_time_limit(120s)
  on_machine(() => {
    (spoiling, progress) = (each(Spoiling.all), each(Progress.all))
    if spoiling is :before_the_game { write_file("home/.mole-diary", "shopping list") }
    var game = start_game()
    game.type_slowly("\r")
    if spoiling is :during_the_dig { write_file("home/.mole-diary", "shopping list") }
    game.type_slowly(progress.keys)
    game.wait_for(progress.sign)

    // The last two go on to the menu, and to another dig.
    (ending, code) = each(("qy", 0), ("\x03", 130), ("term", 143), ("nyq", 0), ("ry\x03", 130))
    if ending == "term" { game.process.signal(:term) } else { game.process.type_text(ending) }
    expect game.process.wait_for_exit(1s) == code

    saved = if spoiling is :never_spoiled { saved_lines().size } else { 0 }
    warning = "The diary isn't being saved: its file is damaged, or isn't a diary.\n"
    expect game.process.stderr() == if saved == progress.digs { "" } else { warning }
  })
}

test "with no home folder, digs are still compared, and there's one warning at the end"
    with scenarios {
  scenarios.run(main.main, autostart: false, () => {
    var game = start_game()
    game.dig_to_report("\r", ["Your first dig here."])
    game.dig_to_report("r", ["Your best: penalty 6, 0 sharing, 0 moves."])
    game.quit()
    expect game.process.stderr()
      == "The diary isn't being saved: HOME isn't set, and there's no --diary.\n"
  })
}
