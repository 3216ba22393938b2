// When a game saves a dig, and what the next game finds. diary_file.tests has the file itself.
import server/scenarios { read_file_bytes, write_file }
import ./machine { on_machine, save_digs, saved_lines, start_game, untouched_dig }

test "a dig is saved when its last find is recorded, at home or where --diary says" with scenarios {
  on_machine(() => {
    (options, path, other) =
      each(("", "home/.mole-diary", "mine"), ("--diary mine", "mine", "home/.mole-diary"))
    var game = start_game(options)
    game.type_slowly("\rf")
    expect read_file_bytes(path) is none
    game.wait_for("That's the last find.")
    game.process.signal(:kill)
    expect read_file_bytes(path) is not none and read_file_bytes(other) is none
    expect saved_lines(options) == [untouched_dig]
  })
}

test "a dig that's left after the mole is caught is saved once, however it's left" with scenarios {
  on_machine(() => {
    var game = start_game()
    game.type_slowly("\rf")
    game.wait_for("Caught!")
    match each("q", "rq", "nq", "\x03", "term", "hup") {
      "term" => game.process.signal(:term)
      "hup" => game.process.signal(:hup)
      keys => game.process.type_text(keys)
    }

    expect game.process.wait_for_exit(1s) is not none and not game.shows("the last find")
    expect saved_lines() == [untouched_dig]
  })
}

test "a caught dig that's left by Ctrl-C can beat an earlier game's best" with scenarios {
  on_machine(() => {
    save_digs(["sw"])
    var game = start_game()
    game.type_slowly("\rf")
    game.wait_for("Caught!")
    game.type_slowly("\x03")
    expect game.process.exit_code() == 130
    expect saved_lines() == ["The Vicarage Garden 42 penalty 6, 0 sharing, 0 moves 2 digs"]
  })
}

test "Ctrl-C saves nothing while the mole is free" with scenarios {
  on_machine(() => {
    game = start_game()
    game.type_slowly("\rs\x03")
    expect game.process.exit_code() == 130 and read_file_bytes("home/.mole-diary") is none
  })
}

test "a file with no bytes is an empty diary, and a dig is saved in it" with scenarios {
  on_machine(() => {
    write_file("home/blank", "")
    var game = start_game("--diary home/blank")
    expect not game.shows("isn't being saved")
    game.dig_to_report("\rs", ["Your first dig here."])
    game.quit()
    expect saved_lines("--diary home/blank")
      == ["The Vicarage Garden 42 penalty 6, 0 sharing, 1 move 1 dig"]
  })
}

test "each dig is counted in the file, and the best of them is kept" with scenarios {
  on_machine(() => {
    var game = start_game()
    expect game.shows("Site 42 ") and game.screen().count(" 0 perfect") == 3
    game.type_slowly("d")
    expect game.shows("The diary is empty.")
    game.dig_to_report("\x1b\rssdddd", ["Penalty: 6 ", "Moves: 6 ", "Your first dig here."])
    expect game.layers()[..2] == [10, 10]

    game.dig_to_report("rswswswsw", ["Penalty: 6 ", "Moves: 8 ", "A new best!"])
    game.dig_to_report("rasw", ["Moves: 2 ", "A new best!"])
    game.dig_to_report("rws", ["Your best: penalty 6, 0 sharing, 2 moves."])
    game.quit()
    expect saved_lines() == ["The Vicarage Garden 42 penalty 6, 0 sharing, 2 moves 4 digs"]
  })
}
