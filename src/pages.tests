import system { FsError }
import ./diary { Outcome, outcome_of }
import ./dig { TimedMove, run_to_end }
import ./keeper { keeper_with }
import ./player { Player, at_dig, at_menu }
import ./reading { diary_lines, words_of }
import ./sketch { ground_holding }

// As many as the hardest level has, newest first, with the marker that each should get.
const nine_finds: List<(Find, Text)> = [
  (:trolley_token, "(1)"),
  (:fondue_pot, `\2/`),
  (:chamber_pot, `\3/`),
  (:siege_coin, "(4)"),
  (:leech_jar, `\5/`),
  (:viking_penny, "(6)"),
  (:denarius, "(7)"),
  (:stater, "(8)"),
  (:gruel_pot, `\9/`),
]

const most_pairs = 36

// Gives the nine finds a layer each, with just this many pairs upside down. A find that jumps the
// queue makes a pair with each newer one that it passes.
fn muddled_by(pairs: Int) -> List<Record> {
  var waiting = nine_finds.map(((find, _)) => find), left = pairs, records = List<Record>()
  while not waiting.is_empty() {
    passed = min(left, waiting.size - 1)
    left -= passed
    records.push(Record { find: waiting.remove(passed), layer: records.size + 3 })
  }

  records
}

// Digs up a site whose finds lie like this, and waits for the report.
fn at_report(records: [Record]) -> Player {
  var game = Dig.new(ground_holding(records), 1)
  run_to_end(edit game)
  var player = at_dig(game)
  _ = player.screen()
  player.session.advance(2s)
  _ = player.screen()
  player
}

// What the page should say of each find, in the order found.
fn expected_entries(records: [Record]) -> List<Text> {
  report.history(records).map(entry => {
    Record { find, layer } = entry.record
    (_, marker) = nine_finds.first_where(((other, _)) => other == find) else panic("it's not here")
    "layer {layer} {marker} {entry.story} {find.date()} {entry.aside else ""}"
  })
}

test "the report's page tells of every find in the order found, and of nothing else" {
  records = muddled_by(each(0..=most_pairs))
  var player = at_report(records)
  player.session.resize((100, 30))
  entries = words_of(expected_entries(records).join(" "))
  expect words_of(player.screen()).contains("╮ {entries} ─")
}

table expected_verdict(pairs: Int) -> Str {
  0     => "A textbook dig. Nobody will ever suspect the mole."
  1..=2 => "The county journal prints it, with a nervous footnote."
  3..=6 => "The museum is quietly rewriting its labels."
  else  => "The professor has been offered a television series about aliens."
}

test "the report's page gives the exact penalty and its verdict, for every penalty there can be" {
  pairs = each(0..=most_pairs)
  var player = at_report(muddled_by(pairs))
  count = if pairs == 1 { "1 pair" } else { "{pairs} pairs" }
  expect words_of(player.screen())
    .contains("Penalty: {count} with the older find above the newer {expected_verdict(pairs)} ╰")
}

test "the report's page holds back the best verdict if two finds share a layer" {
  var player = at_report([Record { find: :beaker, layer: 4 }, Record { find: :teapot, layer: 4 }])
  expect words_of(player.screen())
    .contains("Penalty: 0 pairs with the older find above the newer Nothing is upside down,")
}

test "the penalty is green if it's 0, and red if it isn't" {
  (pairs, color) = each((0, tui.Color.green), (1, :red))
  var player = at_report(muddled_by(pairs))
  runs = player.frame().runs().flat_map(row => row.filter(run => run.text.contains("Penalty:")))
  expect runs.map(run => run.style.color) == [color]
}

test "the arrows scroll to the end of a long report and back, and the penalty stays in sight" {
  var player = at_report(muddled_by(most_pairs))
  player.session.resize((80, 16))
  expect player.screen().contains("layer  3") and not player.screen().contains("layer 11")

  player.press("\x1b[B".repeat(20))
  expect player.screen().contains("layer 11 (1)") and player.screen().contains("loyalty cards")
  expect player.screen().contains("Penalty: 36 pairs")

  player.press("\x1b[A".repeat(20))
  expect player.screen().contains(`layer  3 \9/`)
}

test "the report's title has the level's name and all ten digits of the last site's number" {
  var player = at_menu(u32.max_value())
  player.press("\r")
  player.finish()
  screen = player.screen()
  title = screen.lines()[0]
  expect title.contains("The Vicarage Garden, site 4294967295") and not title.contains("…")
}

test "nothing is cut short at 80 by 24, on any screen, for any level and length of number" {
  place = Place { level: each(Level.all), seed: u32(Int(10).pow(each(0..10))) }
  var player = at_dig(Dig.new(ground_holding(muddled_by(0)), 1), place)

  // The first prompt, each question, a pause, the report and the menu.
  var screens: List<Text> = [player.screen()]
  for keys in ["pq", "xr", "xn", "x"] {
    player.press(keys)
    screens.push(player.screen())
  }

  player.finish()
  screens.push(player.screen())
  player.press("n")
  screens.push(player.screen())
  expect screens.flat_map(screen => screen.lines().filter(line => line.contains("…"))) == []
}

test "the moves are beside the site and on the report" {
  var player = at_menu()
  player.press("\r")
  player.type_slowly("asw")
  expect player.screen().contains("Moves: 2\n")
  player.finish()
  expect player.screen().contains("Moves: 2 ")
}

test "a report of nine finds still fits 80 by 24 without scrolling" {
  records = muddled_by(0)
  var player = at_report(records)
  expect words_of(player.screen()).contains(words_of(expected_entries(records).join(" ")))
}

test "an empty diary says so, Enter does nothing there, and Esc goes back" {
  var player = at_menu()
  menu = player.screen()
  player.press(each("d", "D"))
  player.press("\rvrn")
  expect player.screen().contains("The diary is empty.")
  player.press("\x1b")
  expect player.screen() == menu
}

test "the diary has a line for each site, last entered first, with a mark if it's perfect" {
  var player = at_menu()
  player.enter(Place { level: :garden, seed: 42 }, outcome_of([1, 2, 3], 56))
  player.enter(Place { level: :market, seed: 42 }, outcome_of([2, 2, 1], 7))
  player.enter(Place { level: :bypass, seed: 0 }, outcome_of([1, 1, 2], 1))
  player.enter(Place { level: :garden, seed: 42 }, outcome_of([3, 2, 1], 0))
  player.press("d")
  expect diary_lines(player.screen()) == [
    "The Vicarage Garden 42 penalty 0, 0 sharing, 56 moves 2 digs *",
    "The New Bypass 0 penalty 0, 2 sharing, 1 move 1 dig",
    "The Market Square 42 penalty 2, 2 sharing, 7 moves 1 dig",
  ]
}

test "the arrows select and scroll the diary, and Enter digs that site afresh" {
  var player = at_menu()
  for seed in reverse 0..40 {
    player.enter(Place { level: :market, seed: u32(seed) }, outcome_of([1, 2, 3], 5))
  }

  player.press("7\x7fd")
  expect not player.screen().contains(" 39 ")
  player.press("\x1b[B".repeat(50) + "\x1b[A")
  expect player.screen().contains(" 39 ") and ui.highlighted_text(player.frame()).contains(" 38 ")

  player.press("\r")
  expect player.screen().contains("The Market Square, site 38 ") and player.game().ticks == 0
  expect player.game().site.cells == muddle.new_dig(:market, 38).site.cells

  player.press("n")
  expect player.screen().contains("Site 39 ")
  player.press("d")
  expect ui.highlighted_text(player.frame()).contains(" 0  ")
}

test "a replay and its report aren't cut short at 80 by 24" {
  var player = at_menu()
  player.press("4294967295\r")
  player.finish()
  player.press("ndv")
  var screens = player.screen()
  player.finish()
  screens += player.screen()
  expect screens.count("Replay: The Vicarage Garden, site 4294967295") == 2
  expect not screens.contains("…")
}

test "the longest lines that a diary can give aren't cut short at 80 by 24" {
  var player = at_menu()
  place = Place { level: each(Level.all), seed: u32.max_value() }

  // A mole that never stopped would make 1,728 moves before the trench reached the bedrock.
  moves = List.filled(1728, TimedMove { tick: 0, direction: :up })
  records = muddled_by(each(0, most_pairs))
  for _ in 0..999 { player.enter(place, Outcome { records, moves }) }
  player.press("d")
  var screens = player.screen()
  player.press("\r")
  screens += player.screen()
  player.finish()
  screens += player.screen()
  player.press("nd")
  screens += player.screen()
  expect screens.contains("1,728 moves") and not screens.contains("…")
}

test "the menu and the report say why the diary isn't being saved, and still fit" {
  trouble = each(FsError.all.map(reason => Trouble.refused(reason)) + [:no_home, :damaged])
  var player = at_report(muddled_by(most_pairs))
  player.state.keeper = keeper_with(trouble)
  player.press("\x1b[B".repeat(5))
  report_page = player.screen()
  player.press("n")
  for screen in [report_page, player.screen()] {
    expect screen.contains(trouble.warning()) and not screen.contains("…")
  }

  expect report_page.contains("layer 11") and player.screen().contains("Site 2")
}
