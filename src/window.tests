// Everything fits 80 by 24, and a dig waits while the window is smaller than that.
import system { FsError }
import ./diary { Outcome, Site }
import ./diary_file { Trouble }
import ./dig { Dig, TimedMove }
import ./keeper { keeper_with }
import ./muddle { Level }
import ./player { at_dig, at_menu, at_site }
import ./report_page { at_report, most_pairs, muddled_by }
import ./sketch { ground_holding }

test "the clock stops while the window is too small to show the dig" {
  var player = at_site(["#", "m", "1"], 100)
  player.press("d")
  player.session.resize(each((79, 24), (80, 23)))
  _ = player.screen()  // The real event loop redraws as soon as the size changes.
  player.wait(5)
  expect player.screen().contains("at least 80 by 24") and player.game().ticks == 0
}

test "every screen can be drawn at any size" (width: u8, height: u8) {
  var player = at_menu()
  player.session.resize((Int(width), Int(height)))
  _ = player.screen()
  player.press("\r")
  player.enter(player.visit().site, diary.Outcome.of(player.game()))
  _ = player.screen()
  player.state.screen = :report(player.visit().site, player.game())
  _ = player.screen()
  player.press("nd")
}

test "the report's title has the level's name and all ten digits of the last site's number" {
  var player = at_menu(u32.max_value())
  player.press("\r")
  player.finish()
  screen = player.screen()
  title = screen.lines()[0]
  expect title.contains("The Vicarage Garden, site 4294967295") and not title.contains("…")
}

test "nothing is cut short at 80 by 24, on any screen, for any level and length of number" {
  site = Site { level: each(Level.all), number: u32(Int(10).pow(each(0..10))) }
  var player = at_dig(Dig.new(ground_holding(muddled_by(0)), 1), site)

  // The first prompt, each question, a pause, the report and the menu.
  var screens: List<Text> = [player.screen()]
  for keys in ["pq", "xr", "xn", "x"] {
    player.press(keys)
    screens.push(player.screen())
  }

  player.finish()
  screens.push(player.screen())
  player.press("n")
  screens.push(player.screen())
  expect screens.flat_map(screen => screen.lines().filter(line => line.contains("…"))) == []
}

test "a replay and its report aren't cut short at 80 by 24" {
  var player = at_menu()
  player.press("4294967295\r")
  player.finish()
  player.press("ndv")
  var screens = player.screen()
  player.finish()
  screens += player.screen()
  expect screens.count("Replay: The Vicarage Garden, site 4294967295") == 2
  expect not screens.contains("…")
}

test "the longest lines that a diary can give aren't cut short at 80 by 24" {
  var player = at_menu()
  site = Site { level: each(Level.all), number: u32.max_value() }

  // A mole that never stopped would make 1,728 moves before the trench reached the bedrock.
  moves = List.filled(1728, TimedMove { tick: 0, direction: :up })
  records = muddled_by(each(0, most_pairs))
  for _ in 0..999 { player.enter(site, Outcome { records, moves }) }
  player.press("d")
  var screens = player.screen()
  player.press("\r")
  screens += player.screen()
  player.finish()
  screens += player.screen()
  player.press("nd")
  screens += player.screen()
  expect screens.contains("1,728 moves") and not screens.contains("…")
}

test "the menu and the report say why the diary isn't being saved, and still fit" {
  trouble = each(FsError.all.map(reason => Trouble.refused(reason)) + [:no_home, :damaged])
  var player = at_report(muddled_by(most_pairs))
  player.state.keeper = keeper_with(trouble)
  player.press("\x1b[B".repeat(5))
  report_page = player.screen()
  player.press("n")
  for screen in [report_page, player.screen()] {
    expect screen.contains(trouble.warning()) and not screen.contains("…")
  }

  expect report_page.contains("layer 11") and player.screen().contains("Site 2")
}
