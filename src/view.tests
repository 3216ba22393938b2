import ./muddle { new_dig }
import ./player { at_menu, at_site }
import ./reading { menu_digits }

test "the report follows the last find, with the history and the penalty" {
  var player = at_site(["4##", "#1#"], 1)
  player.press("f")
  player.wait(35)
  text = player.screen()
  expect text.contains(`layer  1 \2/ Most recently, the Beaker folk raised a stone circle.`)
  expect text.contains("layer  2 (1) It all began when a superstore opened on the ring road.")
  expect text.contains("2009 That's where the Beaker folk got the idea of loyalty cards.")
  expect text.contains("Penalty: 1 pair with the older find above the newer")
}

test "the menu chooses a level, and the dig waits for the first move" {
  var player = at_menu()
  expect player.screen().contains("MOLE AHEAD OF THE TROWELS")
  player.press("\x1b[B\r")
  player.wait(5)
  expect player.screen().contains("The Market Square, site 1")
  expect player.game().site.cells == new_dig(:market, 1).site.cells and player.game().ticks == 0

  player.press("s")
  player.wait(5)
  expect player.game().ticks == 5
}

test "the report waits a second and a half after the last find" {
  var player = at_site(["1"], 1)
  player.press("p")
  player.wait(30)
  expect player.game().is_over()
  player.wait(1)
  expect player.state.screen is :report(_, _)
}

test "the site after the last number is site 0" {
  var player = at_menu(u32.max_value())
  player.press("\rn\r")
  expect player.screen().contains("The Vicarage Garden, site 0\n")
}

test "the clock stops while the window is too small to show the dig" {
  var player = at_site(["#", "m", "1"], 100)
  player.press("d")
  player.session.resize(each((79, 24), (80, 23)))
  _ = player.screen()  // The real event loop redraws as soon as the size changes.
  player.wait(5)
  expect player.screen().contains("at least 80 by 24") and player.game().ticks == 0
}

test "every screen can be drawn at any size" (width: u8, height: u8) {
  var player = at_menu()
  player.session.resize((Int(width), Int(height)))
  _ = player.screen()
  player.press("\r")
  player.enter(player.visit().place, diary.Outcome.of(player.game()))
  _ = player.screen()
  player.state.screen = :report(player.visit().place, player.game())
  _ = player.screen()
  player.press("nd")
}

// Types the keys on a menu that offers site 42, and returns the digits that it then shows.
fn number_after(keys: Str) -> Text {
  var player = at_menu(42)
  player.press(keys.replace("<", "\x7f"))
  menu_digits(player.screen())
}

// A < stands for Backspace.
test number_after {
  ""            => "42"
  "7"           => "7"
  "789"         => "789"
  "<"           => "4"
  "<7"          => "47"
  "7<"          => ""
  "7<\r"        => ""
  "<<<5"        => "5"
  "0"           => "0"
  "007"         => "7"
  "4294967295"  => "4294967295"
  "4294967296"  => "429496729"
  "42949672950" => "4294967295"
  "7\rn"        => "8"
  "7\rn3"       => "3"
}

test "a number that's typed gives the same dig as --seed does" {
  var player = at_menu(), seeded = at_menu(u32.max_value())
  player.press("7\x7f\r42949672965\r")
  seeded.press("\r")
  expect player.screen() == seeded.screen() and player.screen().contains("site 4294967295")
}
