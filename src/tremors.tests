// The player sees a roof tremble for the whole of its warning, at any speed.
import random
import ./dig { Dig }
import ./grid { cell_count }
import ./player { at_dig, at_site }
import ./sketch { riddled_ground }

test "a roof is seen to tremble for a second and a half before it comes down on the mole" {
  var player = at_site(["#####", "  m  ", "1####"], 1000)
  player.press("p")
  for _ in 0..30 {
    player.wait(1)
    expect player.screen().contains(" 1 ≈~≈≈~≈≈~≈≈~≈≈~≈░")
      or player.screen().contains(" 1 ~≈~~≈~~≈~~≈~~≈~░")
  }

  player.wait(4)
  expect player.screen().contains(" 2 .:..:.x_x.:..:.░") and player.screen().contains("Oof!")
}

test "a roof is seen to tremble even in fast-forward, whenever its warning begins" {
  // The top layer's warning begins when the one under it has fallen, partway through a beat.
  var player = at_site(["#####", "#####", "     ", "1####"], 1000)
  player.press("p")
  player.wait(each(0..24))
  player.press("f")
  var last_standing = ""
  while player.game().ground.cells[0] is :soil(_) {
    last_standing = player.screen()
    player.wait(1)
  }

  expect last_standing.contains(" 1 ≈~≈") or last_standing.contains(" 1 ~≈~")
}

test "in fast-forward, each roof of a cave-in trembles for a second and a half, then it races on" {
  var player = at_site(["#", "##O##", "#####", "#####", "m####", "#", "1"], 12)
  for _ in 0..3 {
    player.press("d")
    player.wait(5)
  }

  player.press("dsf")  // The mole ducks, or the soil that lands on it would prop up the next roof.
  for layer in [4, 3] {
    for beat in 0..30 {
      ticks = player.game().ticks
      player.wait(1)
      expect player.screen().contains(" {layer} ≈~≈") or player.screen().contains(" {layer} ~≈~")
      expect beat == 0 or player.game().ticks == ticks + 1
    }
  }

  player.wait(1)
  calm = player.game().ticks
  player.wait(2)
  expect not player.screen().contains("≈") and player.game().ticks == calm + 48
}

test "a fast-forward that's ended during a tremor doesn't resume after it" {
  var player = at_site(["#####", "     ", "1###m"], 1000)
  player.press("f")
  player.wait(10)
  player.press(each("f", "s", "pp"))
  player.wait(50)
  expect player.game().ticks == 60
}

test "once the mole is caught, a tremor doesn't slow the dig" {
  var player = at_site(["m", "#", "#####", "     ", "1####"], 2)
  player.press("p")
  player.wait(3)
  expect player.screen().contains("Caught!") and player.screen().contains("≈")
  expect player.game().ticks == 2 + 24
}

// Presses a key now and then, most often f, and watches each cell of soil that comes down.
test "soil is on screen trembling for 30 beats before it falls, at any speed" (seed: u32) {
  var player = at_dig(Dig.new(riddled_ground(seed), 3)), rng = random.new(seed)
  var beats_shown = List.filled(cell_count, 0)
  player.press("f")
  for _ in 0..120 {
    if rng.chance(0.1) {
      player.press(["f", "f", "f", "p", "w", "a", "s", "d"][rng.below(8)])
    }

    was = player.game()
    player.wait(1)
    now = player.game()
    if now.ground.mole is none or now.is_over() { break }
    for spot, cell in now.ground.cells {
      is_gone = was.ground.cells[spot] is :soil(_) and cell is not :soil(_) | :trench
      if is_gone and cell is not :find(_) and now.ground.mole != spot {
        expect beats_shown[spot] >= 30
      }

      is_trembling = cell is :soil(soil) and soil.trembled > 0
      beats_shown[spot] = if is_trembling { beats_shown[spot] + 1 } else { 0 }
    }
  }
}

test "a stall doesn't use up a roof's warning" {
  var player = at_site(["#####", "  m  ", "1####"], 1000)
  player.press("p")
  player.session.advance(10s)
  expect player.screen().contains("≈~≈") and player.game().ticks == 1
}
