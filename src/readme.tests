// README.md's first dig, which has to run as it's shown there.
import ./player { at_menu }

const excerpt = [
  `layer  4 \4/ Most recently, the Black Death came to market.`,
  `        1349`,
  `layer  9 \1/ Before that, students took over the High Street.`,
  `        1994 That's where the plague doctors got the idea of instant`,
  `             noodles.`,
]

test "the first dig goes as README.md says, at four keys a second or one in three seconds" {
  var player = at_menu(42)
  player.press("\r")
  expect player.screen().contains("Penalty as things lie: 6\n")

  beats_per_key = each(5, 60)
  for (keys, sign) in [
    ("wdddsdd", "=:>(5)"),
    ("d", "Viking penny AD 870   8!"),
    ("sd", "Viking penny AD 870   8!"),
    ("ssssd", "Viking penny AD 870  13\n"),
  ] {
    for key in keys.chars {
      player.press("{key}")
      player.wait(beats_per_key)
    }

    expect player.screen().contains(sign)
  }

  expect player.screen().contains("Penalty as things lie: 3\n")
  player.finish()
  report = player.screen()
  for i, line in excerpt { expect report.lines()[i + 1].starts_with("│ {line} ") }
  expect report.contains("Penalty: 3 pairs")
}
