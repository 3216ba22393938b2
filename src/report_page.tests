// The report as it's shown. report.tests has its words.
import extra/tui
import ./dig { Dig, run_to_end }
import ./finds { Find }
import ./player { Player, at_dig, at_menu, at_site }
import ./reading { words_of }
import ./records { Record }
import ./report
import ./sketch { ground_holding }

// As many as the hardest level has, newest first, with the marker that each should get.
const nine_finds: List<(Find, Text)> = [
  (:trolley_token, "(1)"),
  (:fondue_pot, `\2/`),
  (:chamber_pot, `\3/`),
  (:siege_coin, "(4)"),
  (:leech_jar, `\5/`),
  (:viking_penny, "(6)"),
  (:denarius, "(7)"),
  (:stater, "(8)"),
  (:gruel_pot, `\9/`),
]

pub const most_pairs = 36

// Gives the nine finds a layer each, with just this many pairs upside down. A find that jumps the
// queue makes a pair with each newer one that it passes.
pub fn muddled_by(pairs: Int) -> List<Record> {
  var waiting = nine_finds.map(((find, _)) => find), left = pairs, records = List<Record>()
  while not waiting.is_empty() {
    passed = min(left, waiting.size - 1)
    left -= passed
    records.push(Record { find: waiting.remove(passed), layer: records.size + 3 })
  }

  records
}

// Digs up a site whose finds lie like this, and waits for the report.
pub fn at_report(records: [Record]) -> Player {
  var game = Dig.new(ground_holding(records), 1)
  run_to_end(edit game)
  var player = at_dig(game)
  _ = player.screen()
  player.session.advance(2s)
  _ = player.screen()
  player
}

// What the page should say of each find, in the order found.
fn expected_paragraphs(records: [Record]) -> List<Text> {
  report.history(records).map(paragraph => {
    Record { find, layer } = paragraph.record
    (_, marker) = nine_finds.first_where(((other, _)) => other == find) else panic("it's not here")
    "layer {layer} {marker} {paragraph.story} {find.date()} {paragraph.aside else ""}"
  })
}

test "the report's page tells of every find in the order found, and of nothing else" {
  records = muddled_by(each(0..=most_pairs))
  var player = at_report(records)
  player.session.resize((100, 30))
  paragraphs = words_of(expected_paragraphs(records).join(" "))
  expect words_of(player.screen()).contains("╮ {paragraphs} ─")
}

table expected_verdict(pairs: Int) -> Str {
  0     => "A textbook dig. Nobody will ever suspect the mole."
  1..=2 => "The county journal prints it, with a nervous footnote."
  3..=6 => "The museum is quietly rewriting its labels."
  else  => "The professor has been offered a television series about aliens."
}

test "the report's page gives the exact penalty and its verdict, for every penalty there can be" {
  pairs = each(0..=most_pairs)
  var player = at_report(muddled_by(pairs))
  count = if pairs == 1 { "1 pair" } else { "{pairs} pairs" }
  expect words_of(player.screen())
    .contains("Penalty: {count} with the older find above the newer {expected_verdict(pairs)} ╰")
}

test "the report's page holds back the best verdict if two finds share a layer" {
  var player = at_report([Record { find: :beaker, layer: 4 }, Record { find: :teapot, layer: 4 }])
  expect words_of(player.screen())
    .contains("Penalty: 0 pairs with the older find above the newer Nothing is upside down,")
}

test "the penalty is green if it's 0, and red if it isn't" {
  (pairs, color) = each((0, tui.Color.green), (1, :red))
  var player = at_report(muddled_by(pairs))
  runs = player.frame().runs().flat_map(row => row.filter(run => run.text.contains("Penalty:")))
  expect runs.map(run => run.style.color) == [color]
}

test "the arrows scroll to the end of a long report and back, and the penalty stays in sight" {
  var player = at_report(muddled_by(most_pairs))
  player.session.resize((80, 16))
  expect player.screen().contains("layer  3") and not player.screen().contains("layer 11")

  player.press("\x1b[B".repeat(20))
  expect player.screen().contains("layer 11 (1)") and player.screen().contains("loyalty cards")
  expect player.screen().contains("Penalty: 36 pairs")

  player.press("\x1b[A".repeat(20))
  expect player.screen().contains(`layer  3 \9/`)
}

test "the moves are beside the site and on the report" {
  var player = at_menu()
  player.press("\r")
  player.type_slowly("asw")
  expect player.screen().contains("Moves: 2\n")
  player.finish()
  expect player.screen().contains("Moves: 2 ")
}

test "a report of nine finds still fits 80 by 24 without scrolling" {
  records = muddled_by(0)
  var player = at_report(records)
  expect words_of(player.screen()).contains(words_of(expected_paragraphs(records).join(" ")))
}

test "the report follows the last find, with the history and the penalty" {
  var player = at_site(["4##", "#1#"], 1)
  player.press("f")
  player.wait(35)
  text = player.screen()
  expect text.contains(`layer  1 \2/ Most recently, the Beaker folk raised a stone circle.`)
  expect text.contains("layer  2 (1) It all began when a superstore opened on the ring road.")
  expect text.contains("2009 That's where the Beaker folk got the idea of loyalty cards.")
  expect text.contains("Penalty: 1 pair with the older find above the newer")
}

test "the report waits a second and a half after the last find" {
  var player = at_site(["1"], 1)
  player.press("p")
  player.wait(30)
  expect player.game().is_over()
  player.wait(1)
  expect player.state.screen is :report(_, _)
}
