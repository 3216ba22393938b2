// The screens that are read and not played.
import extra/term_ui as ui
import extra/tui { Run, Style }
import ./app { DiaryPage }
import ./board
import ./diary { Diary, Entry, Site, Standing }
import ./diary_file { Trouble }
import ./dig { Dig }
import ./finds { Find }
import ./keeper { Keeper }
import ./menu { Menu }
import ./muddle { Level }
import ./panel
import ./records { Record, penalty }
import ./report { Paragraph }

const title_style = Style { color: :yellow, bold: true }

// Returns the level that's selected.
pub fn show_menu(menu: Menu, keeper: Keeper) -> Level {
  var selected = menu.level
  ui.label("")
  ui.column(height: :fill, gap: 1, padding: (3, 0), () => {
    ui.label("MOLE AHEAD OF THE TROWELS", style: title_style)
    ui.text(
      "Archaeologists expect deeper things to be older, and you have badly muddled their site. "
        + "Put the finds in date order before the trench comes down on them. Every pair that's "
        + "found with the older one above the newer costs you a point."
    )
    ui.text("The best verdict needs every find in a layer of its own, and no penalty.")
    ui.column(() => {
      for (tile, meaning) in board.legend() {
        ui.styled_text([Run { text: tile.text, style: tile.style }, Run { text: "  {meaning}" }])
      }
    })

    index = ui.list(
      "levels",
      Level.all.size,
      Int(menu.level),
      height: :fixed(Level.all.size),
      i => {
        level = Level.all[i]
        perfect = keeper.diary.perfect_count(level)
        ui.label(" {level.title.pad_end(22)}{level.find_count} finds   {perfect} perfect")
      },
    )

    selected = Level.all[index]
    digits = if menu.site() is some(site) { "{site.number}" } else { "" }
    ui.column(() => {
      ui.styled_text([
        Run { text: " Site {digits}".pad_end(23), style: Style { bold: true } },
        Run { text: "Type a number to choose another.", style: Style { dim: true } },
      ])
      show_trouble(keeper.trouble())
    })
  })

  selected
}

// Returns the line that's selected.
pub fn show_diary(page: DiaryPage, diary: Diary) -> Size {
  entries = diary.entries
  var selected: Size = 0
  ui.column(height: :fill, gap: 1, padding: (0, 1), () => {
    ui.label(" THE MOLE'S DIARY", style: title_style)
    if entries.is_empty() {
      ui.label(" The diary is empty. Finish a dig, and it will be entered here.")
    } else {
      ui.label(" Your best at each site. A * marks the best verdict.", style: Style { dim: true })
      selected =
        ui.list("sites", entries.size, page.selected, i => ui.label(diary_line(entries[i])))
      if page.unplayable == entries[selected].site {
        ui.label(" This dig can't be replayed: its moves don't give its result.", style: panel.bad)
      }
    }
  })

  selected
}

fn diary_line(entry: Entry) -> Text {
  level = entry.site.level.title.pad_end(20)
  number = "{entry.site.number}".pad_start(10)
  best = entry.best.score().text().pad_end(32)
  mark = if entry.best.is_perfect() { " *" } else { "" }
  " {level}{number}  {best} {entry.digs.with_noun("dig")}{mark}"
}

pub fn heading(site: Site) -> Text { "{site.level.title}, site {site.number}" }

pub fn replay_heading(site: Site) -> Text { "Replay: {heading(site)}" }

// A dig is entered before its report opens, so the last standing is this dig's.
pub fn show_report(site: Site, game: Dig, keeper: Keeper) {
  title = "{heading(site)}: a history of the town, as found"
  show_history(title, game, keeper.last_standing, keeper.trouble())
}

// The longer heading can leave no room for "as found".
pub fn show_replay_report(site: Site, game: Dig, keeper: Keeper) {
  title = "{replay_heading(site)}: a history of the town"
  show_history(title, game, standing: none, trouble: keeper.trouble())
}

fn show_history(title: Str, game: Dig, standing: Standing?, trouble: Trouble?) {
  finds = game.finds()
  pairs = penalty(game.records)
  ui.panel(title, height: :fill, padding: (1, 0), () => {
    ui.scroll("history", () => {
      for paragraph in report.history(game.records) { show_paragraph(paragraph, finds) }
    })

    // Nine finds leave no row to spare, so this shares one with the rule.
    ui.row(gap: 1, () => {
      ui.label("── Moves: {game.moves.size}")
      if standing is some(known) { ui.label("── {standing_text(known)}") }
      ui.column(width: :fill, () => ui.separator())
    })

    ui.label(
      "Penalty: {pairs.with_noun("pair", "pairs")} with the older find above the newer",
      style: if pairs == 0 { panel.good } else { panel.bad },
    )
    ui.text(report.verdict(game.records).text)
    show_trouble(trouble)
  })
}

fn show_trouble(trouble: Trouble?) {
  if trouble is some(reason) { ui.text(reason.warning(), style: panel.bad) }
}

fn standing_text(standing: Standing) -> Text {
  match standing {
    :first => "Your first dig here."
    :new_best => "A new best!"
    :no_better(best) => "Your best: {best.text()}."
  }
}

fn show_paragraph(paragraph: Paragraph, finds: [Find]) {
  Record { find, layer } = paragraph.record
  marker = board.marker(find, finds)
  ui.row(gap: 1, () => {
    ui.column(width: :fixed(12), () => {
      ui.styled_text([
        Run { text: "layer {"{layer}".pad_start(2)} ", style: Style { dim: true } },
        Run { text: marker.text, style: marker.style },
      ])
      ui.label(find.date(), style: Style { dim: true }, align: :right)
    })

    ui.column(width: :fill, () => {
      ui.text(paragraph.story)
      if paragraph.aside is some(aside) {
        ui.text(aside, style: Style { color: :yellow, italic: true })
      }
    })
  })
}
