// The screens that are read and not played.
import extra/term_ui as ui
import extra/tui { Run, Style }
import ./board
import ./dig { Dig }
import ./finds { Find }
import ./panel
import ./records { penalty }
import ./report { Entry }

pub fn show_report(game: Dig, place: Str) {
  finds = game.finds()
  pairs = penalty(game.records)
  ui.panel(
    "{place}: a history of the town, in the order found",
    height: :fill,
    padding: (1, 0),
    () => {
      ui.scroll("history", () => {
        for entry in report.history(game.records) { show_entry(entry, finds) }
      })

      ui.separator()
      ui.label(
        "Penalty: {pairs.with_noun("pair", "pairs")} with the older find above the newer",
        style: if pairs == 0 { panel.good } else { panel.bad },
      )
      ui.text(report.verdict(game.records).text)
    },
  )
}

fn show_entry(entry: Entry, finds: [Find]) {
  find = entry.record.find
  marker = board.marker(find, finds)
  ui.row(gap: 1, () => {
    ui.styled_text(
      [
        Run { text: "layer {"{entry.record.layer}".pad_start(2)} ", style: Style { dim: true } },
        Run { text: marker.text, style: marker.style },
      ],
      width: :fixed(12),
    )
    ui.column(width: :fill, () => {
      ui.text(entry.story)
      if entry.aside is some(aside) {
        ui.text(aside, style: Style { color: :yellow, italic: true })
      }
    })
  })
}
