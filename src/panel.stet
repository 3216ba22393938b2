// The list beside the site: the finds in the order that they belong in, and where each one is.
import extra/term_ui as ui
import extra/tui { Run, Style }
import ./board
import ./dig { Dig }
import ./finds { Find }
import ./records { Record, penalty, sharing_count }

pub const width = 28
const title_and_date_width = 19

pub const good = Style { color: :green, bold: true }
pub const bad = Style { color: :red, bold: true }

pub fn show(game: Dig) {
  forecast = game.forecast()
  finds = game.finds()
  ui.column(width: :fixed(width), () => {
    ui.label("Newest, for the top    layer", style: Style { dim: true })
    for record in forecast.sorted_by(record => -record.find.year) {
      find_row(record, finds, record.is_out_of_order(forecast), game.records.has(record))
    }

    ui.label("Oldest, for the bottom", style: Style { dim: true })
    ui.label("")
    pairs = penalty(forecast)
    ui.label("Penalty as things lie: {pairs}", style: if pairs == 0 { good } else { bad })
    sharing = sharing_count(forecast)
    ui.label("Finds sharing a layer: {sharing}", style: if sharing == 0 { good } else { bad })
    ui.label("Recorded for good: {game.records.size} of {finds.size}")
    ui.label("Moves: {game.moves.size}")
    ui.label("! out of order   = recorded", style: Style { dim: true })
  })
}

fn find_row(record: Record, finds: [Find], is_out_of_order: Bool, is_recorded: Bool) {
  marker = board.marker(record.find, finds)
  date = record.find.date()
  layer = "{if is_recorded { "=" } else { "" }}{record.layer}".pad_start(4)
  ui.styled_text(
    runs: [
      Run { text: marker.text, style: marker.style },
      Run {
        text: " {record.find.title.pad_end(title_and_date_width - date.size)}{date}",
        style: Style { dim: is_recorded },
      },
      if is_out_of_order {
        Run { text: "{layer}!", style: bad }
      } else {
        Run { text: layer, style: good }
      },
    ],
    wraps: false,
  )
}

test "every title leaves a gap before its date" {
  expect Find.all.all(find => find.title.size + find.date().size < title_and_date_width)
}
