// Draws the row of mountain cards.
import extra/tui { Frame, Style }
import ./palette
import ./voyage { Voyage }

const card_width = 10

// The height of a mountain at each cell across its card, in hundredths of its summit.
const slopes: [Int] = [12, 30, 52, 78, 100, 84, 58, 66, 38, 14]
const eighths: [Str] = [" ", "▁", "▂", "▃", "▄", "▅", "▆", "▇", "█"]

// Like ◄20, 0 or 20►.
pub fn lean_mark(lean: Int) -> Text {
  if lean < 0 { "◄{lean.abs()}" } else if lean > 0 { "{lean}►" } else { "0" }
}

fn range_mark(least: Int, most: Int) -> Text {
  if least + most == 0 {
    "◄{most}►"
  } else {
    lean_mark(if most == 0 { least } else { most })
  }
}

// `summit` is in eighths of a row.
fn draw_mountain(edit frame: Frame, left: Int, bottom: Int, summit: Int, rock: Style, snow: Style) {
  for i, slope in slopes {
    height = (summit * slope).ceil_div(100)
    for level in 0..height.ceil_div(8) {
      rest = height - level * 8
      style = if slope > 75 and rest <= 8 { snow } else { rock }
      frame.put(left + i, bottom - level, eighths[min(rest, 8)], style)
    }
  }
}

// The cards take two rows more than their pictures do.
pub fn draw_cards(edit frame: Frame, left: Int, top: Int, picture_rows: Size, voyage: Voyage) {
  count = voyage.route.mountains.size
  for i, mountain in voyage.route.mountains {
    (column, row) = (left + i * (card_width + 1), top + picture_rows)
    is_behind = i < voyage.crossed
    summit = 8 * picture_rows * (i + 3) / (count + 2)
    rock = if is_behind { palette.wall } else { palette.rock }
    snow = if is_behind or i < count / 2 { rock } else { palette.strong }
    draw_mountain(edit frame, column, row - 1, summit, rock, snow)

    style = if is_behind {
      palette.faint
    } else if i == voyage.crossed {
      palette.next_card
    } else {
      palette.card
    }

    weather = range_mark(mountain.weather.least_lean, mountain.weather.most_lean)
    demand = if is_behind {
      "✓ crossed"
    } else {
      "{mountain.limit}t".pad_end(5) + weather.pad_start(5)
    }

    frame.put(column, row, mountain.name.pad_end(card_width), style)
    frame.put(column, row + 1, demand.pad_end(card_width), style)
  }
}
