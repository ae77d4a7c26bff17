// Lays the screen out, and passes the keys to keys.stet.
import extra/term_ui as ui
import extra/tui { Frame }
import ./app { App }
import ./balloon
import ./board
import ./cards
import ./castle_art { Grid }
import ./key_row
import ./keys { take_key }
import ./navigator_line
import ./pages
import ./palette
import ./panel

// The game is drawn at this width, in the middle of the terminal.
const width = 80
const least_height = 24

// This runs again after every key or timer, so change the state only inside a handler, such as
// `if ui.is_pressed(…)` or `if ui.every(…)`.
pub fn show(edit app: App) {
  ui.with_size((columns, rows) => {
    // No move can be made while its preview can't be seen.
    if columns < width or rows < least_height {
      ui.text("Please enlarge the terminal to {width} by {least_height}, or press q to quit.")
      if ui.is_pressed(:char('q')) { ui.quit() }
      return
    }

    ui.intercept_keys(event => {
      :key(key, mods) = event else return false
      take_key(edit app, key, mods)
    })

    if app.fall is not none and ui.every("fall", 45ms) { app.keep_falling() }
    match app.page {
      :castle => ui.canvas((edit frame) => draw(edit frame, app))
      :log => pages.show_log(app.seed, app.voyage, app.asked.size)
      :rules => pages.show_rules()
      :course => pages.show_course(app.advice?.course else panic("its page opens with a course"))
    }
  })
}

fn draw(edit frame: Frame, app: App) {
  for row in 0..frame.rows { frame.put(0, row, " ".repeat(frame.columns), palette.plain) }

  // A taller terminal gets taller rooms, a rounder balloon and higher mountains.
  var spare = frame.rows - least_height
  tile_height = if spare >= 10 { 3 } else { 2 }
  spare -= board.rows * (tile_height - 2)
  outline = if spare >= 3 { balloon.round_outline } else { balloon.flat_outline }
  spare -= outline.size - balloon.flat_outline.size
  picture_rows = 1 + min(spare, 3)
  spare -= picture_rows - 1

  (left, top) = ((frame.columns - width) / 2, spare / 2)
  grid = Grid { left, top: top + picture_rows + 3, tile_height }
  balloon_top = grid.top + board.rows * tile_height
  panel_top = balloon_top + outline.size

  next = app.warning() else app.preview() else copy app.voyage
  cards.draw_cards(edit frame, left + 2, top, picture_rows, app.voyage)
  castle_art.draw_castle(edit frame, grid, app, next)
  balloon.draw_balloon(edit frame, left, balloon_top, outline, app.voyage, next)
  if app.fall is some(fall) { castle_art.draw_fall(edit frame, grid, fall, panel_top) }
  navigator_line.draw(edit frame, left + 1, grid.top - 1, app)
  draw_panel(edit frame, left + 1, panel_top, app)
}

// A crowded panel takes the keys' row, unless that's the only place where a question is put. The
// warning of x is in the panel itself.
fn draw_panel(edit frame: Frame, left: Int, top: Int, app: App) {
  rows = panel.rows(app, width - 2)
  has_keys = rows.size <= panel.height or app.question is some(:quit | :new_deal | :cross)
  shown = rows.first_items(if has_keys { panel.height } else { panel.crowded_height })
  for i, row in shown { frame.put_row(left, top + i, row) }
  if has_keys {
    key_row.draw(edit frame, left, top + panel.height, width, app)
  }
}
