// Draws the castle, a tile to a room.
import extra/tui { Frame, Style }
import ./app { App, Fall }
import ./board { Spot }
import ./castle { Castle }
import ./palette
import ./rooms { Room }
import ./voyage { Voyage }

// A tile is eight cells wide, with a wall of one cell between it and the next.
const tile_width = 8

// Where the board is on the screen. `top` is the first row of the top tiles.
pub data Grid { left: Int, top: Int, tile_height: Size }

fn Grid.corner(self, spot: Spot) -> (Int, Int) {
  (@left + spot.column * (tile_width + 1), @top + spot.row * @tile_height)
}

// What a tile shows.
data Face { title: Text, detail: Text, style: Style }

fn face_of(voyage: Voyage, room: Room) -> Face {
  castle = voyage.castle
  weight = "{castle.tiles[room].weight}t"
  if not castle.works(room) {
    return Face { title: room.title, detail: spread(weight, "off"), style: palette.idle_tile }
  }

  use = if voyage.used.has(room) { "✓" } else if voyage.allows(:use(room)) { "*" } else { " " }
  gives = room.gives.map(supply => Text(palette.supply_mark(supply))) else ""
  comfort = castle.comfort_of(room)
  detail = spread(weight + use + gives, if comfort > 0 { "{comfort}♥" } else { "" })
  Face { title: room.title, detail, style: palette.tile(room) }
}

// What a tile shows while a move that would leave `next` is being previewed.
fn previewed_face(voyage: Voyage, previewed: Voyage, room: Room) -> Face {
  (castle, next) = (voyage.castle, previewed.castle)
  if not next.has(room) {
    return Face { title: room.title, detail: "▼ falls", style: palette.falling_tile }
  }

  if castle.works(room) and not next.works(room) {
    return Face { title: room.title, detail: "✗ stops", style: palette.stopping_tile }
  }

  face = face_of(previewed, room)
  (before, after) = (castle.comfort_of(room), next.comfort_of(room))
  if before == after { return face }
  Face {
    ..face,
    detail: spread("", "{before}→{after}♥"),
    style: Style { ..face.style, bold: true },
  }
}

// Puts one text at each end of a tile's row.
fn spread(left: Str, right: Str) -> Text {
  left.pad_end(max(tile_width - right.char_count(), 0)) + right
}

fn draw_tile(edit frame: Frame, column: Int, row: Int, height: Size, face: Face) {
  for line in 0..height {
    text = if line == 0 {
      face.title[..]
    } else if line == height - 1 {
      face.detail[..]
    } else {
      ""
    }

    // The underline is the room's floor.
    style = Style { ..face.style, underline: line == height - 1 }
    frame.put(column, row + line, text.pad_end(tile_width), style)
  }
}

fn is_built_on(castle: Castle, spot: Spot?) -> Bool {
  spot is some(square) and castle.room_at(square) is not none
}

// The roof over a room, and the wall between it and the room on its right.
fn draw_masonry(edit frame: Frame, grid: Grid, castle: Castle, spot: Spot) {
  (column, row) = grid.corner(spot)
  has_right = is_built_on(castle, spot.moved(1, 0))
  if has_right {
    for line in 0..grid.tile_height {
      frame.put(column + tile_width, row + line, "█", palette.wall)
    }
  }

  if is_built_on(castle, spot.moved(0, -1)) { return }
  if has_right or is_built_on(castle, spot.moved(-1, 0)) {
    frame.put(column, row - 1, "▄▄ ▄▄ ▄▄", palette.battlement)
  } else {
    frame.put(column, row - 1, "▁▃▅▇▇▅▃▁", palette.roof)
  }
}

// Draws the castle as it is, and marks each room that would be different in `next`.
pub fn draw_castle(edit frame: Frame, grid: Grid, app: App, next: Voyage) {
  (castle, cursor) = (app.voyage.castle, app.cursor)
  for _, tile in castle.tiles { draw_masonry(edit frame, grid, castle, tile.spot) }
  for room, tile in castle.tiles {
    var face = if room == app.carried {
      Face { title: room.title, detail: "moving", style: palette.idle_tile }
    } else if tile.spot == cursor and not app.is_warned() {
      face_of(app.voyage, room)
    } else {
      previewed_face(app.voyage, next, room)
    }

    if tile.spot == cursor { face.style = palette.cursor }
    (column, row) = grid.corner(tile.spot)
    draw_tile(edit frame, column, row, grid.tile_height, face)
  }

  if castle.room_at(cursor) is not none or app.voyage.has_arrived() { return }
  (column, row) = grid.corner(cursor)
  if next.castle.room_at(cursor) is some(room) {
    face = Face { ..previewed_face(app.voyage, next, room), style: palette.cursor }
    draw_tile(edit frame, column, row, grid.tile_height, face)
  } else {
    frame.put(column, row, "┌      ┐", palette.strong)
    frame.put(column, row + grid.tile_height - 1, "└      ┘", palette.strong)
  }
}

// The rooms gather speed, drift outwards and go out of sight at the row `horizon`.
pub fn draw_fall(edit frame: Frame, grid: Grid, fall: Fall, horizon: Int) {
  for (room, spot) in fall.rooms {
    (column, row) = grid.corner(spot)
    top = row + fall.beats * fall.beats / 8
    if top + grid.tile_height > horizon { continue }
    face = Face { title: room.title, detail: "", style: palette.tile(room) }
    draw_tile(
      edit frame,
      column + spot.lever().sign() * fall.beats / 3,
      top,
      grid.tile_height,
      face,
    )
  }
}
