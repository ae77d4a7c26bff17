// The colors. Nothing is told by color alone, so the game can be played with NO_COLOR.
import extra/tui { Color, Style }
import ./rooms { Room, Supply }

pub const sky: Color = :numbered(234)

// Text on the sky.
pub fn ink(color: u8) -> Style { Style { color: :numbered(color), background: sky } }

pub const plain = ink(253)
pub const faint = ink(245)
pub const strong = Style { ..ink(231), bold: true }
pub const bad = ink(203)
pub const roof = ink(131)
pub const wall = ink(240)
pub const battlement = ink(245)

pub table supply_mark(supply: Supply) -> Str {
  :water => "≈"
  :heat  => "▲"
  :power => "ϟ"
  :food  => "♣"
}

// A tile's color says what it gives, or else whether it's there for comfort or for work.
pub fn tile_color(room: Room) -> u8 {
  match room.gives {
    some(:water) => 117
    some(:heat) => 216
    some(:power) => 228
    some(:food) => 150
    none => if room == :keep { 255 } else if room.comfort >= 3 { 183 } else { 250 }
  }
}

pub fn tile(room: Room) -> Style {
  Style { color: :numbered(16), background: :numbered(tile_color(room)) }
}

pub const idle_tile = Style { color: :numbered(248), background: :numbered(238) }

// It's drawn in reverse, so that it shows without color too.
pub const cursor = Style {
  color: :numbered(21),
  background: :numbered(231),
  bold: true,
  reverse: true,
}
