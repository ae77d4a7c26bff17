// The colors. Nothing is told by color alone, so the game can be played with NO_COLOR.
import extra/tui { Color, Style }
import ./rooms { Room, Supply }
import ./story { Tone }

pub const sky: Color = :numbered(234)

// Text on the sky.
pub fn ink(color: u8) -> Style { Style { color: :numbered(color), background: sky } }

pub const plain = ink(253)
pub const faint = ink(245)
pub const strong = Style { ..ink(231), bold: true }
pub const bad = ink(203)
pub const good = ink(120)
pub const key = Style { ..ink(221), bold: true }
pub const roof = ink(131)
pub const wall = ink(240)
pub const battlement = ink(245)

pub const meadow = ink(71)
pub const rock = ink(66)
pub const comfort = ink(183)

pub const card = Style { color: :numbered(253), background: :numbered(237) }

pub const next_card = Style {
  color: :numbered(221),
  background: :numbered(16),
  bold: true,
  reverse: true,
}

pub const level = Style { color: :numbered(231), background: :numbered(236) }
pub const safe_level = Style { ..level, background: :numbered(28) }

pub table supply_mark(supply: Supply) -> Str {
  :water => "≈"
  :heat  => "▲"
  :power => "ϟ"
  :food  => "♣"
}

pub table supply_color(supply: Supply) -> u8 {
  :water => 117
  :heat  => 216
  :power => 228
  :food  => 150
}

pub fn tone(kind: Tone) -> Style {
  match kind {
    :plain => plain
    :fall => bad
    :stop => ink(208)
    :dim => ink(218)
    :gain => good
  }
}

// A tile's color says what it gives, or else whether it's there for comfort or for work.
pub fn tile(room: Room) -> Style {
  color: u8 = match room.gives {
    some(supply) => supply_color(supply)
    none if room == :keep => 255
    none => if room.comfort >= 3 { 183 } else { 250 }
  }

  Style { color: :numbered(16), background: :numbered(color) }
}

pub const falling_tile = Style { color: :numbered(231), background: :numbered(160), bold: true }
pub const stopping_tile = Style { color: :numbered(214), background: :numbered(238), bold: true }
pub const idle_tile = Style { color: :numbered(248), background: :numbered(238) }

// It's drawn in reverse, so that it shows without color too.
pub const cursor = Style {
  color: :numbered(21),
  background: :numbered(231),
  bold: true,
  reverse: true,
}
