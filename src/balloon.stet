// Draws the balloon, with the load on its left, a spirit level across it and the lean on its right.
import extra/tui { Frame, Run, Style }
import ./cards { lean_mark }
import ./mountains { Mountain }
import ./palette
import ./voyage { Voyage }

pub const flat_outline: [Str] = [
  "    ▄▄▄▄█████████████████▄▄▄▄    ",
  "▄███████████████████████████████▄",
  " ▀▀▀█████████████████████████▀▀▀ ",
]

pub const round_outline: [Str] = [
  "     ▄▄▄█████████████████▄▄▄     ",
  "▄███████████████████████████████▄",
  "▀███████████████████████████████▀",
  "   ▀▀███████████████████████▀▀   ",
  "         ▀▀▀█████████▀▀▀         ",
]

const meadow = "▂▂▃▃▄▄▃▃▂▂♣▂▁▁▂▂♣♣▂▂▁▁▁▁" + "▁".repeat(31) + "▁▁▂▂♣▂▂▃▃▄▄▅▅▄▄▃▃▂♣♣▂▂▁▁▁"

const balloon_column = 23
const lean_column = 58

// The level has this many cells on each side of its middle, and each stands for this much lean.
const level_reach = 14
const lean_per_cell = 3

// The weather's range ends on a cell of its own, so a lean that's just too far never looks safe.
// One that's off the scale shows in the last cell.
fn level_cell(lean: Int, least: Int, most: Int) -> Int {
  safe = min(max(lean, least), most)
  cells = safe.abs().ceil_div(lean_per_cell) + (lean - safe).abs().ceil_div(lean_per_cell)
  lean.sign() * min(cells, level_reach)
}

expect level_cell(20, -20, 20) == 7 and level_cell(21, -20, 20) == 8
expect level_cell(-1, 0, 20) == -1 and level_cell(-500, 0, 20) == -level_reach

fn draw_level(
  edit frame: Frame,
  middle: Int,
  row: Int,
  voyage: Voyage,
  next: Voyage,
  peak: Mountain,
) {
  (least, most) = voyage.lean_range(peak)

  // The safe stretch includes the Ballast's help. If the move loses that and then leans too far,
  // its mark goes as far past the stretch as it would be past the narrower one.
  lost = if next.is_balanced_for(peak) { 0 } else { voyage.leeway() - next.leeway() }
  next_lean = next.castle.lean() + next.castle.lean().sign() * lost
  for cell in -level_reach..=level_reach {
    is_safe = level_cell(least, least, most) <= cell <= level_cell(most, least, most)
    mark = if cell == level_cell(voyage.castle.lean(), least, most) {
      "●"
    } else if cell == level_cell(next_lean, least, most) {
      "○"
    } else if cell == 0 {
      "┼"
    } else if is_safe {
      "─"
    } else {
      "·"
    }

    frame.put(middle + cell, row, mark, if is_safe { palette.safe_level } else { palette.level })
  }
}

// A figure, and what the previewed move would make of it if that's different.
fn figure(label: Str, now: Run, next: Run) -> List<Run> {
  var runs: List<Run> = [
    Run { text: "{label} ", style: palette.faint },
    Run { ..now, style: Style { ..now.style, bold: true } },
  ]
  if next.text != now.text { runs += [Run { text: " → ", style: palette.faint }, next] }
  runs
}

fn judged(is_fine: Bool) -> Style {
  if is_fine { palette.good } else { palette.bad }
}

fn load(voyage: Voyage, peak: Mountain) -> Run {
  weight = voyage.castle.weight()
  Run { text: "{weight}t", style: judged(weight <= voyage.max_weight(peak)) }
}

fn lean(voyage: Voyage, peak: Mountain) -> Run {
  is_fine = voyage.is_balanced_for(peak)
  warning = if is_fine { "" } else { "!" }
  Run { text: lean_mark(voyage.castle.lean()) + warning, style: judged(is_fine) }
}

fn comfort(voyage: Voyage) -> Run {
  Run { text: "{voyage.castle.comfort()}♥", style: palette.comfort }
}

pub fn lean_figure(voyage: Voyage, next: Voyage, peak: Mountain) -> List<Run> {
  figure("Lean", lean(voyage, peak), lean(next, peak))
}

// At its longest, "max 156→148t, 10t over" just fits beside the balloon.
fn draw_limit(
  edit frame: Frame,
  left: Int,
  row: Int,
  voyage: Voyage,
  next: Voyage,
  peak: Mountain,
) {
  (limit, next_limit) = (voyage.max_weight(peak), next.max_weight(peak))
  frame.put(left, row, "max {limit}", palette.faint)
  if next_limit == limit {
    frame.append("t", palette.faint)
  } else {
    frame.append("→{next_limit}t", judged(next.castle.weight() <= next_limit))
  }

  excess = voyage.castle.weight() - limit
  if excess > 0 { frame.append(", {excess}t over", palette.bad) }
}

// `next` is the voyage after the move that's being previewed.
pub fn draw_balloon(
  edit frame: Frame,
  left: Int,
  top: Int,
  outline: [Str],
  voyage: Voyage,
  next: Voyage,
) {
  if voyage.has_arrived() {
    frame.put(left, top + outline.size - 1, meadow, palette.meadow)
  }

  for row, line in outline {
    for i, cell in line.char_list() {
      if cell == ' ' { continue }
      frame.put(
        left + balloon_column + i,
        top + row,
        "{cell}",
        palette.ink(if i / 3 % 2 == 1 { 160 } else { 230 }),
      )
    }
  }

  peak = voyage.ahead() else return
  frame.put_row(left + 1, top + 2, figure("Comfort", comfort(voyage), comfort(next)))

  frame.put_row(left + 1, top, figure("Load", load(voyage, peak), load(next, peak)))
  draw_limit(edit frame, left + 1, top + 1, voyage, next, peak)

  draw_level(edit frame, left + balloon_column + 16, top + 1, voyage, next, peak)
  frame.put_row(left + lean_column, top, lean_figure(voyage, next, peak))
  (least, most) = voyage.lean_range(peak)
  range = "{peak.weather.title}: {lean_mark(least)} to {lean_mark(most)}"
  frame.put(left + lean_column, top + 1, range, palette.faint)
  (shifts, uses) =
    (voyage.shifts_left.with_noun("shift", "shifts"), voyage.uses_left().with_noun("use", "uses"))
  frame.put(left + lean_column, top + 2, "{shifts}, {uses} left", palette.plain)
}
