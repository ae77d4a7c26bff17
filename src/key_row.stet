// The bottom row, which names the keys that can be pressed now.
import extra/tui { Frame, Style }
import ./app { App, Question }
import ./keys { yes_key }
import ./palette

data Hint { key: Text, label: Text, label_style: Style }

fn hint(key: Str, label: Str, label_style: Style = palette.faint) -> Hint {
  Hint { key, label, label_style }
}

// What yes does, and what any other key does.
table answers(question: Question) -> (Str, Str) {
  :quit or :new_deal => ("yes, abandon this voyage", "sail on")
  :cross             => ("yes, cross with no move", "stay")
  :drop_stopped      => ("throw them overboard", "keep them")
}

fn hints(app: App) -> List<Hint> {
  if app.question is some(question) {
    (yes, no) = answers(question)
    return [hint("{yes_key(question)}", yes), hint("any other key", no)]
  }

  if app.voyage.has_arrived() {
    return [hint("Tab", "log"), hint("n", "new deal"), hint("q", "quit")]
  }

  if app.carried is not none {
    var all: List<Hint> = [
      hint("arrows", "carry it"),
      hint("s", "put it down"),
      hint("Esc", "put it back"),
    ]
    if app.carries_for_navigator() { all += [hint("z", "undo"), hint("a", "ask")] }
    return all
  }

  [
    hint("d", "drop"),
    hint("s", "shift"),
    hint("u", "use"),
    hint("z", "undo"),
    if app.voyage.allows(:cross) {
      hint("c", "cross now!", palette.good)
    } else {
      hint("c", "cross")
    },
    hint("a", "ask"),
    hint("Tab", "log"),
    hint("?", "rules"),
    hint("n", "new"),
    hint("q", "quit"),
  ]
}

// The hints close up if they wouldn't otherwise fit in `width`.
pub fn draw(edit frame: Frame, left: Int, row: Int, width: Size, app: App) {
  shown = hints(app)
  is_tight = shown.map(one => "{one.key} {one.label}").join("  ").size >= width
  gap = if is_tight { " " } else { "  " }
  frame.put(left, row, "", palette.plain)
  for one in shown {
    frame.append(one.key, palette.key)
    frame.append(" {one.label}{gap}", one.label_style)
  }
}
