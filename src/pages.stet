// The pages that cover the game: the log, the navigator's course and the rules.
import extra/term_ui as ui
import extra/tui { Run }
import ./cards { lean_mark }
import ./course { Course, Step }
import ./palette
import ./panel
import ./story
import ./voyage { Voyage }

// The name of whichever page's list is scrolling.
pub const scroller = "page"

fn key_hint(key: Str, label: Str) -> List<Run> {
  [Run { text: key, style: palette.key }, Run { text: " {label}  ", style: palette.faint }]
}

fn page(title: Str, more_keys: [Run] = [], body: fn()) {
  ui.column(height: :fill, padding: (1, 0), style: palette.plain, () => {
    ui.label(title, style: palette.strong)
    ui.separator()
    body()
    ui.styled_text(key_hint("arrows", "scroll") + more_keys + key_hint("Esc", "back to the castle"))
  })
}

pub fn show_log(seed: u32, voyage: Voyage, peaks_asked: Size) {
  page("The log of deal {seed}", () => {
    if voyage.log.is_empty() { ui.label("Nothing has been thrown overboard yet.") }
    ui.scroll_list(scroller, voyage.log.size, follows_end: true, i => {
      entry = voyage.log[i]
      if entry.move is :cross {
        ui.label("▲ {story.as_text(story.tell(entry))}", style: palette.key)
      } else {
        ui.column(padding: (2, 0), () => ui.styled_text(panel.told(entry)))
      }
    })

    if voyage.score() is some(score) { ui.label(story.arrival(score), style: palette.strong) }
    if story.asking_record(voyage, peaks_asked) is some(text) { ui.label(text) }
  })
}

pub fn show_course(course: Course) {
  title = "The navigator's course over {course.crossing().entry().mountain.name}"
  page(title, key_hint("Enter", "follow it"), () => {
    ui.scroll_list(scroller, course.steps.size - course.done, i => ui.row(() => {
      ui.label("{course.done + i + 1}.", style: palette.key, width: :fixed(4))
      ui.styled_text(panel.told(course.steps[course.done + i].entry()), width: :fill)
    }))

    ui.label(figures_at(course.crossing()), style: palette.strong)
  })
}

fn figures_at(crossing: Step) -> Text {
  (castle, limit) = (crossing.before.castle, crossing.before.max_weight(crossing.entry().mountain))
  "At the crossing: load {castle.weight()}t, limit {limit}t, lean {lean_mark(castle.lean())}."
}

const rules: List<(Text, Text)> = [
  ("Aim", "Cross all seven mountains. You score the comfort (♥) of the working rooms that arrive."),
  (
    "Cards",
    "Each gives the most tons that you may carry over it, and how far you may lean: ◄20► "
      + "either way, ◄20 only left, 20► only right.",
  ),
  (
    "Lean",
    "Each room adds its weight times its columns from the keep. On the balloon, ● is the lean "
      + "now and ○ is the lean after the move.",
  ),
  (
    "Supply",
    "≈ water, ▲ heat, ϟ power and ♣ food carry a few steps, across or up and down, from a "
      + "working room. They all start at the Cistern, the Hearth, the Mill or the Larder.",
  ),
  (
    "Drop",
    "d throws a room overboard, with anything that's then cut off from the keep. Moving the "
      + "cursor shows what each drop would cost. x throws all the stopped rooms overboard, and "
      + "asks first if others would fall.",
  ),
  ("Shift", "s moves one room to a free square before each peak."),
  (
    "Use",
    "u uses two of the starred rooms before each peak. The Boiler, Dynamo and Lookout add "
      + "lift and the Ballast allows more lean, as long as they work. The Crane gives more "
      + "shifts. The Joinery makes its neighbors lighter for good, and the Ballroom, Theatre and "
      + "Kitchen make theirs more comfortable.",
  ),
  ("Undo", "z takes moves back, until c takes you over the peak."),
  (
    "Ask",
    "a asks the navigator for a course over the next peak, and Enter there readies each step. "
      + "It costs nothing, but the arrival counts it.",
  ),
]

pub fn show_rules() {
  page("Throw the Ballroom Overboard", () => ui.scroll_list(scroller, rules.size, i => {
    (topic, text) = rules[i]
    ui.row(() => {
      ui.label(topic, style: palette.key, width: :fixed(7))
      ui.text(text, width: :fill)
    })
  }))
}
