// The text under the castle: the chosen room, and a preview of each thing that can be done with it.
import extra/tui { Run, Style }
import ./app { App }
import ./balloon { lean_figure }
import ./castle { Castle }
import ./palette
import ./rooms { Room, Supply, likes, neighbor_bonus }
import ./story
import ./voyage { Entry, Voyage }

pub const height = 6

// With the row below it, where the keys usually are.
pub const crowded_height = height + 1

// When there isn't space for every paragraph, the later kinds are left out first. A preview never
// is, since its key would still act.
type Kind = preview | notice | detail | aside

data Paragraph { kind: Kind, runs: List<Run> }
data Wrapped { kind: Kind, rows: List<List<Run>> }

fn run(text: Str, style: Style = palette.plain) -> Run { Run { text, style } }

pub fn told(entry: Entry) -> List<Run> {
  story.tell(entry).map(sentence => run("{sentence.text} ", palette.tone(sentence.tone)))
}

fn offer(key: Str, entry: Entry) -> List<Run> { [run(key, palette.key), run(" ")] + told(entry) }

// The balloon's figures are previewing the drop, so a use that changes the lean says so itself.
fn offer_use(voyage: Voyage, after: Voyage) -> List<Run> {
  entry = after.log[voyage.log.size]
  var runs = offer("u", entry)
  if after.castle.lean() != voyage.castle.lean() {
    runs += lean_figure(voyage, after, entry.mountain)
  }

  runs
}

fn supply_run(supply: Supply) -> Run {
  run("{palette.supply_mark(supply)} {supply.name}", palette.ink(palette.supply_color(supply)))
}

fn describe(castle: Castle, room: Room) -> List<Run> {
  var runs: List<Run> = [run("{room.title}. ", palette.strong)]
  for i, supply in room.needs {
    givers = Room.all.filter(giver => giver.gives == supply and castle.supplies(giver, room))
    runs += [run(if i == 0 { "Needs " } else { "and " }), supply_run(supply)]
    runs.push(
      if givers.is_empty() {
        run(" (has none)", palette.bad)
      } else {
        run(" ({story.names(givers)})")
      }
    )
    runs.push(run(if i + 1 == room.needs.size { ". " } else { " " }))
  }

  if room.gives is some(supply) {
    runs += [
      run(if castle.works(room) { "Sends " } else { "Would send " }),
      supply_run(supply),
      run(" {room.reach} steps. "),
    ]
  }

  liked = likes(room).filter(other => castle.has(other))
  if not liked.is_empty() {
    ticked =
      liked.map(other => "{other.title}{if castle.gains_from(room, other) { " ✓" } else { "" }}")
    runs.push(run("+{neighbor_bonus}♥ beside: {ticked.join(", ")}. "))
  }

  if room == :keep { runs.push(run("Anything cut off from it falls.")) }
  runs
}

fn arrival(voyage: Voyage, score: Int, peaks_asked: Size) -> List<Paragraph> {
  var out: List<Paragraph> = [
    Paragraph { kind: :notice, runs: [run(story.arrival(score), palette.key)] },
  ]
  if story.asking_record(voyage, peaks_asked) is some(text) {
    out.push(Paragraph { kind: :notice, runs: [run(text)] })
  }

  if story.ambition(score) is some(text) {
    out.push(Paragraph { kind: :detail, runs: [run(text)] })
  }

  if story.dearest_sacrifice(voyage) is some(entry) {
    lead = run("Your dearest sacrifice was for {entry.mountain.name}. ", palette.faint)
    out.push(Paragraph { kind: :aside, runs: [lead] + told(entry) })
  }

  out
}

const cuts_off_more = "The stopped rooms hold up working ones. Press x again to lose those too."

fn warning(voyage: Voyage, after: Voyage) -> List<Paragraph> {
  [
    Paragraph { kind: :notice, runs: [run(cuts_off_more, palette.bad)] },
    Paragraph { kind: :preview, runs: offer("x", after.log[voyage.log.size]) },
  ]
}

// The room is described as it would be once put down, or as it still stands if it can't be.
fn carried_room(app: App, room: Room) -> List<Paragraph> {
  if app.preview() is some(after) {
    return [
      Paragraph { kind: :detail, runs: describe(after.castle, room) },
      Paragraph { kind: :preview, runs: offer("s", after.log[app.voyage.log.size]) },
    ]
  }

  var out: List<Paragraph> = [Paragraph { kind: :detail, runs: describe(app.voyage.castle, room) }]
  if app.notice.is_empty() {
    out.push(Paragraph {
      kind: :notice,
      runs: [run("Carry it to a free square that touches the castle.")],
    })
  }

  out
}

fn chosen_room(app: App, room: Room) -> List<Paragraph> {
  var description = describe(app.voyage.castle, room)
  if not app.voyage.castle.works(room) {
    description += [run("x", palette.key), run(" drops the stopped rooms.")]
  }

  var out: List<Paragraph> = [Paragraph { kind: :detail, runs: description }]
  if app.use_preview() is some(after) {
    out.push(Paragraph { kind: :preview, runs: offer_use(app.voyage, after) })
  }

  if app.preview() is some(after) {
    out.push(Paragraph { kind: :preview, runs: offer("d", after.log[app.voyage.log.size]) })
  }

  out
}

const welcome = "Choose a room with the arrow keys, or press ? for the rules."

// Why the last key was refused, or else the log's last line.
fn latest_news(app: App) -> Paragraph {
  if not app.notice.is_empty() {
    return Paragraph { kind: :notice, runs: [run(app.notice, palette.bad)] }
  }

  logged = app.voyage.log.last().map(entry => "Log: {story.as_text(story.tell(entry))}")
  Paragraph { kind: :aside, runs: [run(logged else welcome, palette.faint)] }
}

fn paragraphs(app: App) -> List<Paragraph> {
  if app.voyage.score() is some(score) { return arrival(app.voyage, score, app.asked.size) }
  if app.warning() is some(after) { return warning(app.voyage, after) }

  var out = List<Paragraph>()
  if app.carried is some(room) {
    out = carried_room(app, room)
  } else if app.selected() is some(room) {
    out = chosen_room(app, room)
  }

  out.push(latest_news(app))
  out
}

fn fitted(take all: List<Wrapped>) -> List<Wrapped> {
  // **A preview is never left out to make space.**
  claim every paragraph in old all {
    if paragraph.kind is :preview { result.has(paragraph) }
  }

  for kind in [Kind.aside, :detail, :notice] {
    space = if kind is :notice { crowded_height } else { height }
    if all.sum(paragraph => paragraph.rows.size) > space {
      all.retain(paragraph => paragraph.kind != kind)
    }
  }

  all
}

// Returns more rows than `height` only if the previews and a notice need them.
pub fn rows(app: App, width: Size) -> List<List<Run>> {
  wrapped = paragraphs(app).map(one => Wrapped { kind: one.kind, rows: tui.wrap(one.runs, width) })
  fitted(wrapped).flat_map(paragraph => copy paragraph.rows)
}
