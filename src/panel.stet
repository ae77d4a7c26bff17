// The text under the castle: the chosen room, and a preview of each thing that can be done with it.
import extra/tui { Frame, Run, Style }
import ./app { App }
import ./castle { Castle }
import ./palette
import ./rooms { Room, Supply, likes, neighbor_bonus }
import ./story
import ./voyage { Entry, Voyage }

pub const height = 6

// When there isn't space for every paragraph, those with the lowest `rank` get it.
data Paragraph { rank: Int, runs: List<Run> }

fn run(text: Str, style: Style = palette.plain) -> Run { Run { text, style } }

pub fn told(entry: Entry) -> List<Run> {
  story.tell(entry).map(sentence => run("{sentence.text} ", palette.tone(sentence.tone)))
}

fn offer(key: Str, entry: Entry) -> List<Run> { [run(key, palette.key), run(" ")] + told(entry) }

fn supply_run(supply: Supply) -> Run {
  run("{palette.supply_mark(supply)} {supply.name}", palette.ink(palette.supply_color(supply)))
}

fn describe(castle: Castle, room: Room) -> List<Run> {
  var runs: List<Run> = [run("{room.title}. ", palette.strong)]
  for i, supply in room.needs {
    givers = Room.all.filter(giver => giver.gives == supply and castle.supplies(giver, room))
    runs += [run(if i == 0 { "Needs " } else { "and " }), supply_run(supply)]
    runs.push(
      if givers.is_empty() {
        run(" (has none)", palette.bad)
      } else {
        run(" ({story.names(givers)})")
      }
    )
    runs.push(run(if i + 1 == room.needs.size { ". " } else { " " }))
  }

  if room.gives is some(supply) {
    runs += [
      run(if castle.works(room) { "Sends " } else { "Would send " }),
      supply_run(supply),
      run(" {room.reach} steps. "),
    ]
  }

  liked = likes(room).filter(other => castle.has(other))
  if not liked.is_empty() {
    ticked =
      liked.map(other => "{other.title}{if castle.has_next_door(room, other) { " ✓" } else { "" }}")
    runs.push(run("+{neighbor_bonus}♥ beside: {ticked.join(", ")}. "))
  }

  if room == :keep { runs.push(run("Anything cut off from it falls.")) }
  runs
}

fn ending(voyage: Voyage, score: Int) -> List<Paragraph> {
  var out: List<Paragraph> = [Paragraph { rank: 0, runs: [run(story.arrival(score), palette.key)] }]
  if story.ambition(score) is some(text) { out.push(Paragraph { rank: 1, runs: [run(text)] }) }
  if story.dearest_sacrifice(voyage) is some(entry) {
    lead = run("Your dearest sacrifice was for {entry.mountain.name}. ", palette.faint)
    out.push(Paragraph { rank: 2, runs: [lead] + told(entry) })
  }

  out
}

fn paragraphs(app: App) -> List<Paragraph> {
  if app.voyage.score() is some(score) { return ending(app.voyage, score) }

  var out = List<Paragraph>()
  next = app.preview()
  if app.carried is some(room) {
    out.push(Paragraph { rank: 2, runs: describe((next else app.voyage).castle, room) })
    if next is none and app.notice.is_empty() {
      out.push(Paragraph {
        rank: 0,
        runs: [run("Carry it to a free square that touches the castle.")],
      })
    }
  } else if app.selected() is some(room) {
    out.push(Paragraph { rank: 2, runs: describe(app.voyage.castle, room) })
    used: Voyage? = app.voyage.after(:use(room)) catch _ { none }
    if used is some(after) and after.log.last() is some(entry) {
      out.push(Paragraph { rank: 3, runs: offer("u", entry) })
    }
  }

  if next is some(after) and after.log.last() is some(entry) {
    out.push(Paragraph {
      rank: 0,
      runs: offer(if entry.move is :drop(_) { "d" } else { "s" }, entry),
    })
  }

  if not app.notice.is_empty() {
    out.push(Paragraph { rank: 1, runs: [run(app.notice, palette.bad)] })
  } else if app.voyage.log.last() is some(entry) {
    out.push(Paragraph {
      rank: 4,
      runs: [run("Log: {story.as_text(story.tell(entry))}", palette.faint)],
    })
  } else {
    out.push(Paragraph { rank: 4, runs: [run(welcome, palette.faint)] })
  }

  out
}

const welcome = "Choose a room with the arrow keys, or press ? for the rules."

pub fn draw_panel(edit frame: Frame, left: Int, top: Int, width: Size, app: App) {
  var wrapped = paragraphs(app).map(paragraph => (paragraph.rank, tui.wrap(paragraph.runs, width)))
  while wrapped.sum(((_, rows)) => rows.size) > height and wrapped.size > 1 {
    wrapped.remove(wrapped.find_max_by(((rank, _)) => rank) else panic("it isn't empty"))
  }

  for i, row in wrapped.flat_map(((_, rows)) => copy rows) { frame.put_row(left, top + i, row) }
}
