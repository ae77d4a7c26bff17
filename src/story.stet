// The words for a move. The preview and the log use the same ones.
import ./rooms { Room, Supply, use_of }
import ./voyage { Entry, Voyage }

pub type Tone = plain | fall | stop | dim | gain
pub data Sentence { text: Text, tone: Tone }

pub fn names(rooms: [Room]) -> Text { rooms.map(room => Text(room.title)).join(", ") }

table use_words(room: Room) -> Str {
  :boiler   => "Stoke the Boiler"
  :dynamo   => "Race the Dynamo"
  :lookout  => "Find an updraft from the Lookout"
  :ballast  => "Trim the Ballast"
  :crane    => "Swing the Crane"
  :joinery  => "Plane the walls around the Joinery"
  :kitchen  => "Cook a feast in the Kitchen"
  :theatre  => "Put on a play in the Theatre"
  :ballroom => "Hold a ball in the Ballroom"
  else      => "Use the room"
}

// What the move is, and what it adds up to.
fn headline(entry: Entry) -> Text {
  (change, peak) = (entry.change, entry.mountain.name)
  var totals = List<Text>()
  if change.weight_lost != 0 { totals.push("-{change.weight_lost}t") }
  if change.comfort_lost > 0 { totals.push("-{change.comfort_lost}♥") }
  if change.comfort_lost < 0 { totals.push("+{-change.comfort_lost}♥") }

  deed = match entry.move {
    :drop(room) => "Throw the {room.title} overboard"
    :shift(room, _) => "Shift the {room.title}"
    :use(room) => {
      match use_of(room) {
        some(:lift(tons)) => totals.push("{tons}t of lift for this peak")
        some(:steady(by)) => totals.push("{by} more lean either way for this peak")
        some(:hoist(shifts)) => totals.push("{shifts} more shifts")
        else => {}
      }

      Text(use_words(room))
    }
    :cross => {
      totals.push("{entry.castle.value.weight()}t and {entry.castle.value.comfort()}♥ aboard")
      "Over {peak}"
    }
  }

  if totals.is_empty() { "{deed}." } else { "{deed}: {totals.join(", ")}." }
}

// The move, and then each of its knock-on effects.
pub fn tell(entry: Entry) -> List<Sentence> {
  change = entry.change
  var told: List<Sentence> = [Sentence { text: headline(entry), tone: :plain }]
  add(edit told, "Cut off", change.gone.filter(room => entry.move != :drop(room)), :fall)

  // A room that lacks two supplies is listed under the first.
  for supply in Supply.all {
    lacking = change.stopped.filter(room => entry.castle.value.lacks(room).first() == supply)
    add(edit told, "No {supply.name}", lacking, :stop)
  }

  add(edit told, "Its help is lost", entry.help_lost, :stop)
  add(edit told, "Less comfort", change.dimmed, :dim)
  add(edit told, "Working again", change.restarted, :gain)
  add(edit told, "More comfort", change.brightened, :gain)
  told
}

fn add(edit told: List<Sentence>, label: Str, rooms: [Room], tone: Tone) {
  if not rooms.is_empty() {
    told.push(Sentence { text: "{label}: {names(rooms)}.", tone })
  }
}

pub fn as_text(told: [Sentence]) -> Text { told.map(sentence => copy sentence.text).join(" ") }

// What has arrived, by its score. Careful play makes about 60.
pub fn verdict(score: Int) -> Str {
  match score {
    72.. => "Nobody even misses the ballroom."
    60.. => "It's still a palace, if a small one."
    45.. => "It's a handsome manor."
    30.. => "It's a snug cottage."
    12.. => "It's a drafty garret."
    else => "It's a roof, at least."
  }
}

pub fn arrival(score: Int) -> Text { "You arrive with {score} comfort. {verdict(score)}" }

// The whole log, a move to a line. The moves before each crossing are indented.
pub fn log_lines(voyage: Voyage) -> List<Text> {
  var lines = voyage.log.map(entry => {
    "{if entry.move is :cross { "" } else { "  " }}{as_text(tell(entry))}"
  })

  if voyage.score() is some(score) { lines.push(arrival(score)) }
  lines
}
