// The words for a move. The preview and the log use the same ones.
import ./board { Offset }
import ./rooms { Room, Supply, use_of }
import ./voyage { Entry, Voyage }

pub type Tone = plain | fall | stop | dim | gain
pub data Sentence { text: Text, tone: Tone }

pub fn names(rooms: [Room]) -> Text { rooms.map(room => Text(room.title)).join(", ") }

table use_words(room: Room) -> Str {
  :boiler   => "Stoke the Boiler"
  :dynamo   => "Race the Dynamo"
  :lookout  => "Find an updraft from the Lookout"
  :ballast  => "Trim the Ballast"
  :crane    => "Swing the Crane"
  :joinery  => "Plane the walls around the Joinery"
  :kitchen  => "Cook a feast in the Kitchen"
  :theatre  => "Put on a play in the Theatre"
  :ballroom => "Hold a ball in the Ballroom"
  else      => "Use the room"
}

// Like "2 left and 1 up".
pub fn directions(offset: Offset) -> Text {
  var parts = List<Text>()
  if offset.right < 0 { parts.push("{-offset.right} left") }
  if offset.right > 0 { parts.push("{offset.right} right") }
  if offset.down < 0 { parts.push("{-offset.down} up") }
  if offset.down > 0 { parts.push("{offset.down} down") }
  parts.join(" and ")
}

// What the move is, and what it adds up to.
fn headline(entry: Entry) -> Text {
  (change, peak) = (entry.change, entry.mountain.name)
  var totals = List<Text>()
  if change.weight_lost != 0 { totals.push("-{change.weight_lost}t") }
  if change.comfort_lost > 0 { totals.push("-{change.comfort_lost}♥") }
  if change.comfort_lost < 0 { totals.push("+{-change.comfort_lost}♥") }

  deed = match entry.move {
    :drop(room) => "Throw the {room.title} overboard"
    :drop_stopped => "Throw the stopped rooms overboard"
    :shift(room, _) => "Shift the {room.title} {directions(entry.offset)}"
    :use(room) => {
      match use_of(room) {
        some(:lift(tons)) => totals.push("{tons}t of lift for this peak")
        some(:steady(by)) => totals.push("{by} more lean either way for this peak")
        some(:hoist(shifts)) => totals.push("{shifts} more shifts")
        else => {}
      }

      Text(use_words(room))
    }
    :cross => {
      totals.push("{entry.castle.value.weight()}t and {entry.castle.value.comfort()}♥ aboard")
      "Over {peak}"
    }
  }

  if totals.is_empty() { "{deed}." } else { "{deed}: {totals.join(", ")}." }
}

// The move, and then each of its knock-on effects.
pub fn tell(entry: Entry) -> List<Sentence> {
  change = entry.change
  var told: List<Sentence> = [Sentence { text: headline(entry), tone: :plain }]
  if entry.move is :drop_stopped { add(edit told, "Gone", entry.thrown, :plain) }
  add(edit told, "Cut off", entry.cut_off(), :fall)

  // A room that lacks two supplies is listed under the first.
  for supply in Supply.all {
    lacking = change.stopped.filter(room => entry.castle.value.lacks(room).first() == supply)
    add(edit told, "No {supply.name}", lacking, :stop)
  }

  add(edit told, "Its help is lost", entry.help_lost, :stop)
  add(edit told, "Less comfort", change.dimmed, :dim)
  add(edit told, "Working again", change.restarted, :gain)
  add(edit told, "More comfort", change.brightened, :gain)
  told
}

fn add(edit told: List<Sentence>, label: Str, rooms: [Room], tone: Tone) {
  if not rooms.is_empty() {
    told.push(Sentence { text: "{label}: {names(rooms)}.", tone })
  }
}

pub fn as_text(told: [Sentence]) -> Text { told.map(sentence => copy sentence.text).join(" ") }

// What has arrived, and the least score for it. Careful play makes about 60.
table Rank | least: Int | verdict: Str {
  roof     | 0          | "It's a roof, at least."
  garret   | 12         | "It's a drafty garret."
  cottage  | 30         | "It's a snug cottage."
  manor    | 45         | "It's a handsome manor."
  palace   | 60         | "It's still a palace, if a small one."
  marvel   | 72         | "It's a marvel. Nobody even misses the rest."
}

pub fn arrival(score: Int) -> Text {
  rank = Rank.all.last_where(rank => rank.least <= score) else panic("a score is never negative")
  "You arrive with {score} comfort. {rank.verdict}"
}

// Returns none unless the castle has arrived, and the navigator was asked before some peak.
pub fn asking_record(voyage: Voyage, peaks_asked: Size) -> Text? {
  if not voyage.has_arrived() or peaks_asked == 0 { return none }
  "You asked the navigator before {peaks_asked} of {voyage.route.mountains.size} peaks."
}

// Returns none for the best rank.
pub fn ambition(score: Int) -> Text? {
  next = try Rank.all.first_where(rank => rank.least > score)
  "With {next.least} it would have been a {next.name}."
}

// The move that cost the most comfort, or the first of those. Returns none if no move cost any.
pub fn dearest_sacrifice(voyage: Voyage) -> Entry? {
  dearest = try voyage.log.min_by(entry => -entry.change.comfort_lost)
  if dearest.change.comfort_lost > 0 { copy dearest } else { none }
}

// The whole log, a move to a line. The moves before each crossing are indented.
pub fn log_lines(voyage: Voyage) -> List<Text> {
  var lines = voyage.log.map(entry => {
    "{if entry.move is :cross { "" } else { "  " }}{as_text(tell(entry))}"
  })

  if voyage.score() is some(score) { lines.push(arrival(score)) }
  lines
}
