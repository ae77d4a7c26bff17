import ./board { Spot }
import ./model { Model }
import ./voyage { Move }
import ./trips { trip, walk }

test "the log tells what a sacrifice brought down with it" {
  voyage = trip([
    "lookout .     .       .      .",
    "cistern .     .       .      .",
    "stairs  baths bedroom hearth .",
    ".       .     keep    .      .",
  ])

  expect log_lines(voyage.after(:use(:lookout)).after(:drop(:stairs)).after(:cross)) == [
    "  Find an updraft from the Lookout: 3t of lift for this peak.",
    "  Throw the Stairs overboard: -11t, -15♥. Cut off: Cistern, Lookout. No water: Baths. "
      + "Its help is lost: Lookout. Less comfort: Bedroom.",
    "Over Peak 1: 28t and 10♥ aboard.",
    "You arrive with 10 comfort. It's a roof, at least.",
  ]
}

test "a chain of stoppages names what each room lacks" {
  voyage = trip(["cistern . . . .", "stairs boiler keep dynamo library"]).after(:drop(:cistern))
  expect log_lines(voyage) == [
    "  Throw the Cistern overboard: -8t, -8♥. No water: Boiler. No heat: Dynamo. No power: Library.",
  ]
}

test "the stopped rooms are all gone, even one that another held up, and the rest are cut off" {
  voyage = trip(["lookout mill . . .", "bedroom parlour keep study ."]).after(:use(:lookout))
  expect log_lines(voyage.after(:drop_stopped).after(:drop_stopped))[1..] == [
    "  Throw the stopped rooms overboard: -17t, -4♥. Gone: Parlour, Bedroom. "
      + "Cut off: Mill, Lookout. No power: Study. Its help is lost: Lookout.",
    "  Throw the stopped rooms overboard: -3t. Gone: Study.",
  ]
}

test "gains are told too" {
  voyage = trip(["mill . . . .", "stairs cellar keep study library"])
  expect log_lines(voyage.after(:shift(:mill, Spot { column: 4, row: 3 })))
    == ["  Shift the Mill 2 right: +15♥. Working again: Library, Study."]
}

test "a shift gives its columns and then its rows, and leaves out a zero" {
  (column, row, way) =
    each((3, 3, "1 left"), (5, 2, "1 right and 1 up"), (2, 4, "2 left and 1 down"))

  voyage = trip([". stairs mill", "larder keep ballast"])
  expect log_lines(voyage.after(:shift(:stairs, Spot { column, row })))
    == ["  Shift the Stairs {way}."]
}

test "every room with a use has its own words for it" {
  room = each(Room.all)
  expect use_words(room).contains(room.title) == (use_of(room) is not none)
}

test "the words name every room that a move leaves worse off" (seed: u8, moves: List<Move>) {
  var voyage = Voyage.deal(seed)
  for move in moves {
    next = voyage.after(move) catch _ { continue }
    (before, after) = (voyage.castle, next.castle)
    words = as_text(tell(next.log[voyage.log.size]))
    for room in Room.all {
      if before.has(room) != after.has(room)
          or before.works(room) != after.works(room)
          or before.comfort_of(room) != after.comfort_of(room) {
        expect words.contains(room.title)
      }
    }

    voyage = next
  }
}

// The sentences that should follow the move's first one, by the model.
fn knock_on_effects(move: Move, was: Model, now: Model) -> List<Text> {
  stopped = now.aboard().filter(room => was.working.has(room) and not now.working.has(room))
  running = now.working.filter(room => was.working.has(room))
  dead_weight = if move is :drop_stopped { was.stopped() } else { [] }
  gone = was.aboard().filter(room => not now.tiles.has(room))
  var lists: List<(Text, List<Room>)> = [
    ("Gone", dead_weight),
    ("Cut off", gone.filter(room => move != :drop(room) and not dead_weight.has(room))),
  ]
  for supply in Supply.all {
    lacking =
      stopped.filter(room => room.needs.first_where(need => now.lacks(room, need)) == supply)
    lists.push(("No {supply.name}", lacking))
  }

  lists += [
    ("Its help is lost", was.used().filter(room => was.helps(room) and not now.working.has(room))),
    ("Less comfort", running.filter(room => now.comfort_of(room) < was.comfort_of(room))),
    ("Working again", now.working.filter(room => not was.working.has(room))),
    ("More comfort", running.filter(room => now.comfort_of(room) > was.comfort_of(room))),
  ]

  lists.retain(((_, rooms)) => not rooms.is_empty())
  lists.map(((label, rooms)) => "{label}: {rooms.map(room => Text(room.title)).join(", ")}.")
}

// The figures that should end the move's first sentence, by the model.
fn totals(move: Move, was: Model, now: Model) -> Text {
  (tons, comfort) = (now.weight() - was.weight(), now.comfort() - was.comfort())
  var figures = List<Text>()
  if tons != 0 { figures.push("{tons}t") }
  if comfort != 0 {
    figures.push("{if comfort > 0 { "+" } else { "" }}{comfort}♥")
  }

  match move {
    :cross => "{now.weight()}t and {now.comfort()}♥ aboard."
    :use(:boiler | :dynamo | :lookout) =>
      "{now.max_weight() - was.max_weight()}t of lift for this peak."
    :use(:ballast) => "15 more lean either way for this peak."
    :use(:crane) => "2 more shifts."
    else => if figures.is_empty() { "" } else { "{figures.join(", ")}." }
  }
}

fn way_between(from: Spot, to: Spot) -> Text {
  across =
    "{(to.column - from.column).abs()} {if to.column < from.column { "left" } else { "right" }}"
  upright = "{(to.row - from.row).abs()} {if to.row < from.row { "up" } else { "down" }}"
  if from.row == to.row { return across }
  if from.column == to.column { upright } else { "{across} and {upright}" }
}

// The room or the mountain that the move's first sentence should name, and where a shift goes.
fn subject(move: Move, was: Model) -> Text {
  match move {
    :drop(room) | :use(room) => Text(room.title)
    :drop_stopped => "the stopped rooms"
    :shift(room, spot) => "{room.title} {way_between(was.tiles[room].spot, spot)}"
    :cross => copy was.ahead[0].name
  }
}

test "a move's words have the model's totals, and each loss and gain under its label" (seed: u32) {
  set_time_limit(120s)
  for turn in walk(seed, 100).turns {
    after = turn.after else continue
    (move, was, now) = (turn.move, turn.before.model, after.model)
    told = tell(after.voyage.log[turn.before.voyage.log.size]).map(sentence => copy sentence.text)
    expect told[0].contains(subject(move, was))
    expect (told[0].cut_text(": ").1 else "") == totals(move, was, now)
    expect told[1..] == knock_on_effects(move, was, now)
  }
}

test "a rank begins at its score" {
  expect arrival(44).ends_with("cottage.") and arrival(45).ends_with("manor.")
  expect ambition(45) == "With 60 it would have been a palace." and ambition(72) is none
}

test "the dearest sacrifice is the one that cost most comfort" {
  voyage = trip(["stairs keep cellar"]).after(:drop(:stairs))
  expect dearest_sacrifice(voyage) is none
  expect dearest_sacrifice(voyage.after(:drop(:cellar)).after(:cross))?.move == :drop(:cellar)
}
