import ./board { Spot }
import ./castle { Castle }
import ./mountains { Mountain, Route }
import ./voyage { Move }

fn hop(plan: [Str]) -> Voyage {
  route =
    Route.of([Mountain { name: "Molehill", limit: 50, weather: :calm }]) else panic("no route")
  Voyage(route, Castle.from_plan(plan))
}

test "the log tells what a sacrifice brought down with it" {
  voyage = hop([
    "lookout .     .       .      .",
    "cistern .     .       .      .",
    "stairs  baths bedroom hearth .",
    ".       .     keep    .      .",
  ])

  expect log_lines(voyage.after(:use(:lookout)).after(:drop(:stairs)).after(:cross)) == [
    "  Find an updraft from the Lookout: 3t of lift for this peak.",
    "  Throw the Stairs overboard: -11t, -15♥. Cut off: Cistern, Lookout. No water: Baths. "
      + "Its help is lost: Lookout. Less comfort: Bedroom.",
    "Over Molehill: 28t and 10♥ aboard.",
    "You arrive with 10 comfort. It's a roof, at least.",
  ]
}

test "a chain of stoppages names what each room lacks" {
  voyage = hop(["cistern . . . .", "stairs boiler keep dynamo library"]).after(:drop(:cistern))
  expect log_lines(voyage) == [
    "  Throw the Cistern overboard: -8t, -8♥. No water: Boiler. No heat: Dynamo. No power: Library.",
  ]
}

test "gains are told too" {
  voyage = hop(["mill . . . .", "stairs cellar keep study library"])
  expect log_lines(voyage.after(:shift(:mill, Spot { column: 4, row: 3 })))
    == ["  Shift the Mill: +15♥. Working again: Library, Study."]
}

test "every room with a use has its own words for it" {
  room = each(Room.all)
  expect use_words(room).contains(room.title) == (use_of(room) is not none)
}

test "the words name every room that a move leaves worse off" (seed: u8, moves: List<Move>) {
  var voyage = Voyage.deal(seed)
  for move in moves {
    next = voyage.after(move) catch _ { continue }
    (before, after) = (voyage.castle, next.castle)
    words = as_text(tell(next.log[voyage.log.size]))
    for room in Room.all {
      if before.has(room) != after.has(room)
          or before.works(room) != after.works(room)
          or before.comfort_of(room) != after.comfort_of(room) {
        expect words.contains(room.title)
      }
    }

    voyage = next
  }
}

test "a rank begins at its score" {
  expect arrival(44).ends_with("cottage.") and arrival(45).ends_with("manor.")
  expect ambition(45) == "With 60 it would have been a palace." and ambition(72) is none
}

test "the dearest sacrifice is the one that cost most comfort" {
  voyage = hop(["stairs keep cellar"]).after(:drop(:stairs))
  expect dearest_sacrifice(voyage) is none
  expect dearest_sacrifice(voyage.after(:drop(:cellar)).after(:cross))?.move == :drop(:cellar)
}
