import random
import ./board { Offset, Spot }
import ./change { Change }
import ./game { Game, bare_keep, escape, squeezed }
import ./mountains { Mountain }
import ./rooms { use_of }
import ./voyage { Move }

test "the chosen room says what it needs, where that comes from and what it likes" {
  expect Game(1).words().contains("Needs ϟ power (Dynamo) and ♣ food (Kitchen).")
  expect Game(1).words().contains("+2♥ beside: Music, Stairs, Gallery ✓, Cellar.")
  expect Game(1, "l").words().contains("Sends ϟ power 4 steps.")
  expect Game(1, "ldh").words().contains("Needs ϟ power (has none)")
}

test "a carried room is described as it would be put down, or else as it still stands" {
  // The Ballroom is over the Gallery's square, and then over a free one.
  expect Game(1, "sh").words().contains("+2♥ beside: Music, Stairs, Gallery ✓, Cellar. Carry it")
  free = Game(1, "shhk").words()
  expect free.contains("Needs ϟ power (Mill, Dynamo)") and not free.contains("✓")
}

test "a stopped room ticks no neighbor" {
  expect Game(2, "hjjd ljj")
    .words()
    .contains("+2♥ beside: Study, Hearth. x drops the stopped rooms.")
  expect Game(2, "hjjd ljj z").words().contains("+2♥ beside: Study, Hearth ✓.")
}

test "a drop is previewed on the tiles and in words, which the log then repeats" {
  losses = "Throw the Theatre overboard: -21t, -95♥. Cut off: Mill, Pump, Music. "
    + "No water: Boiler, Baths. No heat: Dynamo, Kitchen, Parlour, Bedroom. "
    + "No power: Crane, Joinery, Ballroom, Gallery, Library, Study. No food: Dining, Nursery."

  expect Game(1, "hhh").words().contains("d {losses}")
  expect Game(1, "hhh").screen().count("▼ falls") == 3
    and Game(1, "hhh").screen().count("✗ stops") == 14
  expect Game(1, "h").screen().contains("17→15♥")
  expect Game(1, "hhhd").words().contains("Log: {losses}")
}

test "a use that would unbalance the castle says so first" {
  // This drops the Ballroom and the Larder, and goes to the Joinery.
  keys = "dlllllkkkdjjj"
  expect Game(1, keys).screen().contains("cross now!")
  expect Game(1, "{keys}uc").screen().contains("leans too far")
  expect Game(1, keys).words().contains("around the Joinery: -2t. Lean ◄15 → ◄22! d Throw")
}

test "whatever is typed, a drop or a shift logs just what was on the screen before it" (seed: u32) {
  set_time_limit(120s)
  var game = Game(seed), rng = random.new(seed)
  for _ in 0..60 {
    (logged, before) = (game.app.voyage.log.size, game.screen())
    key = rng.choice("hhjjkkllddssuzc".char_list()) else panic("there are keys")

    // This doesn't wait, so the preview has to be there even while rooms are falling.
    game.send("{key}")
    game.draw()
    if game.app.voyage.log.get(logged) is some(entry) and key is 'd' | 's' {
      expect squeezed(before).contains(squeezed(story.as_text(story.tell(entry))))
    }
  }
}

test "the arrival gives the score, the next rank and the dearest sacrifice" {
  words = Game(1, "{bare_keep}ccccccc").words()
  expect words.contains("You arrive with 2 comfort.")
  expect words.contains("With 12 it would have been a garret.")
  expect words.contains("Your dearest sacrifice was for Molehill. Throw the Aviary overboard")
}

test "the dearest sacrifice is left out if the record of asking leaves no space for it" {
  words = Game(1, "{bare_keep}a{escape}ccccccc").words()
  expect words.contains("You asked the navigator before 1 of 7 peaks.")
  expect words.contains("With 12 it would have been a garret.") and not words.contains("sacrifice")
}

test "a long drop preview leaves the use's preview on the screen" {
  words = Game(80).words()
  expect words.contains("u Hold a ball in the Ballroom: +4♥. More comfort: Cellar, Baths. d Throw")
  expect words.contains("No food: Nursery.") and words.contains("q quit")
}

// In deal 363, this stokes the Boiler and goes to the Theatre, whose drop takes five rows to tell.
const crowd_the_panel = "kkujjhh"

test "a refusal beside six rows of previews takes the keys' row, until the cursor moves" {
  previews = Game(363, crowd_the_panel).words().cut_text("u Put on a play").1 else ""
  (told, keys) = previews.cut_text(" d drop ")
  expect told.contains("Its help is lost: Boiler.") and keys is not none

  refused = Game(363, "{crowd_the_panel}c").words()
  expect refused.ends_with("{told} The castle is too heavy to clear this peak.")
  expect Game(363, "{crowd_the_panel}cl").words().ends_with("q quit")
}

test "a crowded panel doesn't hide the question about abandoning the voyage" {
  words = Game(363, "{crowd_the_panel}cq").words()
  expect words.ends_with("Orchard. y yes, abandon this voyage any other key sail on")
}

const no_change = Change {
  gone: [],
  stopped: [],
  restarted: [],
  dimmed: [],
  brightened: [],
  weight_lost: 0,
  comfort_lost: 0,
}

// The rows that the preview takes on the narrowest screen. In a bare keep, a room lacks everything.
fn rows_to_tell(move: Move, change: Change, help_lost: [Room]) -> Size {
  entry = Entry {
    move,
    mountain: Mountain { name: "Peak", limit: 50, weather: :calm },
    castle: Frozen.of(Castle.from_plan(["keep"])),
    change,
    thrown: change.gone.filter(
      room => move == :drop(room) or move is :drop_stopped and not room.needs.is_empty()
    ),
    help_lost,
    offset: Offset { right: 8, down: 4 },
  }

  tui.wrap(offer("x", entry), 78).size
}

// A change that's longer to tell than any real one, since it names every room and uses every label.
fn ruin(move: Move, edit rng: random.Rng) -> Change {
  var change = Change { ..no_change, weight_lost: 100, comfort_lost: 100 }
  for room in Room.all.filter(room => room != :keep) {
    match rng.below(if move is :drop(_) | :drop_stopped { 3 } else { 5 }) {
      _ if move == :drop(room) or room.needs.is_empty() => change.gone.push(room)
      0 => change.gone.push(room)
      1 => change.stopped.push(room)
      2 => change.dimmed.push(room)
      3 => change.restarted.push(room)
      else => change.brightened.push(room)
    }
  }

  change
}

test "the longest previews of a drop and a use fit on the screen together" (seed: u32) {
  var rng = random.new(seed)
  for room in Room.all.filter(room => use_of(room) is not none) {
    party = Change { ..no_change, brightened: rng.sample(Room.all, 4), comfort_lost: -8 }

    // While a use is on offer, only one other room can have been used.
    drop_rows = rows_to_tell(:drop(room), ruin(:drop(room), edit rng), [:lookout])
    expect drop_rows + rows_to_tell(:use(room), party, []) <= crowded_height
  }
}

test "the longest preview of a drop or a shift fits by itself" (seed: u32, room: Room) {
  var rng = random.new(seed)
  for move in [Move.drop(room), :shift(room, Spot { column: 0, row: 0 })] {
    expect rows_to_tell(move, ruin(move, edit rng), [:lookout, :ballast]) <= height
  }
}

test "the longest preview of x fits by itself" (seed: u32) {
  var rng = random.new(seed)
  change = ruin(:drop_stopped, edit rng)
  expect rows_to_tell(:drop_stopped, change, [:lookout, :ballast]) <= crowded_height
}

// What's kept of paragraphs that take these many rows.
fn kept(detail: Size, use: Size, drop: Size, last: Kind) -> List<Kind> {
  sizes = [(Kind.detail, detail), (Kind.preview, use), (Kind.preview, drop), (last, 1)]
  all = sizes.map(((kind, size)) => Wrapped { kind, rows: List.filled(size, [run("words")]) })
  fitted(all).map(paragraph => paragraph.kind)
}

test kept {
  2, 1, 2, :aside  => [:detail, :preview, :preview, :aside]
  2, 1, 3, :aside  => [:detail, :preview, :preview]
  2, 1, 3, :notice => [:preview, :preview, :notice]
  2, 1, 5, :notice => [:preview, :preview, :notice]
  2, 2, 5, :notice => [:preview, :preview]
}
