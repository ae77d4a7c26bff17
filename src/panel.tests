// The previews here are longer than any real one, since they name every room and use every label.
import random
import ./board { Offset, Spot }
import ./change { Change }
import ./mountains { Mountain }
import ./rooms { use_of }
import ./voyage { Move }

const no_change = Change {
  gone: [],
  stopped: [],
  restarted: [],
  dimmed: [],
  brightened: [],
  weight_lost: 0,
  comfort_lost: 0,
}

// The rows that the preview takes on the narrowest screen. In a bare keep, a room lacks everything.
fn rows_to_tell(move: Move, change: Change, help_lost: [Room]) -> Size {
  entry = Entry {
    move,
    mountain: Mountain { name: "Peak", limit: 50, weather: :calm },
    castle: Frozen.of(Castle.from_plan(["keep"])),
    change,
    thrown: change.gone.filter(
      room => move == :drop(room) or move is :drop_stopped and not room.needs.is_empty()
    ),
    help_lost,
    offset: Offset { right: 8, down: 4 },
  }

  tui.wrap(offer("x", entry), 78).size
}

fn ruin(move: Move, edit rng: random.Rng) -> Change {
  var change = Change { ..no_change, weight_lost: 100, comfort_lost: 100 }
  for room in Room.all.filter(room => room != :keep) {
    match rng.below(if move is :drop(_) | :drop_stopped { 3 } else { 5 }) {
      _ if move == :drop(room) or room.needs.is_empty() => change.gone.push(room)
      0 => change.gone.push(room)
      1 => change.stopped.push(room)
      2 => change.dimmed.push(room)
      3 => change.restarted.push(room)
      else => change.brightened.push(room)
    }
  }

  change
}

test "the longest previews of a drop and a use fit on the screen together" (seed: u32) {
  var rng = random.new(seed)
  for room in Room.all.filter(room => use_of(room) is not none) {
    party = Change { ..no_change, brightened: rng.sample(Room.all, 4), comfort_lost: -8 }

    // While a use is on offer, only one other room can have been used.
    drop_rows = rows_to_tell(:drop(room), ruin(:drop(room), edit rng), [:lookout])
    expect drop_rows + rows_to_tell(:use(room), party, []) <= crowded_height
  }
}

test "the longest preview of a drop or a shift fits by itself" (seed: u32, room: Room) {
  var rng = random.new(seed)
  for move in [Move.drop(room), :shift(room, Spot { column: 0, row: 0 })] {
    expect rows_to_tell(move, ruin(move, edit rng), [:lookout, :ballast]) <= height
  }
}

test "the longest preview of x fits by itself" (seed: u32) {
  var rng = random.new(seed)
  change = ruin(:drop_stopped, edit rng)
  expect rows_to_tell(:drop_stopped, change, [:lookout, :ballast]) <= crowded_height
}

// What's kept of paragraphs that take these many rows.
fn kept(detail: Size, use: Size, drop: Size, last: Kind) -> List<Kind> {
  sizes = [(Kind.detail, detail), (Kind.preview, use), (Kind.preview, drop), (last, 1)]
  all = sizes.map(((kind, size)) => Wrapped { kind, rows: List.filled(size, [run("words")]) })
  fitted(all).map(paragraph => paragraph.kind)
}

test kept {
  2, 1, 2, :aside  => [:detail, :preview, :preview, :aside]
  2, 1, 3, :aside  => [:detail, :preview, :preview]
  2, 1, 3, :notice => [:preview, :preview, :notice]
  2, 1, 5, :notice => [:preview, :preview, :notice]
  2, 2, 5, :notice => [:preview, :preview]
}
