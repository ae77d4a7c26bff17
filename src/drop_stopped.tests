// What x does, by the keys.
import ./app { App }
import ./game { Game, bare_keep, keep_and_aviary }

fn totals(app: App) -> (Int, Int, Int) {
  (app.voyage.castle.weight(), app.voyage.castle.comfort(), app.voyage.castle.lean())
}

const throw_stopped = "Throw the stopped rooms overboard:"

test "x drops every stopped room in one move, and z takes it back" {
  expect Game(2, "hjjdx")
    .words()
    .contains("Log: {throw_stopped} -16t. Gone: Joinery, Library, Study. d drop")
  (before, after) = (Game(2, "hjjd").app, Game(2, "hjjdx").app)
  expect totals(after) == (144, 115, 53) and after.cursor == before.cursor
  expect (after.voyage.shifts_left, after.voyage.uses_left()) == (1, 2)

  undone = Game(2, "hjjdxz").app
  expect undone.voyage == before.voyage and totals(undone) == (160, 115, 10)
  expect undone.voyage.castle.stopped() == [:joinery, :library, :study]
  expect undone.voyage.log.map(entry => entry.move) == [:drop(:mill)]
}

test "x is refused if no room has stopped" {
  expect Game(3, "hhhhdx")
    .words()
    .contains("Log: {throw_stopped} -18t. Gone: Dynamo, Crane, Joinery, Parlour.")
  expect totals(Game(3, "hhhhdx").app) == (143, 124, 81)
  expect Game(3, "hhhhdxx").words().contains("No room has stopped.")
  expect Game(3, "hhhhdxx").app.voyage == Game(3, "hhhhdx").app.voyage
}

test "x leaves the rooms that a previewed drop would stop" {
  expect Game(1, "hhhx").words().contains("No room has stopped.")
  expect Game(1, "hhhx").words().contains("Load 166t")
    and Game(1, "hhhxz").words().contains("nothing to undo")
}

test "x leaves a room that a shift has started again" {
  keys = "hjjdhjskksx"
  expect Game(2, keys).words().contains("Log: {throw_stopped} -13t. Gone: Joinery, Library.")
  expect totals(Game(2, keys).app) == (147, 118, 41)
  expect Game(2, keys).words().contains("0 shifts, 2 uses left")
}

test "x can unbalance the castle" {
  expect Game(2, "lljdxc").words().contains("leans too far")
  (weight, _, lean) = totals(Game(2, "lljdx").app)
  expect (weight, lean) == (142, -21)
}

test "x does nothing while a room is carried, or after arrival" {
  expect Game(2, "jjjdksx").screen() == Game(2, "jjjdks").screen()
  expect Game(2, "jjjdksx\x1b").words().contains("Load 161t")
  expect Game(2, "jjjdksx\x1bx").words().contains("Log: {throw_stopped} -4t. Gone: Parlour.")

  // The second arrives with the Aviary stopped.
  keys = each("{bare_keep}ccccccc", "{keep_and_aviary}c{"cy".repeat(6)}")
  expect Game(1, keys).screen().contains("You arrive")
    and Game(1, "{keys}x").screen() == Game(1, keys).screen()
}

test "an x that would cut off working rooms is previewed first, and the log repeats that" {
  losses = "{throw_stopped} -97t, -78♥. "
    + "Gone: Crane, Joinery, Ballroom, Gallery, Library, Study. "
    + "Cut off: Cistern, Mill, Larder, Pump, Ballast, Stairs, Theatre, Music, Dining, Parlour. "
    + "No water: Boiler, Garden, Kitchen, Tearoom, Baths, Orchard. No heat: Bedroom. "
    + "No food: Nursery, Aviary."

  warned = Game(1, "ldx").words()
  expect warned.contains("Press x again to lose those too. x {losses}")
  expect warned.contains("Load 162t → 65t") and warned.ends_with("any other key keep them")
  expect Game(1, "ldx").app.voyage == Game(1, "ld").app.voyage
  expect Game(1, "ldxx").words().contains("Log: {losses}")
  expect Game(1, "ldxxz").screen() == Game(1, "ld").screen()
}

test "a stopped room's description and the rules name x" {
  expect Game(2, "jjjdk").words().contains("x drops the stopped rooms. d Throw the Parlour")
  expect not Game(2, "jjjdkk").words().contains("x drops")
  expect Game(1, "?").words().contains("x throws all the stopped rooms overboard")
}

test "a carried room's description doesn't name x" {
  parlour = "Parlour. Needs ▲ heat (has none). +2♥ beside: Tearoom."
  expect Game(2, "jjjd k s").words().contains("{parlour} Carry it")
  expect Game(2, "jjjd k s\x1b").words().contains("{parlour} x drops the stopped rooms.")
}
