// Voyages for the tests: short ones that are built by hand, and random ones that are played beside
// the model.
import random
import ./castle { Castle }
import ./model { Model }
import ./mountains { Limit, Mountain, Route, Weather }
import ./voyage { Move, Voyage }

// A castle from its plan, with a peak for each limit. They're called Peak 1, Peak 2 and so on. The
// weather is the first one's, and the others are calm.
pub fn trip(plan: [Str], limits: [Limit] = [50], weather: Weather = :calm) -> Voyage {
  cards = List.filled_by(limits.size, i => Mountain {
    name: "Peak {i + 1}",
    limit: limits[i],
    weather: if i == 0 { weather } else { :calm },
  })

  Voyage(Route.of(cards) else panic("the limits rise"), Castle.from_plan(plan))
}

// The same moment in the game and in the model.
pub data Position { voyage: Voyage, model: Model }

// A move that was tried. `after` is none if it was refused.
pub data Turn { before: Position, move: Move, after: Position? }

// Some random moves, and where they lead.
pub data Walk { turns: List<Turn>, end: Position }

// Tries random moves from the start of a voyage, but for those that it skips. It expects the game
// to refuse just those that the model does.
pub fn walk_from(
  start: Voyage,
  tries: Int,
  edit rng: random.Rng,
  skips: fn(Model, Move) -> Bool,
) -> Walk {
  var now = Position { voyage: start, model: Model(start.castle.tiles, start.route.mountains) }
  var turns = List<Turn>()
  for _ in 0..tries {
    move = now.model.some_move(edit rng)
    if skips(now.model, move) { continue }
    modeled = now.model.after(move)
    expect now.voyage.allows(move) == (modeled is not none)

    after = modeled.map(model => Position { voyage: now.voyage.after(move), model })
    turns.push(Turn { before: now, move, after })
    if after is some(next) { now = next }
  }

  Walk { turns, end: now }
}

// A walk on the seed's own deal, which may arrive.
pub fn walk(seed: u32, tries: Int) -> Walk {
  var rng = random.new(seed)
  walk_from(Voyage.deal(seed), tries, edit rng, (_, _) => false)
}

// A walk of some length below the limit, which leaves a peak to cross.
pub fn unfinished_walk(seed: u32, limit: Int) -> Walk {
  var rng = random.new(seed)
  tries = rng.below(limit)
  walk_from(Voyage.deal(seed), tries, edit rng, (model, move) => {
    move is :cross and model.ahead.size == 1
  })
}
