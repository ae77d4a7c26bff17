import random
import ./model { Model }
import ./mountains { Route, Weather }
import ./trips { trip, unfinished_walk, walk_from }

fn followed(take voyage: Voyage) -> Voyage {
  for move in way_over(voyage) { voyage = voyage.after(move.as_move()) }
  voyage
}

fn score_by_following(take voyage: Voyage) -> Int {
  while not voyage.has_arrived() { voyage = followed(voyage) }
  voyage.castle.comfort()
}

test "following it on deals 1 to 20 scores at least 55 on average, and never under 30" {
  set_time_limit(120s)
  scores = List.filled_by(20, i => score_by_following(Voyage.deal(u32(i + 1))))
  expect scores.sum() >= 55 * 20 and scores.all(score => score >= 30)
}

test "following it scores at least 30 where the late peaks are hard to balance for" {
  set_time_limit(120s)
  expect score_by_following(Voyage.deal(u32(each(395, 1491, 3627, 6338, 8782)))) >= 30
}

test "it scores at least 30 on deals 1 to 20 after the dearest drop that leaves 60 comfort" {
  set_time_limit(120s)
  dealt = Voyage.deal(u32(each(1..=20)))
  dropped = Room.all.filter_map(room => dealt.after(:drop(room)) catch _ { none })
  good = dropped.filter(voyage => voyage.castle.comfort() >= 60)
  poorest = good.min_by(voyage => voyage.castle.comfort()) else panic("some drops are cheap")
  expect score_by_following(poorest) >= 30
}

test "a castle with nothing to gain just crosses" {
  expect way_over(trip(["keep"], [30, 20])) == [:cross]
  expect way_over(trip(["lookout keep ballast"], [30, 20])) == [:cross]
}

test "lift is used where it spares a room" {
  expect way_over(trip(["cellar lookout .", ". keep hearth"], [20])) == [:use(:lookout), :cross]
}

test "after any moves, the model allows each step, and only the last one crosses" (seed: u32) {
  set_time_limit(120s)
  start = unfinished_walk(seed, 100).end
  moves = way_over(start.voyage)
  expect moves.find(:cross) == moves.size - 1
  var model = copy start.model
  for move in moves {
    model = model.after(move.as_move()) else panic("the model refuses a step")
  }
}

// Whether more than `comfort` can cross after up to `drops` drops and any helpers, in any order.
fn can_beat(model: Model, comfort: Int, drops: Size) -> Bool {
  // None of those moves adds comfort.
  if model.comfort() <= comfort { return false }
  model.after(:cross) is not none or model.aboard().any(room => {
    is_helper = room is :boiler | :dynamo | :lookout | :ballast
    is_helper and model.after(:use(room)) is some(helped) and can_beat(helped, comfort, drops)
      or drops > 0 and model.after(:drop(room)) is some(rest) and can_beat(rest, comfort, drops - 1)
  })
}

// Follows the advice for some peaks, and then faces a last one, perhaps after a move or two there.
fn expect_unbeaten_at_the_last_peak(seed: u32) {
  var voyage = Voyage.deal(seed), rng = random.new(seed)
  for _ in 0..rng.between(4, 6) { voyage = followed(voyage) }
  limit = max(voyage.castle.weight() - rng.between(5, 30), 20)
  peak = Mountain { name: "Last", limit, weather: Weather.all[rng.below(Weather.all.size)] }
  voyage = Voyage(Route.of([peak]) else panic("there's one peak"), voyage.castle)

  tries = rng.below(8)
  start =
    walk_from(voyage, tries, edit rng, (_, move) => move is :cross | :drop(_) | :drop_stopped).end

  score = score_by_following(start.voyage)
  var model = copy start.model
  for move in way_over(start.voyage) {
    expect not can_beat(model, score, 3)
    model = model.after(move.as_move()) else panic("the model refuses a step")
  }
}

test "three drops never beat the way over the last peak, from any step of it" (seed: u32) {
  set_time_limit(120s)
  expect_unbeaten_at_the_last_peak(seed)
}

test "three drops don't beat it where they beat the beam search alone" {
  set_time_limit(120s)
  expect_unbeaten_at_the_last_peak(u32(each(91, 131, 225)))
}
