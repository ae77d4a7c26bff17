// Looks for a good way over all the mountains ahead. It's a beam search: it keeps a few promising
// plans, tries every move after each, and keeps a few of those. It uses no clock and no chance.
import ./course_move { CourseMove }
import ./mountains { Mountain }
import ./rooms { Room }
import ./sketch { Sketch, helpers }
import ./voyage { Voyage }

// How many plans of a kind are kept, shared out among the peaks ahead. More give better advice, and
// take longer. The last peaks get the most, since a small castle has few ways to stay balanced.
const plans_to_keep = 42

// What counts against a plan, in hundredths of a comfort. These were tuned on deals 1 to 300.
const cost_per_ton = 60
const cost_per_ton_over = 100
const cost_per_lean_over = 30
const cost_per_move = 5

// A ton never costs more than this percentage of the comfort of the castle's average ton.
const most_percent_per_ton = 80

// Some moves, and what they leave.
data Plan { moves: List<CourseMove>, sketch: Sketch }

data RatedPlan { rating: Int, plan: Plan }

// The best few plans that have been offered, with the best first.
type Shortlist { width: Size, best: List<RatedPlan> = [] }

fn Shortlist.wants(self, rating: Int) -> Bool {
  @best.size < @width or rating > @best[@width - 1].rating
}

fn Shortlist.offer(edit self, rating: Int, take plan: Plan) {
  // The same moves in another order would otherwise fill the list.
  if @best.find_where(other => totals(other.plan.sketch) == totals(plan.sketch)) is some(twin) {
    if @best[twin].rating >= rating { return }
    @best.remove(twin)
  }

  place = @best.count(other => other.rating >= rating)
  @best.insert(place, RatedPlan { rating, plan })
  @best.truncate(@width)
}

fn Shortlist.plans(self) -> List<Plan> { @best.map(rated => copy rated.plan) }

fn totals(sketch: Sketch) -> (Int, Int, Int) { (sketch.weight, sketch.lean, sketch.comfort) }

// A crossing after no helper, one or two. Nothing is gained by using a helper any earlier.
const ways_to_cross: List<List<CourseMove>> = list_ways_to_cross()

fn list_ways_to_cross() -> List<List<CourseMove>> {
  var ways: List<List<CourseMove>> = [[:cross]]
  for room in helpers { ways.push([:use(room), :cross]) }
  for i, first in helpers {
    for second in helpers[i + 1..] { ways.push([:use(first), :use(second), :cross]) }
  }

  ways
}

// Returns none if one of the moves isn't allowed.
fn Plan.then(self, moves: [CourseMove], peak: Mountain) -> Plan? {
  var sketch = @sketch
  for move in moves { sketch = try sketch.after(move, peak) }
  Plan { moves: @moves + moves, sketch }
}

// Crosses with as few helpers as will do. Returns none if they aren't enough.
fn Plan.then_cross(self, peak: Mountain) -> Plan? {
  for moves in ways_to_cross {
    if @then(moves, peak) is some(plan) { return plan }
  }

  none
}

// This leaves out the Crane, whose shifts doubled the time and didn't raise the scores.
fn moves_to_try(sketch: Sketch, peak: Mountain) -> List<CourseMove> {
  // Once the castle can cross, any other drop can wait for a later peak.
  may_drop = sketch.excess(peak) != (0, 0)
  spots = if sketch.shifts_left > 0 { sketch.free_spots() } else { [] }
  var moves = List<CourseMove>()
  for room in Room.all {
    if not sketch.has(room) { continue }
    if may_drop { moves.push(:drop(room)) }
    if room != :crane and not helpers.has(room) { moves.push(:use(room)) }
    for spot in spots { moves.push(:shift(room, spot)) }
  }

  moves
}

// A guess at what it will cost to shed the tons that the later peaks won't allow.
fn burden(sketch: Sketch, later: [Mountain]) -> Int {
  // It's never all of the comfort, or a heavy castle would seem better thrown away.
  claim if sketch.comfort > 0 { result < 100 * sketch.comfort }

  last = later.last() else return 0
  if sketch.weight <= last.limit { return 0 }
  per_ton = min(cost_per_ton, most_percent_per_ton * sketch.comfort / sketch.weight)
  per_ton * (sketch.weight - last.limit)
}

fn worth(sketch: Sketch, move_count: Int, later: [Mountain]) -> Int {
  100 * sketch.comfort - burden(sketch, later) - cost_per_move * move_count
}

// A guess at what's still to be paid before the castle can cross.
fn cost_to_cross(sketch: Sketch, peak: Mountain, is_last: Bool) -> Int {
  (tons, lean) = sketch.excess(peak)

  // Before any other peak, `burden` already counts up to `cost_per_ton` against each of these tons.
  // The last has no burden, since what crosses it is kept. So that cost is added here, or a plan
  // would gain less there by shedding a ton that has to go.
  per_ton = cost_per_ton_over + if is_last { cost_per_ton } else { 0 }
  tons * per_ton + lean * cost_per_lean_over
}

// Returns the best few ways to carry these plans over the peak. There's always one, since rooms are
// dropped until the castle can cross, and the bare keep can.
fn over_peak(take plans: List<Plan>, peak: Mountain, later: [Mountain], width: Size) -> List<Plan> {
  var crossed = Shortlist { width }
  for plan in plans {
    over = plan.then_cross(peak) else continue
    crossed.offer(worth(plan.sketch, plan.moves.size, later), over)
  }

  while not plans.is_empty() {
    // A plan competes only with those that have as many shifts and uses left. Otherwise they'd all
    // spend theirs on the first small gain.
    var kinds = Map<(Int, Int), Shortlist>()
    for plan in plans {
      for move in moves_to_try(plan.sketch, peak) {
        sketch = plan.sketch.after(move, peak) else continue
        rating = worth(sketch, plan.moves.size + 1, later)
        if not crossed.wants(rating) { continue }

        next = Plan { moves: plan.moves + [move], sketch }
        if next.then_cross(peak) is some(over) { crossed.offer(rating, over) }
        promise = rating - cost_to_cross(sketch, peak, later.is_empty())
        edit rivals =
          kinds.get_or_insert((sketch.shifts_left, sketch.uses_left), Shortlist { width })
        if rivals.wants(promise) { rivals.offer(promise, next) }
      }
    }

    plans = kinds.values().flat_map(kind => kind.plans())
  }

  crossed.plans()
}

// At the last peak, every way over with up to this many drops is tried.
const drops_to_try = 3

// The most comfortable crossing after dropping up to `count` of these rooms. The order of the drops
// doesn't change what's left, so only one is tried.
fn Plan.best_by_drops(self, rooms: [Room], count: Size, peak: Mountain) -> Plan? {
  var best = @then_cross(peak)
  if count == 0 { return best }
  for i, room in rooms {
    lighter = @then([:drop(room)], peak) else continue
    found = lighter.best_by_drops(rooms[i + 1..], count - 1, peak) else continue
    if best is not some(other) or found.merit() > other.merit() { best = found }
  }

  best
}

fn Plan.merit(self) -> (Int, Int) { (@sketch.comfort, -@moves.size) }

// Changes the end of a plan for the last peak wherever a few drops would do better. It looks again
// before each move, since the rest of a course is the advice for that position too.
fn with_best_ending(take plan: Plan, start: Plan, peak: Mountain) -> Plan {
  var done = 0
  while done < plan.moves.size {
    so_far = start.then(plan.moves[..done], peak) else panic("a plan's moves are allowed")
    if so_far.best_by_drops(Room.all, drops_to_try, peak) is some(other)
        and other.merit() > plan.merit() {
      plan = other
    }

    done += 1
  }

  plan
}

// Returns the moves of the best plan that was found, as far as its first crossing.
pub fn way_over(voyage: Voyage) -> List<CourseMove> {
  require not voyage.has_arrived()

  ahead = voyage.route.mountains[voyage.crossed..]
  start = Plan { moves: [], sketch: Sketch.of(voyage) }
  var plans: List<Plan> = [start]
  width = plans_to_keep / ahead.size
  for i, peak in ahead { plans = over_peak(plans, peak, ahead[i + 1..], width) }
  if ahead is [last] { return with_best_ending(plans[0], start, last).moves }

  moves = plans[0].moves
  copy moves[..(moves.find(:cross) else panic("a plan crosses every peak")) + 1]
}
