// The row of mountain cards, and what each demands of the castle.
import random

// The lean that the castle may have at a peak. An upright castle suits any weather.
pub table Weather | title: Str  | least_lean: i8 | most_lean: i8 {
  calm            | "calm"      | -20            | 20
  gusts           | "gusts"     | -10            | 10
  gorge           | "a gorge"   | -4             | 4
  west_wind       | "west wind" | -20            | 0
  east_wind       | "east wind" | 0              | 20
}

// In tons. No limit is below the heaviest single room.
pub type Limit = Int where 20 <= it <= 200

pub data Mountain { name: Text, limit: Limit, weather: Weather }

pub type Route { pub readonly mountains: List<Mountain> }
  // Each mountain demands a lighter load than the one before.
  claim every i in 1..@mountains.size { @mountains[i].limit < @mountains[i - 1].limit }

pub fn Route.of(take mountains: List<Mountain>) -> Route? {
  for i in 1..mountains.size {
    if mountains[i].limit >= mountains[i - 1].limit { return none }
  }

  Route { mountains }
}

const usual_limits: [Int] = [150, 134, 118, 102, 86, 70, 55]
const max_jitter = 3

// One of each row goes on a card, so the names grow grimmer along the way.
const names: [[Str; 3]] = [
  ["Molehill", "Mild Tor", "The Bump"],
  ["Sheep Fell", "Old Nob", "Tea Cosy"],
  ["Goat Crag", "The Elbow", "Mt Bother"],
  ["Grey Aunt", "The Anvil", "Hat Thief"],
  ["Crow Pike", "Mt Regret", "The Bishop"],
  ["Wolf Tooth", "Bad Idea", "The Needle"],
  ["Sky Spike", "Mt Dread", "Last Straw"],
]

pub fn Route.deal(edit rng: random.Rng) -> Route {
  var weathers: List<Weather> = [:gusts, :gusts, :gorge, :west_wind, :east_wind, :calm]
  rng.shuffle(edit weathers)

  // The first crossing is always calm, to learn on.
  weathers.insert(0, :calm)

  var mountains = List<Mountain>()
  for i, usual in usual_limits {
    limit = usual + rng.between(-max_jitter, max_jitter)
    mountains.push(Mountain { name: names[i][rng.below(3)], limit, weather: weathers[i] })
  }

  Route.of(mountains) else panic("the usual limits are too close together")
}

test "a route has to get lighter all the way" {
  limit = each(99, 100, 101)
  route = Route.of([
    Mountain { name: "Low", limit: 100, weather: :calm },
    Mountain { name: "High", limit, weather: :calm },
  ])

  expect (route is not none) == (limit == 99)
}

test "any deal has seven cards, with names that fit on them" (seed: u32) {
  var rng = random.new(seed)
  mountains = Route.deal(edit rng).mountains
  expect mountains.size == 7 and mountains[0].weather == :calm
  expect mountains.all(mountain => mountain.name.size <= 10)
}
