// Deals the castle that a voyage starts with.
import random
import ./castle { Castle }
import ./rooms { Room }
import ./tiles { Tile }

// Every room works in each of these. They give the castle its outline, and the deal rearranges
// them.
const blueprints: List<Castle> = [
  Castle.from_plan([
    "crane    .        .        .        .        .        .        .        hearth",
    "bedroom  .        .        ballast  dining   cellar   .        .        joinery",
    "nursery  .        pump     boiler   kitchen  dynamo   theatre  .        cistern",
    "mill     stairs   ballroom baths    aviary   orchard  garden   study    library",
    ".        gallery  music    larder   keep     parlour  tearoom  lookout  .",
  ]),
  Castle.from_plan([
    ".        .        ballroom .        .        .        larder   .        .",
    ".        ballast  stairs   .        dynamo   .        boiler   cistern  .",
    ".        pump     gallery  dining   library  theatre  bedroom  nursery  .",
    "tearoom  hearth   parlour  kitchen  study    lookout  baths    aviary   music",
    ".        crane    mill     joinery  keep     cellar   garden   orchard  .",
  ]),
  Castle.from_plan([
    ".        .        .        gallery  library  study    .        .        .",
    "mill     .        .        stairs   .        lookout  .        .        nursery",
    "larder   hearth   cistern  aviary   orchard  dynamo   boiler   baths    bedroom",
    "dining   parlour  tearoom  theatre  crane    ballroom ballast  pump     kitchen",
    ".        .        garden   cellar   keep     music    joinery  .        .",
  ]),
  Castle.from_plan([
    ".        crane    .        .        .        .        .        larder   .",
    ".        joinery  .        dining   tearoom  garden   .        hearth   .",
    "theatre  dynamo   .        cellar   parlour  orchard  .        mill     music",
    "library  study    lookout  boiler   pump     aviary   nursery  bedroom  ballroom",
    "gallery  .        cistern  baths    keep     ballast  kitchen  .        stairs",
  ]),
]

const swaps_to_try = 400
const least_comfort = 128
const most_lean = 10

// Whether a castle is fit to set out in.
fn is_magnificent(castle: Castle) -> Bool {
  Room.all.all(room => castle.works(room))
    and castle.comfort() >= least_comfort
    and castle.lean().abs() <= most_lean
}

pub fn deal_castle(edit rng: random.Rng) -> Castle {
  var castle = copy blueprints[rng.below(blueprints.size)]
  for _ in 0..swaps_to_try {
    a = Room.all[rng.below(Room.all.size)]
    b = Room.all[rng.below(Room.all.size)]
    if swapped(castle, a, b) is some(other) and is_magnificent(other) { castle = other }
  }

  castle
}

// Returns none if that would move the keep.
fn swapped(castle: Castle, a: Room, b: Room) -> Castle? {
  var tiles = copy castle.tiles
  tiles[a] = Tile { ..castle.tiles[a], spot: castle.tiles[b].spot }
  tiles[b] = Tile { ..castle.tiles[b], spot: castle.tiles[a].spot }
  Castle.of(tiles)
}
