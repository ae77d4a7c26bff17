// The thirty room tiles, and how they feed, power and improve one another.

pub type Supply = water | heat | power | food

// In tons.
pub type Weight = Int where 1 <= it <= 20

// A room that needs nothing and gives something is a source. `reach` is how many steps across the
// board its supply carries.
pub table Room | title: Str | weight: Weight | comfort: u8 | needs: [Supply] | gives: Supply?
    | reach: u8 {
  keep     | "Keep"     | 10 | 2  | []              | none   | 0
  cistern  | "Cistern"  | 8  | 0  | []              | :water | 4
  mill     | "Mill"     | 6  | 0  | []              | :power | 3
  larder   | "Larder"   | 6  | 0  | []              | :food  | 3
  hearth   | "Hearth"   | 5  | 2  | []              | :heat  | 2
  boiler   | "Boiler"   | 7  | 0  | [:water]        | :heat  | 4
  dynamo   | "Dynamo"   | 4  | 0  | [:heat]         | :power | 4
  pump     | "Pump"     | 2  | 0  | [:power]        | :water | 3
  garden   | "Garden"   | 4  | 3  | [:water]        | :food  | 2
  kitchen  | "Kitchen"  | 5  | 1  | [:water, :heat] | :food  | 4
  crane    | "Crane"    | 5  | 0  | [:power]        | none   | 0
  joinery  | "Joinery"  | 5  | 0  | [:power]        | none   | 0
  ballast  | "Ballast"  | 6  | 0  | []              | none   | 0
  lookout  | "Lookout"  | 2  | 1  | []              | none   | 0
  stairs   | "Stairs"   | 1  | 0  | []              | none   | 0
  ballroom | "Ballroom" | 18 | 15 | [:power, :food] | none   | 0
  theatre  | "Theatre"  | 9  | 10 | [:power, :heat] | none   | 0
  music    | "Music"    | 4  | 4  | [:heat]         | none   | 0
  gallery  | "Gallery"  | 6  | 6  | [:power]        | none   | 0
  library  | "Library"  | 8  | 8  | [:power]        | none   | 0
  study    | "Study"    | 3  | 3  | [:power]        | none   | 0
  dining   | "Dining"   | 6  | 8  | [:food, :heat]  | none   | 0
  cellar   | "Cellar"   | 5  | 3  | []              | none   | 0
  tearoom  | "Tearoom"  | 3  | 5  | [:water, :food] | none   | 0
  parlour  | "Parlour"  | 4  | 4  | [:heat]         | none   | 0
  bedroom  | "Bedroom"  | 5  | 6  | [:heat]         | none   | 0
  nursery  | "Nursery"  | 3  | 4  | [:food, :heat]  | none   | 0
  baths    | "Baths"    | 8  | 10 | [:water, :heat] | none   | 0
  aviary   | "Aviary"   | 2  | 3  | [:food]         | none   | 0
  orchard  | "Orchard"  | 6  | 6  | [:water]        | none   | 0
}

// The comfort that a room gains from each working neighbor that it likes.
pub const neighbor_bonus = 2

pub table likes(room: Room) -> [Room] {
  :ballroom => [:music, :stairs, :gallery, :cellar]
  :theatre  => [:music, :gallery]
  :music    => [:aviary, :parlour]
  :gallery  => [:stairs, :library]
  :library  => [:study, :hearth]
  :study    => [:library, :lookout]
  :dining   => [:kitchen, :cellar]
  :tearoom  => [:garden, :orchard]
  :parlour  => [:hearth, :tearoom]
  :bedroom  => [:baths, :nursery]
  :nursery  => [:bedroom, :aviary]
  :baths    => [:boiler, :bedroom]
  :aviary   => [:orchard, :lookout]
  :orchard  => [:garden, :aviary]
  else      => []
}

// What a working room can be used for. The first three help only with the next peak, and the last
// two change the rooms next door for good.
pub type Use = lift(u8) | steady(u8) | hoist(u8) | plane | cheer(u8)

pub table use_of(room: Room) -> Use? {
  :boiler   => :lift(8)
  :dynamo   => :lift(5)
  :lookout  => :lift(3)
  :ballast  => :steady(15)
  :crane    => :hoist(2)
  :joinery  => :plane
  :kitchen  => :cheer(1)
  :theatre  => :cheer(1)
  :ballroom => :cheer(2)
  else      => none
}

// The comfort that a room has gained from the parties next door.
pub const max_cheer = 4
pub type Cheer = Int where 0 <= it <= max_cheer

expect Room.all.size == 30

test "every supply has a source, and a room that needs it" {
  supply = each(Supply.all)
  expect Room.all.any(room => room.gives == supply and room.needs.is_empty())
  expect Room.all.any(room => room.needs.has(supply))
}

test "a room has a reach only if it gives something, and doesn't like itself" {
  room = each(Room.all)
  expect (room.reach > 0) == (room.gives is not none)
  expect not likes(room).has(room)
}
