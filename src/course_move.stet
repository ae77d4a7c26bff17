// The moves that the navigator can advise. It drops rooms one at a time, and never by x.
import ./board { Spot }
import ./rooms { Room }
import ./voyage { Move }

pub type CourseMove = drop(Room) | shift(Room, Spot) | use(Room) | cross

pub fn CourseMove.as_move(self) -> Move {
  match self {
    :drop(room) => :drop(room)
    :shift(room, spot) => :shift(room, spot)
    :use(room) => :use(room)
    :cross => :cross
  }
}
