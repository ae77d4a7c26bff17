// What a move does to the castle, room by room. The preview and the log are both made from this.
import ./castle { Castle }
import ./rooms { Room }

// A room is in one list at most.
pub data Change {
  gone: List<Room>,
  stopped: List<Room>,
  restarted: List<Room>,
  // These go on working, with less or more comfort.
  dimmed: List<Room>,
  brightened: List<Room>,
  weight_lost: Int,
  comfort_lost: Int,
}

// Whether the change owns up to every room that's worse off.
pub spec fn tells_every_loss(change: Change, before: Castle, after: Castle) -> Bool {
  every room: Room {
    change.gone.has(room) == (before.has(room) and not after.has(room))
      and change.stopped.has(room)
        == (before.works(room) and after.has(room) and not after.works(room))
      and (change.dimmed.has(room)
        == (after.works(room) and after.comfort_of(room) < before.comfort_of(room)))
  }
}

pub fn Change.between(before: Castle, after: Castle) -> Change {
  claim tells_every_loss(result, before, after)
  claim result.weight_lost == before.weight() - after.weight()
  claim result.comfort_lost == before.comfort() - after.comfort()

  // **No hidden cost.** Whatever the reason, a room that loses comfort is named.
  claim every room: Room {
    if after.comfort_of(room) < before.comfort_of(room) {
      result.gone.has(room) or result.stopped.has(room) or result.dimmed.has(room)
    }
  }

  Change {
    gone: Room.all.filter(room => before.has(room) and not after.has(room)),
    stopped: Room.all.filter(
      room => before.works(room) and after.has(room) and not after.works(room)
    ),
    restarted: Room.all.filter(room => after.works(room) and not before.works(room)),
    dimmed: Room.all.filter(
      room => after.works(room) and after.comfort_of(room) < before.comfort_of(room)
    ),
    brightened: Room.all.filter(
      room => before.works(room) and after.comfort_of(room) > before.comfort_of(room)
    ),
    weight_lost: before.weight() - after.weight(),
    comfort_lost: before.comfort() - after.comfort(),
  }
}
