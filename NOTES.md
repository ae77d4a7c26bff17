# Notes

## Open questions about the spec
SPEC.md is a brief, so these were decided without the owner.

- **When does the castle have to be balanced?** At each peak. Between peaks it may lean as far as
  it likes, since two drops that balance each other have to be made one at a time.
- **Can a voyage be lost?** No. A castle that's too heavy or lopsided can't cross, and the player
  goes on dropping rooms. The worst ending is to arrive in the bare keep.
- **What does using a room do?** Some rooms help with the next peak, and others make the rooms next
  door lighter or more comfortable. No use scores by itself, since the score is only what arrives.
- **How many rooms can be used?** Two before each peak, of the nine that have a use. SPEC.md's "use
  the ones still working" could mean all of them, which would be an easier game.
- **Does the castle have to get lighter at every peak?** No, only the card's limit does. Lift can
  make up the difference, so deal 4 can cross its last two peaks with the same 65 tons. To force a
  loss each time, there'd have to be less lift, or a rule against it.

## Rules that must always hold
1. The weight and the balance that I'm shown are exact sums over the rooms still attached.
2. A room that's cut off from the keep falls, and no other room does unless I drop it.
3. A room works exactly when all its supplies trace back to a working source. A ring of rooms
   can't keep itself going.
4. I see every knock-on loss before I choose, and the log then tells the same story.
5. I cross a mountain only when the castle is light enough and balanced, and each mountain's limit
   is lower than the last.
6. I'm never stuck: whatever I've done, there's a way to arrive.
7. My score is the comfort of the working rooms that arrive, and nothing else.

## Other rules
- Rooms hold each other through a wall, a floor or a ceiling, but not a corner. One may hang below
  another. The board is nine squares by five.
- The keep can't be dropped or shifted.
- A supply's reach is counted in steps across and up or down, through rooms or open air. A giver
  serves any number of rooms.
- A room that has stopped still weighs as much and holds others up. It starts again when a shift
  brings its supplies back.
- A room gains 2 comfort for each working neighbor that it likes, which doesn't have to like it back.
- A shift goes to any free square where the room is still attached afterwards. Whatever that cuts
  off falls.
- There's one shift and two uses before each peak, in any order among the drops, and they can't be
  saved up. A room is used once at most before a peak, and a use that would change nothing next
  door is refused.
- The Boiler lifts 8 tons, the Dynamo 5 and the Lookout 3, and the Ballast allows 15 more lean each
  way. That lasts until the next peak, and counts only while the room works.
- The Crane gives two more shifts before the next peak, even if it's then dropped.
- The Joinery takes a ton off each neighbor, down to half of its first weight, rounded up. That
  can unbalance the castle, so its preview gives the new lean, with a ! if that's too far.
- A ball adds 2 comfort to each working neighbor that has some of its own, and a play or a feast
  adds 1. A room can gain 4 in all, and keeps it after the host has gone.
- The first mountain is always calm, and every mountain allows a level castle.
- A deal starts with all thirty rooms working, at least 128 comfort and a lean of at most 10.
- While a drop or a shift is previewed, the other tiles are marked as they would be after it, and
  the level's ○ is on the safe stretch only if the castle would then be balanced. If the move
  would lose or regain lift, the new limit is shown too. The tons over are those before the move.
- A preview is never left out to make space. The last log line goes first, then the room's
  description, and then the row of keys. A refusal's words go only if the previews fill that row
  too.
- The arrival retells the move that cost the most comfort, unless that's too long to fit.
- Quitting or dealing again in the middle of a voyage asks first. Ctrl-C doesn't ask, and prints no
  log.
- A terminal under 80 by 24 takes no moves, since it can't show their previews. `q` quits at once.
