# Notes

## Rules that must always hold
1. The weight and the balance that I'm shown are exact sums over the rooms still attached.
2. A room that's cut off from the keep falls, and no other room does unless I drop it.
3. A room works exactly when all its supplies trace back to a working source. A ring of rooms
   can't keep itself going.
4. I see every knock-on loss before I choose, and the log then tells the same story.
5. I cross a mountain only when the castle is light enough and balanced, and each mountain's limit
   is lower than the last.
6. I'm never stuck: whatever I've done, there's a way to arrive.
7. My score is the comfort of the working rooms that arrive, and nothing else.
8. From any position, every step of the navigator's course is allowed in its turn, and the last
   takes me over the next peak.
9. Following a course gives exactly the log that it showed.
10. Asking never changes my castle, my shifts and uses, or what I can undo.
11. One `z` after `x` gives back exactly the castle and the log that I had before it.
12. `x` never spends a shift or a use.
13. Alt with a letter never changes my castle or my log.
14. Pressing only `c`, however often, takes me over one peak at most, unless only the keep is left.
15. A room's description ticks exactly the neighbors that it gains comfort from.

## Other rules
These are the ones that neither SPEC.md nor README.md gives.

### The castle and the mountains
- The board is nine squares by five. Rooms hold each other through a wall, a floor or a ceiling, but
  not a corner, and one may hang below another.
- A supply's reach is counted in steps across and up or down, through rooms or open air. A giver
  serves any number of rooms.
- A room that has stopped still weighs as much and holds others up. It starts again when a shift
  brings its supplies back.
- A room gains 2 comfort for each working neighbor that it likes, which doesn't have to like it back.
- Balance counts only at a peak. Between peaks the castle may lean as far as it likes.
- A deal starts with a lean of at most 10. Its first mountain is calm, and every mountain allows a
  level castle.
- Only the card's limit has to fall at each peak, so lift may spare a sacrifice.

### Uses
Nine rooms have a use, and no use scores by itself. Uses, shifts and drops may come in any order.
- The Boiler lifts 8 tons, the Dynamo 5 and the Lookout 3, and the Ballast allows 15 more lean each
  way, until the next peak.
- The Crane's shifts stay even if it's then dropped.
- The Joinery takes a ton off each neighbor, down to half of its first weight, rounded up.
- A ball in the Ballroom adds 2 comfort to each working neighbor that has some of its own, and a play
  in the Theatre or a feast in the Kitchen adds 1. A room can gain 4 in all, and keeps it after the
  host has gone.

### Previews and words
- While a drop, a shift or a warned `x` is previewed, the other tiles are marked as they would be
  after it, and the level's ○ is on the safe stretch only if the castle would then be balanced. If
  the move would lose or regain lift, the new limit is shown too. The tons over are those before it.
- The Joinery's preview gives any new lean, with a ! if that's too far. An `x` that takes one press
  has no preview, not even of the lean.
- A carried room is described, ticks and all, as it would be once put down. Over a square where it
  can't be put down, it's described and ticked as it still stands.
- A stopped room's description ends "x drops the stopped rooms.", unless it's being carried.
- A shift's words give its columns and then its rows, and leave out a zero: "2 left and 1 up".
- The words for `x` list the stopped rooms under "Gone", and any working ones that fall with them
  under "Cut off". A room that stops because of that stays aboard until the next `x`.
- A preview is never left out to make space. The last log line goes first, then the room's
  description, and then the row of keys. A refusal's words go only if the previews fill that row
  too.
- The arrival retells the move that cost the most comfort, unless that's too long to fit.

### Keys
- `x` is refused if no room has stopped. `x` and `a` do nothing after arrival, or while the player
  carries a room of their own choosing.
- Enter and Space put down a room as `s` does, unless the navigator picked it up. `z` and `a` work
  while a room is carried for the navigator.
- Quitting or dealing again in the middle of a voyage asks first. Ctrl-C doesn't ask, and prints no
  log. Nor does `n` after arrival.
- A terminal under 80 by 24 takes no moves, since it can't show their previews. `q` quits at once.

### The navigator
- A course's page gives the load, the limit (lift included) and the lean at the crossing. While the
  course is followed, the page shows the steps that are left, under their first numbers.
- After a course's first steps the advice is the rest of it, whether they were followed or made by
  hand. So what README.md promises of the last peak goes for the rest of a course too.
- A course may have needless steps.
- Following it all the way on deals 1 to 20 averages at least 55.
- The following ends at the crossing. It goes on after picking up a room, and after a key that only
  closes a page, a question or the warning of `x`, even if that's Esc.
- When the navigator's line can't name a key, it names the step's room, or the mountain. It covers
  nothing but the highest roofs.
- A peak counts once in the arrival's record of asking, whether its course was followed or not. A new
  deal starts from none, and with none the arrival doesn't mention it.
