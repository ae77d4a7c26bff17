# Notes

## Open questions about the spec
- **What should a carried room tick while it's over a square where it can't be put down?** For now
  it ticks the neighbors that it gains from where it still stands. It could tick none.

## Rules that must always hold
1. The weight and the balance that I'm shown are exact sums over the rooms still attached.
2. A room that's cut off from the keep falls, and no other room does unless I drop it.
3. A room works exactly when all its supplies trace back to a working source. A ring of rooms
   can't keep itself going.
4. I see every knock-on loss before I choose, and the log then tells the same story.
5. I cross a mountain only when the castle is light enough and balanced, and each mountain's limit
   is lower than the last.
6. I'm never stuck: whatever I've done, there's a way to arrive.
7. My score is the comfort of the working rooms that arrive, and nothing else.
8. From any position, every step of the navigator's course is allowed in its turn, and the last
   takes me over the next peak.
9. Following a course gives exactly the log that it showed.
10. Asking never changes my castle, my shifts and uses, or what I can undo.
11. One `z` after `x` gives back exactly the castle and the log that I had before it.
12. `x` never spends a shift or a use.
13. Alt with a letter never changes my castle or my log.
14. Pressing only `c`, however often, takes me over one peak at most, unless only the keep is left.
15. A room's description ticks exactly the neighbors that it gains comfort from.

## Other rules
- Balance counts only at a peak. Between peaks the castle may lean as far as it likes.
- A voyage can't be lost. A castle that's too heavy or lopsided can't cross, and the player goes on
  dropping rooms. The worst ending is to arrive in the bare keep.
- Only the card's limit has to fall at each peak, so lift may spare a sacrifice.
- Nine rooms have a use. Some help with the next peak, and others make the rooms next door lighter
  or more comfortable. No use scores by itself.
- Rooms hold each other through a wall, a floor or a ceiling, but not a corner. One may hang below
  another. The board is nine squares by five.
- The keep can't be dropped or shifted.
- A supply's reach is counted in steps across and up or down, through rooms or open air. A giver
  serves any number of rooms.
- A room that has stopped still weighs as much and holds others up. It starts again when a shift
  brings its supplies back.
- A room gains 2 comfort for each working neighbor that it likes, which doesn't have to like it back.
- A carried room is described, ticks and all, as it would be once put down. Over a square where it
  can't be put down, it's described as it still stands.
- A shift goes to any free square where the room is still attached afterwards. Whatever that cuts
  off falls.
- A shift's words give its columns and then its rows, and leave out a zero: "2 left and 1 up".
- There's one shift and two uses before each peak, in any order among the drops, and they can't be
  saved up. A room is used once at most before a peak, and a use that would change nothing next
  door is refused.
- The Boiler lifts 8 tons, the Dynamo 5 and the Lookout 3, and the Ballast allows 15 more lean each
  way. That lasts until the next peak, and counts only while the room works.
- The Crane gives two more shifts before the next peak, even if it's then dropped.
- The Joinery takes a ton off each neighbor, down to half of its first weight, rounded up. That
  can unbalance the castle, so its preview gives the new lean, with a ! if that's too far.
- A ball adds 2 comfort to each working neighbor that has some of its own, and a play or a feast
  adds 1. A room can gain 4 in all, and keeps it after the host has gone.
- The first mountain is always calm, and every mountain allows a level castle.
- A deal starts with all thirty rooms working, at least 128 comfort and a lean of at most 10.
- While a drop or a shift is previewed, the other tiles are marked as they would be after it, and
  the level's ○ is on the safe stretch only if the castle would then be balanced. If the move
  would lose or regain lift, the new limit is shown too. The tons over are those before the move.
- A preview is never left out to make space. The last log line goes first, then the room's
  description, and then the row of keys. A refusal's words go only if the previews fill that row
  too.
- The arrival retells the move that cost the most comfort, unless that's too long to fit.
- Quitting or dealing again in the middle of a voyage asks first. Ctrl-C doesn't ask, and prints no
  log. Nor does `n` after arrival.
- If no move stands since the last crossing, a `c` that would cross asks first. `y` crosses, and any
  other key, `c` included, only closes the question. There's no question for the bare keep, or when
  crossing is the next step of the course that's being followed.
- Alt with a letter, or with any other key, makes no move, closes no page, puts no room back and
  ends no following. It only answers no to an open question, or closes the warning of `x`.
- A terminal under 80 by 24 takes no moves, since it can't show their previews. `q` quits at once.

### Dropping the stopped rooms
- `x` throws every stopped room overboard as one move, and leaves the cursor where it was. With none
  it's refused. It does nothing while any room is carried, or after arrival.
- An `x` that takes one press has no preview, not even of the lean that it leaves.
- Its log entry lists all the stopped rooms under "Gone", and any working ones that fall with them
  under "Cut off". A room that stops because of that stays aboard until the next `x`.
- If it would cut off a working room, the first `x` only previews it, on the tiles, in the figures
  and in words. A second `x` makes the move, however soon it comes. Any other key just closes the
  preview, and doesn't end the following of a course.
- A stopped room's description ends "x drops the stopped rooms.", unless it's being carried. The row
  of keys doesn't name `x`.

### The navigator
- `a` shows a course over the next peak, in the log's words, with the load, the limit (lift
  included) and the lean at the crossing. It does nothing after arrival, or while the player carries
  a room of their own choosing.
- The same deal and moves always get the same course, within two seconds. So after a course's first
  steps the advice is the rest of it, whether they were followed or made by hand.
- Following it all the way scores at least 30 on each of deals 0 to 8999, and at least 68 on average.
  On deals 1 to 20 it averages at least 55, and scores at least 30 after any one first drop of the
  player's own that leaves at least 60 comfort.
- At the last peak it keeps at least as much comfort as any way over by up to three drops and any
  uses left of the Boiler, Dynamo, Lookout and Ballast. That goes for the rest of a course too.
- Enter on the course's page readies its first step, and each step readies the next. The keys that
  close the other pages close this one, and change nothing.
- A crossing, any other move, an undo or Esc ends the following. An Esc that closes a page or
  answers a question doesn't, and nor does picking up a room.
- While following, the course's page shows the steps that are left, under their first numbers.
- A course never uses `x`, and may have needless steps.
- Only `s` puts down a room that the navigator has picked up. Enter and Space also put down one of
  the player's own choosing.
- `z` and `a` work while a room is carried for the navigator, and Esc puts it back.
- The navigator's line names a key only while that key would make the step. Otherwise it names the
  step's room, or the mountain. It's under the cards, and covers nothing but the highest roofs.
- The arrival says before how many peaks the player asked, if any. A peak counts once, followed or
  not, and undo doesn't uncount it. A new deal starts from none.
