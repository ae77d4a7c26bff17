# Throw the Ballroom Overboard

A solitaire for the terminal. Your flying castle has thirty rooms that feed, power and improve one
another, and seven mountains lie ahead, each demanding a lighter load. Before each peak you shift
a room, use two that still work and choose what to drop, keeping the castle balanced over its
balloon. You score whatever comfort arrives. About 60 is a good voyage.

```
  ▁▁▂▂▂▂▂▂▁▁ ▁▁▂▃▃▃▂▂▂▁ ▁▂▃▄▄▄▃▃▂▁ ▁▂▃▄▅▅▃▄▂▁ ▁▂▄▅▆▆▄▄▃▁ ▁▃▄▆▇▆▅▅▃▁ ▁▃▅▇█▇▅▆▄▂
  Molehill   Tea Cosy   Mt Bother  Hat Thief  Mt Regret  Wolf Tooth Sky Spike
  148t  ◄20► 133t  ◄10► 118t   ◄20 105t  ◄10► 87t   ◄20► 73t    ◄4► 55t    20►
▁▃▅▇▇▅▃▁                                                                ▁▃▅▇▇▅▃▁
Music                                                                   Larder
▼ falls                    ▄▄ ▄▄ ▄▄ ▄▄ ▄▄ ▄▄ ▄▄ ▄▄ ▄▄                   6t ♣
Mill                       Nursery █Bedroom █Cellar                     Ballast
▼ falls           ▄▄ ▄▄ ▄▄ ✗ stops █✗ stops █5t    3♥ ▄▄ ▄▄ ▄▄          6t*
Pump              Boiler  █Baths   █Kitchen █Garden  █Tearoom           Cistern
▼ falls  ▄▄ ▄▄ ▄▄ ✗ stops █✗ stops █✗ stops █4t ♣  3♥█3t    7♥ ▄▄ ▄▄ ▄▄ 8t ≈
Theatre █Dining  █Gallery █Ballroom█Dynamo  █Orchard █Library █Study   █Joinery
9t*  10♥█✗ stops █✗ stops █✗ stops █✗ stops █6t   10♥█✗ stops █✗ stops █✗ stops
         Stairs  █Parlour █Crane   █Keep    █Aviary  █Hearth  █Lookout
         1t      █✗ stops █✗ stops █10t   2♥█2t    5♥█5t ▲  2♥█2t*   1♥
 Load 166t → 145t          ▄▄▄▄█████████████████▄▄▄▄      Lean ◄9 → 75►!
 max 148t, 18t over    ▄█·······────●──┼───────······○█▄  calm: ◄20 to 20►
 Comfort 128♥ → 33♥     ▀▀▀█████████████████████████▀▀▀   1 shift, 2 uses left
 Theatre. Needs ϟ power (Mill, Dynamo) and ▲ heat (Boiler). +2♥ beside: Music,
 Gallery.
 u Put on a play in the Theatre: +1♥. More comfort: Dining.
 d Throw the Theatre overboard: -21t, -95♥. Cut off: Mill, Pump, Music. No
 water: Boiler, Baths. No heat: Dynamo, Kitchen, Parlour, Bedroom. No power:
 Crane, Joinery, Ballroom, Gallery, Library, Study. No food: Dining, Nursery.
 d drop  s shift  u use  z undo  c cross  a ask  Tab log  ? rules  n new  q quit
```

## Playing

    stet build      # writes tmp/main
    tmp/main        # plays a random deal
    tmp/main 1      # plays deal 1, as above, which is the same every time

It needs a terminal of at least 80 by 24, and works with NO_COLOR. The arrows or `hjkl` choose a
room, and the screen shows at once what dropping it would cost. The other keys are on the bottom
line, and `?` gives the rules. The log is printed when you quit. Nothing is saved.

`x` throws every stopped room overboard in one move, wherever the cursor is, and spends no shift or
use. If they hold up working rooms, the first `x` previews what would be lost, and a second makes
the move, however soon it comes.

If you've made no move since the last peak, `c` asks before it crosses another, and `y` says yes. Any
other key, `c` included, only closes the question. It doesn't ask for the bare keep, or for the next
step of a course that you're following.

Alt with a letter only answers no to a question, or closes the warning of `x`. A terminal sends it
as Esc and then the letter, so a letter that arrives within 50 ms of Esc is taken for Alt, and
neither key acts. That can also happen to keys typed while the navigator is thinking, and it goes
for any key but a second Esc.

## The navigator
`a` asks for a course over the next peak: numbered steps in the log's words, with every knock-on
loss. Enter there follows it. Each step is readied and previewed as usual, and a line under the
cards names the key that makes it. Any other move, an undo or Esc ends the following. Asking costs
nothing, but the arrival says before how many peaks you asked.

The advice has the later peaks in mind, and scores about 72 on average. **It isn't always the best
possible:** it looks at only some of the ways on, and never swings the Crane. It usually takes a few
hundredths of a second, and up to about 0.6 s after thirty moves of your own before one peak.

Following it all the way scores at least 30 on each of deals 0 to 8999, and on deals 1 to 20 after
any one first drop of your own that leaves at least 60♥. **That floor is checked no further:** on
other deals, or after other moves, it can score less. The check tries every one of those voyages and
takes about five minutes, so it isn't among the everyday tests:

    stet build slow/scores.stet -o tmp/scores && tmp/scores

## What's proved
The proofs are about the game's rules, and the last two about what Alt and `c` can't do. Otherwise
which key does what, the words, and all that's drawn, including the previews, are only tested. It
isn't proved that the program never crashes or hangs.
- Weight and lean are exact sums over the rooms aboard, and each of those is joined to the keep.
- A drop or a shift leaves every other room where it was, unless it touches nothing that's left.
- A room works exactly when each of its supplies traces back to a source, and each giver on the way
  gives the right supply and is within its reach. Once the last source has gone, nothing that needs
  a supply works.
- Each peak brings one shift and two uses, which can't be saved up. The Crane gives two more
  shifts.
- While you have a shift, any room but the keep can go to any free square beside a room that would
  stay up without it, and nowhere else.
- While you have a use, any working room that has one can be used, once before each peak, unless
  it acts on its neighbors and would change none of them. No other use is accepted.
- A use makes no room fall, move, stop, gain weight or lose comfort. The only rooms that it changes
  are next door, and get lighter or more comfortable by the amounts in NOTES.md. Making them lighter
  can unbalance the castle.
- The castle crosses exactly when it's within the card's weight and lean, plus the help of each
  used room that's still working.
- The record of a move lists every room that it makes fall, stop or lose comfort, and every room
  whose help with the peak it loses, with the true totals.
- A drop or a use that the rules allow is made, on the room under the cursor. A shift, if one is
  made, is of the carried room to the cursor.
- A drop, a shift or a use does exactly what was worked out for its preview.
- Undo gives back exactly the castle, shifts, uses and log that you had before the last move. It can
  go on back to the last peak, but never over it.
- The stopped rooms can be dropped together whenever there are any, until you arrive. All of them
  go, and every other room stays where it was, unless it touches nothing that's left.
- That move spends no shift or use, leaves the cursor where it was, and is one move to undo.
- It's made at once if every working room would stay aboard, and otherwise never without a warning
  first. That the warning previews the move, and that you can then go ahead, is only tested.
- You're never stuck: any room but the keep can be dropped, and the bare keep clears any mountain.
- Only rooms that arrive working are scored. Each has its own comfort, plus what balls, plays and
  feasts have added. It has more exactly when it's beside a working room that it likes. How much
  more is only tested.
- Asking the navigator changes nothing in the castle, the shifts, the uses, the log or what can be
  undone, and leaves the cursor where it was.
- Within a deal, only asking changes the count of the peaks at which you asked. Undo doesn't.
- A course's next step always starts from where you are now, and making it gives exactly the castle
  and the log that the course foretold. That you're then led on through the rest of the course is
  only tested.
- A key with Alt never changes the castle or the log, closes a page, puts a room back or ends the
  following. That what the terminal sends for it is read as Alt is only tested.
- Pressing only `c`, however often, takes you over one peak at most, unless only the keep is left.
  Just when `c` asks or crosses, and that `y` then crosses, is only tested.

## What's checked as it runs, or only tested
That each mountain's limit is lower than the last is checked on every deal. That each step of a
course is allowed in its turn, that none is `x`, and that the last crosses the next peak, is checked
whenever a course is made, by playing it out. It's proved that no course escapes that check.

These are only tested, mostly on random voyages beside a plain model of the rules:
- How much comfort a room gains from the neighbors that it likes.
- That a deal starts balanced, with all thirty rooms working and at least 128 comfort.
- That a move's words have the right totals and directions, and each room under the right heading.
- That the screen shows the right load, lean, comfort, limits, cards and marks on the tiles, and
  that each key makes the move that was previewed for it.
- That the figures show, without color, whether you could cross after a drop or a shift.
- That `x` does nothing while a room is carried, and that any other key only closes its warning.
- That every preview is on the screen in full, and that the log then says the same.
- That a room's description names the rooms that supply it, ticks exactly those that it gains
  comfort from, and doesn't offer `x` while the room is carried.
- That the navigator always finds a course, and the same one for the same deal and moves. Its two
  seconds are tested on the slowest position that was found.
- The navigator's scores: its floor of 30 and an average of at least 68 by the slow check above, and
  a few dozen of those voyages in the everyday tests.
- That at the last peak no three drops, with any lift or Ballast left, keep more comfort than its
  course.
- That each step is readied, that the line names a key just while that key would make the step,
  what ends the following, and the count of the peaks at which you asked.
- The ranks, the rules page and the falling rooms, on a few examples.

The model reads the game's own tables of rooms and weather, so it doesn't check those numbers.
