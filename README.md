# Throw the Ballroom Overboard

This is a solitaire for the terminal, about deciding what you can do without. Your flying castle has
thirty rooms that feed, power and improve one another. Seven mountains lie ahead, and each demands a
lighter load than the last, so you throw rooms overboard while keeping the castle balanced over its
balloon. You can't lose, but you may arrive with nothing but the keep. Your score is the comfort
that arrives, and about 60 is a good voyage.

## Building and starting it
You need the Stet toolchain, and a terminal of at least 80 columns by 24 rows. The game also works
without color, if you set NO_COLOR.

    stet build      # writes tmp/main
    tmp/main        # plays a random deal
    tmp/main 1      # plays deal 1, which is the same every time

## Your first peak
`tmp/main 1` opens with this screen, and with the cursor on the Ballroom.

```
  ▁▁▂▂▂▂▂▂▁▁ ▁▁▂▃▃▃▂▂▂▁ ▁▂▃▄▄▄▃▃▂▁ ▁▂▃▄▅▅▃▄▂▁ ▁▂▄▅▆▆▄▄▃▁ ▁▃▄▆▇▆▅▅▃▁ ▁▃▅▇█▇▅▆▄▂
  Molehill   Tea Cosy   Mt Bother  Hat Thief  Mt Regret  Wolf Tooth Sky Spike
  148t  ◄20► 133t  ◄10► 118t   ◄20 105t  ◄10► 87t   ◄20► 73t    ◄4► 55t    20►
▁▃▅▇▇▅▃▁                                                                ▁▃▅▇▇▅▃▁
Music                                                                   Larder
4t    4♥                   ▄▄ ▄▄ ▄▄ ▄▄ ▄▄ ▄▄ ▄▄ ▄▄ ▄▄                   6t ♣
Mill                       Nursery █Bedroom █Cellar                     Ballast
6t ϟ              ▄▄ ▄▄ ▄▄ 3t    6♥█5t    8♥█5t    3♥ ▄▄ ▄▄ ▄▄          6t*
Pump              Boiler  █Baths   █Kitchen █Garden  █Tearoom           Cistern
2t ≈     ▄▄ ▄▄ ▄▄ 7t*▲    █8t   12♥█5t*♣  1♥█4t ♣  3♥█3t    7♥ ▄▄ ▄▄ ▄▄ 8t ≈
Theatre █Dining  █Gallery █Ballroom█Dynamo  █Orchard █Library █Study   █Joinery
9t*  10♥█6t    8♥█6t    6♥█18t* 17♥█4t*ϟ    █6t   10♥█8t   12♥█3t    7♥█5t*
         Stairs  █Parlour █Crane   █Keep    █Aviary  █Hearth  █Lookout
         1t      █4t    4♥█5t*     █10t   2♥█2t    5♥█5t ▲  2♥█2t*   1♥
 Load 166t → 148t          ▄▄▄▄█████████████████▄▄▄▄      Lean ◄9 → 9►
 max 148t, 18t over    ▄█·······────●──┼──○────·······█▄  calm: ◄20 to 20►
 Comfort 128♥ → 111♥    ▀▀▀█████████████████████████▀▀▀   1 shift, 2 uses left
 Ballroom. Needs ϟ power (Dynamo) and ♣ food (Kitchen). +2♥ beside: Music,
 Stairs, Gallery ✓, Cellar.
 u Hold a ball in the Ballroom: +4♥. More comfort: Gallery, Baths.
 d Throw the Ballroom overboard: -18t, -17♥.
 Choose a room with the arrow keys, or press ? for the rules.

 d drop  s shift  u use  z undo  c cross  a ask  Tab log  ? rules  n new  q quit
```

The cards at the top are the mountains. The first, Molehill, allows a load of 148 tons and a lean of
20 either way. Each tile of the castle shows its room's weight (t) and comfort (♥). The figures
beside the balloon are the castle's totals, and an arrow shows what dropping the chosen room would
make of them. At 166 tons, you're 18 over.

1. Press `h` three times, to choose the Theatre. The screen previews its drop: three rooms would
   fall with it, fourteen would stop working, and you'd lose 95♥. That's too dear.
2. Press `l` three times, to go back to the Ballroom. It weighs exactly 18 tons, and costs 17♥.
3. Press `u` to hold one last ball there. The Gallery and the Baths gain 4♥ between them, for good.
4. Press `d` to throw the Ballroom overboard. The bottom line now says "cross now!".
5. Press `c` to cross. The log says "Over Molehill: 148t and 115♥ aboard."

Tea Cosy is next, and wants another 15 tons gone.

## The keys
Before each peak you may drop any number of rooms, shift one and use two.

| Key | What it does |
|-|-|
| The arrows, or `h` `j` `k` `l` | They choose a room, and the screen shows what dropping it would cost. |
| `d` | It drops the chosen room. Any room that's then cut off from the keep falls too. |
| `s` | It picks the room up to shift it. Carry it to a free square and press `s` again, or press Esc to put it back. |
| `u` | It uses a room that's marked with a star, for lift, balance, more shifts, less weight or more comfort. |
| `x` | It drops all the rooms that have stopped working, in one move. |
| `z` | It takes back a move, as far back as the last peak. |
| `c` | It crosses the next peak, if the castle is light enough and balanced. |
| `a` | It asks the navigator for a course. |
| Tab and `?` | They show the log and the rules. |
| `n` and `q` | They deal again and quit. The log is printed when you quit, and nothing is saved. |

## Asking the navigator
`a` shows a course over the next peak, as numbered steps in the log's words, with every knock-on
loss. Press Enter there to follow it. Each step is then readied and previewed as usual, and a line
under the cards names the key that makes it. Any other move, an undo or Esc ends the following.
Asking costs nothing, but the arrival says before how many peaks you asked.

The advice has the later peaks in mind, and scores about 72 on average. **It isn't always the best
possible,** since it looks at only some of the ways on, and never swings the Crane. It usually takes
a few hundredths of a second, and up to about 0.6 s after thirty moves of your own before one peak.

Following it all the way scores at least 30 on each of deals 0 to 8999, and at least 68 on average.
It also scores at least 30 on deals 1 to 20 after any one first drop of your own that leaves at
least 60♥. **That floor is checked no further.** On other deals, or after other moves, it can score
less.

## Fine points
`x` works wherever the cursor is, and spends no shift or use. If the stopped rooms hold up working
ones, the first `x` only previews what would be lost. A second `x` makes the move, however soon it
comes, and any other key only closes that warning.

If no move of yours stands since the last peak, `c` asks before it crosses another, and `y` says
yes. Any other key, `c` included, only closes the question. It doesn't ask for the bare keep, or for
the next step of a course that you're following.

Alt with a letter only answers no to a question, or closes the warning of `x`. A terminal sends it
as Esc and then the letter, so a letter that arrives within 50 ms of Esc is taken for Alt, and
neither key acts. That can also happen to keys typed while the navigator is thinking, and it goes
for any key but a second Esc.

## What's proved, and what's only tested
What's proved holds for every deal and every move. The proofs are about the game's rules, and about
what Alt and `c` can't do. Otherwise which key does what, the words, and all that's drawn, including
the previews, are only tested. It isn't proved that the program never crashes or hangs.

Most of the tests play random voyages beside a plain model of the rules. The model reads the game's
own tables of rooms and weather, so it doesn't check those numbers.

    stet prove             # proves the claims
    stet test --scripts    # runs the tests, and plays the built program on a terminal

### The castle and the score
These are proved:
- Weight and lean are exact sums over the rooms aboard, and each of those is joined to the keep.
- A room works exactly when each of its supplies traces back to a source, and each giver on the way
  gives the right supply and is within its reach. Once the last source has gone, nothing that needs
  a supply works.
- Only rooms that arrive working are scored. Each has its own comfort, plus what balls, plays and
  feasts have added. It has more exactly when it's beside a working room that it likes.

It's only tested how much more comfort those neighbors give, and that a deal starts balanced, with
all thirty rooms working and at least 128 comfort.

### Drops, shifts, uses and undo
These are proved:
- A drop or a shift leaves every other room where it was, unless it touches nothing that's left.
- Each peak brings one shift and two uses, which can't be saved up. The Crane gives two more
  shifts.
- While you have a shift, any room but the keep can go to any free square beside a room that would
  stay up without it, and nowhere else.
- While you have a use, any working room that has one can be used, once before each peak, unless
  it acts on its neighbors and would change none of them. No other use is accepted.
- A use makes no room fall, move, stop, gain weight or lose comfort. The only rooms that it changes
  are next door, and get lighter or more comfortable by the amounts in NOTES.md. Making them lighter
  can unbalance the castle.
- A drop or a use that the rules allow is made, on the room under the cursor. A shift, if one is
  made, is of the carried room to the cursor.
- Undo gives back exactly the castle, shifts, uses and log that you had before the last move. It can
  go on back to the last peak, but never over it.

### Dropping the stopped rooms
These are proved:
- The stopped rooms can be dropped together whenever there are any, until you arrive. All of them
  go, and every other room stays where it was, unless it touches nothing that's left.
- That move spends no shift or use, leaves the cursor where it was, and is one move to undo.
- It's made at once if every working room would stay aboard, and otherwise never without a warning
  first.

It's only tested that the warning previews the move, that you can then go ahead, that any other key
only closes it, and that `x` does nothing while a room is carried.

### Crossing a peak
These are proved:
- The castle crosses exactly when it's within the card's weight and lean, plus the help of each
  used room that's still working.
- You're never stuck. Any room but the keep can be dropped, and the bare keep clears any mountain.
- Pressing only `c`, however often, takes you over one peak at most, unless only the keep is left.

It's only tested just when `c` asks or crosses, and that `y` then crosses. That each mountain's
limit is lower than the last is checked on every deal, as the game runs.

### The previews, the log and the screen
These are proved:
- A drop, a shift or a use does exactly what was worked out for its preview.
- The record of a move lists every room that it makes fall, stop or lose comfort, and every room
  whose help with the peak it loses, with the true totals.

These are only tested:
- A move's words have the right totals and directions, and each room is under the right heading.
- Every preview is on the screen in full, each key makes the move that was previewed for it, and the
  log then says the same.
- The screen shows the right load, lean, comfort, limits, cards and marks on the tiles.
- The figures show, without color, whether you could cross after a drop or a shift.
- A room's description names the rooms that supply it, ticks exactly those that it gains comfort
  from, and doesn't offer `x` while the room is carried.
- The ranks, the rules page and the falling rooms are right, on a few examples.

### Alt
It's proved that a key with Alt never changes the castle or the log, closes a page, puts a room back
or ends the following. It's only tested that what the terminal sends for it is read as Alt.

### The navigator
These are proved:
- Asking changes nothing in the castle, the shifts, the uses, the log or what can be undone, and
  leaves the cursor where it was.
- Within a deal, only asking changes the count of the peaks at which you asked. Undo doesn't.
- No step of a course is `x`.
- A course's next step always starts from where you are now, and making it gives exactly the castle
  and the log that the course foretold.

Whenever a course is made, the game plays it out, to check that each step is allowed in its turn and
that the last crosses the next peak. It's proved that no course escapes that check.

These are only tested:
- The navigator always finds a course, and the same one for the same deal and moves. That it answers
  within two seconds is tested on the slowest position that was found.
- At the last peak no three drops, with any lift or Ballast left, keep more comfort than its course.
- You're led on through the rest of a course, each step is readied, and the line names a key just
  while that key would make the step.
- The following ends when it should, and the count of the peaks at which you asked is right.
- It scores as promised above. The everyday tests play only a few dozen of those voyages. This check
  plays them all, and takes about five minutes:

      stet build slow/scores.stet -o tmp/scores && tmp/scores
