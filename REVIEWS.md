# Reviews

## 2027-01-08, after `x` was added (9508df5)
**No bug found.** Spaces among the keys below are only for reading.

### What was tried
- 302 random voyages through the built program on a terminal, half with NO_COLOR, beside a new model
  of the rules that shares only the table of rooms. It checked the figures, the tiles' marks, the
  previews, the log and the score. They had 2,567 undos, 700 warnings of `x` and 1,556 courses. The
  slowest course took 0.4 s, and no three drops beat any of the 179 over the last peak.
- Following the navigator all the way on deals 0 to 1499. It always arrived, with 68.7 on average.
- `x` twice and four times, then undone, while carrying, while following, and with its warning open
  through resizes from 0 by 0 to 500 by 200.
- Pasted text, odd keys, Ctrl-C, SIGTERM, a closed terminal, no terminal, and deals 0, 4294967295
  and out of range.

### For the owner to decide
None of these breaks a rule, but each could hurt a player.
1. **The navigator can ruin a good voyage.** Following it all the way on deal 395 reaches the last
   peak with 74♥ and arrives with 15. Pressing `d` first and then following it arrives with 65. Its
   floor of 30 is promised only on deals 1 to 20. Of the 1,500, only deal 1491 (27) is also under it.
2. **A doubled `c` crosses two peaks, for good.** Deal 1, `ld hjd lld cc`, crosses Molehill and Tea
   Cosy, and `z` is refused. Whenever the castle suits both peaks, that loses a shift and two uses.
3. **A voyage can end with no question.** Deal 1, `d`, Tab, narrow the terminal to 79 columns, `q`:
   the key that would have closed the log quits, as that screen says it will. Ctrl-C doesn't ask
   either, and prints no log. `n` after arrival discards the finished log, which is never printed.
4. **A doubled `x` passes its own warning.** Deal 1, `ld xx`, typed quickly, goes from 86♥ to 8♥
   before the warning can be read. `z` takes it back.
5. **A one-press `x` doesn't preview its lean.** Deal 2, `lljd x`, goes from ◄8 to ◄21, too far to
   cross. The ticket's case 5 asks for that, and `z` takes it back.

### What's called proved
With these four slips in a scratch copy, all 142 claims were still proved. The program has none of
them, and README.md now calls each of these jobs only tested.
- One press of `x` acts twice, and so loses working rooms with no warning. No claim is about keys.
- The warning of `x` previews nothing, and a second `x` never makes the move.
- A use's preview is left out to make space.
- Making a course's use ends the following.

## 2027-01-08, a second look at the same program (4a404b8)
**No bug found,** though the first point for the owner comes close.

### What was tried
- 16,800 courses on 2,400 deals, through a scratch caller, after up to six moves of the player's own
  at each peak. 1,326 of them had the Crane's shifts to spend. All were allowed, and the advice from
  a random step of each was the rest of it. At the last peak, no three drops beat a course from any
  of its steps. The slowest took 0.5 s, and the longest had 13 steps.
- Following the navigator all the way on deals 1500 to 8999, and asking it after each possible drop
  at each peak of its own voyages on deals 1 to 100.
- In the built program: scrolling a long log, going from one page to another, and README.md's screen.
- Ctrl-Z, a resize and `fg`, while carrying, following, warned, asked to quit and on a course's page.
- The escape sequences of keypads, mice, rxvt, the Linux console and a terminal's replies, many of
  which contain a move's letter. None made a move.
- TERM as dumb, vt100, linux and empty, LC_ALL=C, and redirected input and output, which are refused.

### For the owner to decide
1. **The navigator can advise throwing a good castle away, down to the keep.** That's a worse form
   of the first review's point 1. It isn't counted as a bug because the course shows its losses,
   needn't be the best, and has a floor only when followed all the way on deals 1 to 20. But a player
   would take it to mean that there's no other way over.
   - Deal 1, `lllld a`: the course over the first peak ends "Over Molehill: 10t and 2♥ aboard.", and
     so arrives with 2, the lowest score there is. `lllld hhhhd` and then following it arrives with 59.
   - Deal 3627, with no move of the player's own: it reaches the sixth peak with 101♥, throws away all
     but the keep, and arrives with 6. Dropping the Hearth there and then following it arrives with 74.
   - It's rare. The 7,500 deals average 68.5, with 12 under 30 and three under 10 (3627, 6338, 8782).
2. **A course can have pointless steps.** Deal 1's course above leaves the same bare keep without its
   first two. Another shifted the Dining for 2♥, and then dropped it before the same peak.
3. **Alt with a letter makes a move from behind a page,** since it's read as Esc and then the letter.
   Deal 1, `d`, Tab, Alt-C, crosses Molehill from the log, and `z` is refused. Deal 1, `shhk`, Alt-D,
   drops the Ballroom while its shift is being previewed.
4. **A stopped room still ticks a neighbor that gives it nothing.** Deal 2, `hjjd`, and then the
   Library, which is off, says "+2♥ beside: Study, Hearth ✓."
