# Reviews

## 2027-01-08, after `x` was added (9508df5)
**No bug found.** Spaces among the keys below are only for reading.

### What was tried
- 302 random voyages through the built program on a terminal, half with NO_COLOR, beside a new model
  of the rules that shares only the table of rooms. It checked the figures, the tiles' marks, the
  previews, the log and the score. They had 2,567 undos, 700 warnings of `x` and 1,556 courses. The
  slowest course took 0.4 s, and no three drops beat any of the 179 over the last peak.
- Following the navigator all the way on deals 0 to 1499. It always arrived, with 68.7 on average.
- `x` twice and four times, then undone, while carrying, while following, and with its warning open
  through resizes from 0 by 0 to 500 by 200.
- Pasted text, odd keys, Ctrl-C, SIGTERM, a closed terminal, no terminal, and deals 0, 4294967295
  and out of range.

### For the owner to decide
None of these breaks a rule, but each could hurt a player.
1. **The navigator can ruin a good voyage.** Following it all the way on deal 395 reaches the last
   peak with 74♥ and arrives with 15. Pressing `d` first and then following it arrives with 65. Its
   floor of 30 is promised only on deals 1 to 20. Of the 1,500, only deal 1491 (27) is also under it.
2. **A doubled `c` crosses two peaks, for good.** Deal 1, `ld hjd lld cc`, crosses Molehill and Tea
   Cosy, and `z` is refused. Whenever the castle suits both peaks, that loses a shift and two uses.
3. **A voyage can end with no question.** Deal 1, `d`, Tab, narrow the terminal to 79 columns, `q`:
   the key that would have closed the log quits, as that screen says it will. Ctrl-C doesn't ask
   either, and prints no log. `n` after arrival discards the finished log, which is never printed.
4. **A doubled `x` passes its own warning.** Deal 1, `ld xx`, typed quickly, goes from 86♥ to 8♥
   before the warning can be read. `z` takes it back.
5. **A one-press `x` doesn't preview its lean.** Deal 2, `lljd x`, goes from ◄8 to ◄21, too far to
   cross. The ticket's case 5 asks for that, and `z` takes it back.

### What's called proved
With these four slips in a scratch copy, all 142 claims were still proved. The program has none of
them, and README.md now calls each of these jobs only tested.
- One press of `x` acts twice, and so loses working rooms with no warning. No claim is about keys.
- The warning of `x` previews nothing, and a second `x` never makes the move.
- A use's preview is left out to make space.
- Making a course's use ends the following.
