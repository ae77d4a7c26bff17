# Notes

## Open questions about the spec
SPEC.md is a brief, so these were decided without the owner.

- **When does the castle have to be balanced?** At each peak. Between peaks it may lean as far as
  it likes, since two drops that balance each other have to be made one at a time.
- **Can a voyage be lost?** No. A castle that's too heavy or lopsided can't cross, and the player
  goes on dropping rooms. The worst ending is to arrive in the bare keep.
- **What does using a room do?** Some rooms help with the next peak, and others make the rooms next
  door lighter or more comfortable. No use scores by itself, since the score is only what arrives.

## Rules that must always hold
1. The weight and the balance that I'm shown are exact sums over the rooms still attached.
2. A room that's cut off from the keep falls, and no other room does unless I drop it.
3. A room works exactly when all its supplies trace back to a working source. A ring of rooms
   can't keep itself going.
4. I see every knock-on loss before I choose, and the log then tells the same story.
5. I cross a mountain only when the castle is light enough and balanced, and each mountain demands
   a lighter load than the last.
6. I'm never stuck: whatever I've done, there's a way to arrive.
7. My score is the comfort of the working rooms that arrive, and nothing else.
