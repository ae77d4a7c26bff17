# Throw the Ballroom Overboard

A solitaire for the terminal. Your flying castle has thirty rooms that feed, power and improve one
another, and seven mountains lie ahead, each demanding a lighter load. Before each peak you shift
a room, use two that still work and choose what to drop, keeping the castle balanced over its
balloon. You score whatever comfort arrives. About 60 is a good voyage.

```
  ▁▁▂▂▂▂▂▂▁▁ ▁▁▂▃▃▃▂▂▂▁ ▁▂▃▄▄▄▃▃▂▁ ▁▂▃▄▅▅▃▄▂▁ ▁▂▄▅▆▆▄▄▃▁ ▁▃▄▆▇▆▅▅▃▁ ▁▃▅▇█▇▅▆▄▂
  Molehill   Tea Cosy   Mt Bother  Hat Thief  Mt Regret  Wolf Tooth Sky Spike
  148t  ◄20► 133t  ◄10► 118t   ◄20 105t  ◄10► 87t   ◄20► 73t    ◄4► 55t    20►
▁▃▅▇▇▅▃▁                                                                ▁▃▅▇▇▅▃▁
Music                                                                   Larder
▼ falls                    ▄▄ ▄▄ ▄▄ ▄▄ ▄▄ ▄▄ ▄▄ ▄▄ ▄▄                   6t ♣
Mill                       Nursery █Bedroom █Cellar                     Ballast
▼ falls           ▄▄ ▄▄ ▄▄ ✗ stops █✗ stops █5t    3♥ ▄▄ ▄▄ ▄▄          6t*
Pump              Boiler  █Baths   █Kitchen █Garden  █Tearoom           Cistern
▼ falls  ▄▄ ▄▄ ▄▄ ✗ stops █✗ stops █✗ stops █4t ♣  3♥█3t    7♥ ▄▄ ▄▄ ▄▄ 8t ≈
Theatre █Dining  █Gallery █Ballroom█Dynamo  █Orchard █Library █Study   █Joinery
9t*  10♥█✗ stops █✗ stops █✗ stops █✗ stops █6t   10♥█✗ stops █✗ stops █✗ stops
         Stairs  █Parlour █Crane   █Keep    █Aviary  █Hearth  █Lookout
         1t      █✗ stops █✗ stops █10t   2♥█2t    5♥█5t ▲  2♥█2t*   1♥
 Load 166t → 145t          ▄▄▄▄█████████████████▄▄▄▄      Lean ◄9 → 75►!
 max 148t, 18t over    ▄█·······────●──┼───────······○█▄  calm: ◄20 to 20►
 Comfort 128♥ → 33♥     ▀▀▀█████████████████████████▀▀▀   1 shift, 2 uses left
 Theatre. Needs ϟ power (Mill, Dynamo) and ▲ heat (Boiler). +2♥ beside: Music,
 Gallery.
 u Put on a play in the Theatre: +1♥. More comfort: Dining.
 d Throw the Theatre overboard: -21t, -95♥. Cut off: Mill, Pump, Music. No
 water: Boiler, Baths. No heat: Dynamo, Kitchen, Parlour, Bedroom. No power:
 Crane, Joinery, Ballroom, Gallery, Library, Study. No food: Dining, Nursery.
 d drop  s shift  u use  z undo  c cross  Tab log  ? rules  n new  q quit
```

## Playing

    stet build      # writes tmp/main
    tmp/main        # plays a random deal
    tmp/main 1      # plays deal 1, as above, which is the same every time

It needs a terminal of at least 80 by 24, and works with NO_COLOR. The arrows or `hjkl` choose a
room, and the screen shows at once what dropping it would cost. The other keys are on the bottom
line, and `?` gives the rules. The log is printed when you quit. Nothing is saved.

## What's proved
- Weight and lean are exact sums over the rooms aboard, and each of those is joined to the keep.
- A drop or a shift leaves every other room where it was, unless it touches nothing that's left.
- A room works exactly when each of its supplies traces back to a source. Once the last source has
  gone, nothing that needs a supply works.
- The record of a move lists every room that it makes fall, stop or lose comfort, and every room
  whose help with the peak it loses. Confirming a drop or a shift gives just the voyage that was
  previewed.
- The castle crosses exactly when it's within the card's weight and lean, plus the help of the
  rooms in use. If none of those still works, there's no help.
- You're never stuck: any room but the keep can be dropped, and the bare keep clears any mountain.
- Undo never goes back over a peak, and only rooms that arrive working are scored.

## What's checked as it runs, or only tested
That each mountain's limit is lower than the last is checked on every deal. These are only tested:
- How far a supply reaches and how much comfort each room has, against a plain model.
- What each use does, and how many shifts and uses there are.
- That a deal starts balanced, with all thirty rooms working.
- The words, the screen and the keys, including that the log says what the preview did.
