# Reviews

## 2027-01-09, at 6cd0145
**No bug found.**

### What I tried
All of it went through the C interface of a release.
- 13,500 random games of 49 ticks, against a new model of NOTES.md. They had every call, bad ids and
  cells, falls, changing alliances, ranges from 0 to 255, and widths from 1 to 129. Every map, view,
  region, step, goal and refusal agreed.
- Sight on 2,900 more maps, up to 260 cells long, against exact angles. Every cell agreed.
- Maps with no cells, 0 and 255 sides, a walk of 65,534 cells, 200,000 scouts in three cells, range
  255 from a peak and in a bowl, and orders across lakes and rivers on up to 4,096 by 4,096.
- Four games on four threads, four readers of one game, 200,000 ticks with steady memory, running
  out of memory, and README.md's example and demo.

### For the owner to decide
Each of these follows README.md and NOTES.md, but could hurt a player.
1. **`order_to_scout` can send a scout to a cell that its side knows is empty.** On 12 by 1 cells of
   grass, with range 3, Red is at 0 and Blue at 3. After tick 1, order Blue to 11. After tick 9, Blue
   is lost, and Red is watching cell 3. Sending Red to Blue succeeds, with goal 3. Once Red is there,
   order it to 9 and send it to Blue again: that succeeds too, and only cancels its order, though
   Blue has to be in 7 to 11. The ticket asked for Blue's true cell, which would break rule 1. Should
   the call be refused instead? This is the open question in NOTES.md.
2. **An ally's scout is refused as a target until a tick has shown it.** In the ticket's case 4,
   sending Red to Green before tick 1 fails with `no_such_scout`. The ticket keeps that for a target
   that doesn't exist. Is it right for an ally?
3. **An unexplored river can slow hundreds of ticks in a row.** Take 1,024 by 1,024 cells of grass,
   with water at x = 896 in every row but y = 0. One side has 32 scouts with range 16, one at
   (895, 896) and the rest at (0, 1) to (0, 31). Order them all to (1023, 896). While the first walks
   up the bank, 637 ticks take over 50 ms, about 350 ms on average, and the whole walk takes 231 s.
   With the river mapped beforehand it takes 3.4 s. README.md gives the cost of one search, and you've
   said that a tick has no time limit, but it doesn't say that every scout may search in every tick.
   Is that acceptable for a group that's sent to one cell?
4. **A tick that runs out of memory loses the game, even in `fog_TRY`.** With a heap's `limit` set
   just above its size, the tick stops, and the next call gives `fog_HEAP_LOST`. That's Stet's rule,
   and no call saves a game. Does yours need to survive this?

A map that's very narrow and tall also costs more than README.md suggests. With two scouts, a tick
took 4 ms on 1 by 65,535 cells, and 0.13 ms on 65,535 by 1.

I also saw these named gaps, which you've already settled: `add_scout` refuses water that nobody has
seen, and a scout with range 0 waits for ever where no way is mapped.
