# Reviews

## 2027-01-09, at 6cd0145
**No bug found.**

### What I tried
All of it went through the C interface of a release.
- 13,500 random games of 49 ticks, against a new model of NOTES.md. They had every call, bad ids and
  cells, falls, changing alliances, ranges from 0 to 255, and widths from 1 to 129. Every map, view,
  region, step, goal and refusal agreed.
- Sight on 2,900 more maps, up to 260 cells long, against exact angles. Every cell agreed.
- Maps with no cells, 0 and 255 sides, a walk of 65,534 cells, 200,000 scouts in three cells, range
  255 from a peak and in a bowl, and orders across lakes and rivers on up to 4,096 by 4,096.
- Four games on four threads, four readers of one game, 200,000 ticks with steady memory, running
  out of memory, and README.md's example and demo.

### For the owner to decide
Each of these follows README.md and NOTES.md, but could hurt a player.
1. **`order_to_scout` can send a scout to a cell that its side knows is empty.** On 12 by 1 cells of
   grass, with range 3, Red is at 0 and Blue at 3. After tick 1, order Blue to 11. After tick 9, Blue
   is lost, and Red is watching cell 3. Sending Red to Blue succeeds, with goal 3. Once Red is there,
   order it to 9 and send it to Blue again: that succeeds too, and only cancels its order, though
   Blue has to be in 7 to 11. The ticket asked for Blue's true cell, which would break rule 1. Should
   the call be refused instead? This is the open question in NOTES.md.
2. **An ally's scout is refused as a target until a tick has shown it.** In the ticket's case 4,
   sending Red to Green before tick 1 fails with `no_such_scout`. The ticket keeps that for a target
   that doesn't exist. Is it right for an ally?
3. **An unexplored river can slow hundreds of ticks in a row.** Take 1,024 by 1,024 cells of grass,
   with water at x = 896 in every row but y = 0. One side has 32 scouts with range 16, one at
   (895, 896) and the rest at (0, 1) to (0, 31). Order them all to (1023, 896). While the first walks
   up the bank, 637 ticks take over 50 ms, about 350 ms on average, and the whole walk takes 231 s.
   With the river mapped beforehand it takes 3.4 s. README.md gives the cost of one search, and you've
   said that a tick has no time limit, but it doesn't say that every scout may search in every tick.
   Is that acceptable for a group that's sent to one cell?
4. **A tick that runs out of memory loses the game, even in `fog_TRY`.** With a heap's `limit` set
   just above its size, the tick stops, and the next call gives `fog_HEAP_LOST`. That's Stet's rule,
   and no call saves a game. Does yours need to survive this?

A map that's very narrow and tall also costs more than README.md suggests. With two scouts, a tick
took 4 ms on 1 by 65,535 cells, and 0.13 ms on 65,535 by 1.

I also saw these named gaps, which you've already settled: `add_scout` refuses water that nobody has
seen, and a scout with range 0 waits for ever where no way is mapped.

## 2027-01-09, at 93e239e
**No bug found.** This looks where the review above didn't. Its four questions still stand.

### What I tried
All of it went through the C interface of a release.
- Sight built from known answers: 1,500 slits between pillars, at range 255 in every direction. They
  were as narrow as the grid allows, and 300 had no width at all. Every cell agreed with exact angles.
- 1,500 trips through unexplored mazes and rough ground. Each scout arrived just when there was a
  way, and gave up otherwise. A scout with range 0 then reached its remains, in no more ticks.
- 1,000 scripted games, compared byte for byte. They were the same in separate processes, in
  `fog_TRY` with two allocators, on a 16 KB fiber and in a shared object, with the world moved in
  memory after every tick. Valgrind found no error or leak in 100 of them. The header works in C++.
- The last two tickets' promises to old callers. The releases from before each gave the same answers
  in those games, and a busy game runs no more instructions now.
- A map of 65,535 by 8,200 cells, which took 14 GB. Also 65,536 scouts with awkward numbers, sight
  times on 16 kinds of terrain, alliances that change in every tick, a busy game of 15,000 ticks, and
  one in which 2,000 scouts fall and are replaced.

### For the owner to decide
1. **A goal that's none can hold a hidden rival's position.** Take 200 by 200 cells of grass, with 2
   sides and range 3. Add Red 1 at (2, 3), Blue 1 and Blue 2 at (77, 120), and Red 2 at (3, 5). Tick
   twice, add Red 3 at (2, 2), and call `goal` for it. `is_some` is false, as it should be, but
   `value` is (76, 121), next to Blue, which Red has never seen. With Blue at (165, 160) it's
   (164, 161). That's with `cc -O2`, and other callers will get other bytes. In random play, 7% of
   such goals held a coordinate from the rival's corner. README.md warns that `value` "may hold bytes
   from earlier calls", so I didn't count it as a bug. But fog.h doesn't, and a server that always
   sends `is_some`, `x` and `y` would give rivals away. Should `value` be zero?
2. **Smooth ground makes long sight much slower than README.md says.** Its table gives 500 ms a tick
   for 8 sides of 32 with range 255 on 1,024 by 1,024, and it names only routes and new alliances as
   making a tick slower. On the hills of hosts/c/load.c I measured 0.6 s. Flat grass took 1.2 s, and
   one wide valley, of height |y - 512| × 500 / 1024, took 4.2 s. You've said that a tick has no time
   limit, but also that range 255 must stay usable. Is that?
3. **A call that only reads can lose the game too.** README.md warns just of calls that change one.
   Take 1,024 by 1,024 cells of grass, with 2 sides and range 3, in a heap whose `limit` is 64 MB. Red
   is at (0, 0) and Blue at (3, 0), and after tick 1 Blue is ordered to (11, 0). The next 2,100 ticks
   all fit. `possible_cells` for Blue then needs 16 MB and runs out, and the next tick gives
   `fog_HEAP_LOST`. If that call is given a heap of its own, the game survives. Should README.md say so?
4. **Steering a step at a time can be a hundred times slower than one long order.** On 1,024 by 1,024
   cells of grass, 256 scouts with range 3 walk east in 0.4 ms a tick under one order. Ordered to the
   next cell in every tick, as a held key would do, they take 39 ms. Will your game steer that way?
