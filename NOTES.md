# Notes

## Open questions
None.

## Rules that must always hold
1. Nothing that neither I nor an ally saw, suffered or found, such as a rival's move or fall, changes
   what I'm told or how my scouts walk. No field of my map, view, regions or goals holds any of it.
2. A stale marker disappears when I or an ally see its cell empty, and not before, unless we find
   that rival somewhere else, or I learn that it has fallen.
3. A rival's true cell, alive or fallen, is always inside the region that I'm told it could be in.
4. I see every piece in a cell that I or an ally can see into, where it really is, and no other. One
   that's removed stays in my view until the next tick.
5. The ground on my map is the real ground, and I never forget it.
6. No scout moves more than one cell in a tick, enters water or climbs a cliff.
7. Nobody learns more by having a wider screen.
8. Beyond the eight cells around me, I see nothing on the far side of an unbroken barrier that's
   taller than both my scout and what's there, whichever way it runs. Cells that touch at a corner
   leave no gap.
9. From the same spot, a longer range never sees less.
10. Ground that stays hidden from me never changes what I see.
11. No order, removal, alliance or map crashes or hangs my game, whatever bytes its tiles hold,
    unless memory runs out.
12. If my map shows a walkable way of n steps over mapped ground, my scout with range 0 arrives
    within n ticks, unless I give it another order or it's removed.
13. Each step is the first of a shortest route on my own map.
14. I'm told that a scout has fallen only if it has, and in the cell where it fell. Once I'm told, it
    never comes back to life.

## Other rules
README.md gives the rest.

Movement
- A scout steps north, east, south or west, and every kind of dry ground takes one tick. A difference
  in height of more than 2 m is a cliff.
- Scouts may share a cell, since being blocked by an unseen rival would reveal it.
- A scout keeps to its route until that's seen to be blocked, and then plans again. If it gives up,
  it stops where it is.
- Which of several shortest routes a scout takes may depend on its own side's other scouts that have
  the same goal. An ally's scouts affect it only by what they add to the map.
- A scout that waits for ground to be mapped keeps its goal. A new one may spend a tick looking, and
  one with a range of 0 waits until someone else has seen the next cell.
- A scout with a range of 0 chooses its route over mapped ground afresh in each tick, even where
  unexplored ground might offer a shorter one. Its own cell and its goal have to be mapped too, and
  ground from allies counts.

Adding a scout
- A scout's number only has to be unique on its side. Rivals who see the scout see its number.
- A new scout looks around, and can be seen, from the next tick. Until then, `order_to_scout` takes
  it as a target for its own side, but not for an ally.

Sight
- A scout is 2 m tall, with its eyes at the top, and trees are 6 m.
- A cell that's dx and dy away is in range if dx² + dy² ≤ range² + range. Height doesn't extend that
  circle, and the range decides nothing else.
- A scout always watches its own cell and, with a range of 1 or more, the eight around it.
- To work out whether it sees any other cell in range, the target, draw the cells as squares:
  1. The *climb* to a point in a cell is its height above the scout's eyes, divided by the larger of
     that cell's |dx| and |dy|. It's negative for a point below the eyes.
  2. Find the climb to the target's treetops, or if it has none, to 2 m above its ground.
  3. Shade every other cell, apart from the scout's, whose top has a greater climb than that. Its
     top is its treetops, or else its ground or water. An equal climb isn't shaded.
  4. The target is seen if some straight line from the middle of the scout's square gets into any
     part of the target's square without touching a shaded one, even at a corner.
- So cover has to hide the whole of a cell. On flat ground, from (0, 0), a tree at (2, 1) hides
  (4, 2). It doesn't hide (3, 1), since the line to (3, 0.55) misses the tree's square.
- A forest cell is watched only from that cell or the eight around it. From further off, its ground
  is mapped, but it shows no pieces and clears no marker.
- Sight isn't always mutual.

Markers and regions
- A region isn't redrawn for what's learned later, such as a river that's found after it has passed.
  It may be too large, and never too small.
- A scout that a side has never seen or been told of has no region.

Alliances
- When an alliance ends, each side keeps all that it was given. A former ally's scouts then become
  rivals like any others.
- An ally's ally shares nothing, since a side passes on only what its own scouts saw.
- If only one of two new allies knows of a rival, the other takes over its region as it is, whatever
  that side watched earlier.

Falls
- From the call that removes a scout, `order`, `goal` and `remove_scout` refuse it with
  `no_such_scout`, and so does `order_to_scout` if it's the one to send. `add_scout` refuses it with
  `number_in_use`.
- Remains block neither sight nor steps, and may share a cell.
- A side learns of a fall by watching its cell even if it never saw the scout alive. Until it learns,
  it's told just what it would be if the scout had halted there.
- News of a side's own fall, or an ally's, maps no ground, and clears no other scout's marker.
- For a fall that a side only heard of, a new ally gets the sighting and the region that the side's
  own scouts would have had.
