# Notes

## Open questions
None.

## Rules that must always hold
1. My view never changes because of something that neither I nor an ally saw or suffered.
2. A stale marker disappears when I or an ally see its cell empty, and not before, unless we find
   that rival somewhere else, or I learn that it has fallen.
3. A rival's true cell, alive or fallen, is always inside the region that I'm told it could be in.
4. I see every piece in a cell that I or an ally can see into, where it really is, and no other. One
   that's removed stays in my view until the next tick.
5. The ground on my map is the real ground, and I never forget it.
6. No scout moves more than one cell in a tick, enters water or climbs a cliff.
7. Nobody learns more by having a wider screen.
8. Beyond the eight cells around me, I see nothing on the far side of an unbroken barrier that's
   taller than both my scout and what's there, whichever way it runs. Cells that touch at a corner
   leave no gap.
9. From the same spot, a longer range never sees less.
10. Ground that stays hidden from me never changes what I see.
11. No order, removal, alliance or map crashes or hangs my game, whatever bytes its tiles hold,
    unless memory runs out.
12. If my map shows a walkable way of n steps over mapped ground, my scout with range 0 arrives
    within n ticks, unless I give it another order or it's removed.
13. Each step is the first of a shortest route on my own map, and nothing that neither I nor an ally
    saw changes how my scouts walk.
14. I'm told that a scout has fallen only if it has, and in the cell where it fell. Once I'm told, it
    never comes back to life.
15. A fall that neither I nor an ally saw, suffered or found changes nothing that I'm told.
16. No field of my map, view, regions or goals holds anything that neither I nor an ally saw or
    suffered.

## Other rules
Movement
- The terrain is sent once and never changes.
- The game chooses where scouts start, and players don't. `add_scout` refuses water even where the
  side has never seen it, so a player who could try cells would map the lakes for free.
- A scout steps north, east, south or west, and every kind of dry ground takes one tick. A difference
  in height of more than 2 m is a cliff.
- Scouts may share a cell, since being blocked by an unseen rival would reveal it.
- A scout takes a shortest route on its side's map, treating unexplored ground as walkable. It plans
  again when that route is seen to be blocked, and stops where it is once the map shows no way.
- Which of several shortest routes a scout takes may depend on its own side's other scouts that have
  the same goal. An ally's scouts affect it only by what they add to the map.
- A scout steps only onto ground that's on its side's map. So a new one may spend a tick looking, and
  one with a sight range of 0 waits, with its goal kept, until someone else has seen the next cell.
- A scout with a range of 0 can't explore, so it puts mapped ground first. In each tick in which its
  side's map has a walkable route to its goal over mapped ground alone, it takes the first step of a
  shortest such route, even where unexplored ground might offer a shorter one. Its own cell and its
  goal have to be mapped too, and ground from allies counts. With no such route, it does as any other.
- A scout's number only has to be unique on its side. Rivals who see the scout see its number.

Sending a scout to another
- `order_to_scout` is `order`, with a cell that's fixed at the call. The target isn't affected.
- It's the target's true cell if that's on the same side, even before its first tick, or if the side's
  region for it is one cell. That covers one that's visible or known to have fallen, and one that's
  out of sight with nowhere else to be.
- Otherwise it's where the side or an ally last saw the target, whether or not the marker is still
  there, and whether or not it has since fallen unseen.
- It fails with `no_such_scout` if the scout to send doesn't exist or has fallen, or if the target is
  neither one of that side's scouts nor listed in its view. That includes an ally's until a tick has
  shown it, since alliances and new scouts count from the next.

Sight
- A scout is 2 m tall, with its eyes at the top, and trees are 6 m.
- A cell that's dx and dy away is in range if dx² + dy² ≤ range² + range. Height doesn't extend that
  circle, and the range decides nothing else.
- A scout always watches its own cell and, with a range of 1 or more, the eight around it.
- To work out whether it sees any other cell in range, the target, draw the cells as squares:
  1. The *climb* to a point in a cell is its height above the scout's eyes, divided by the larger of
     that cell's |dx| and |dy|. It's negative for a point below the eyes.
  2. Find the climb to the target's treetops, or if it has none, to 2 m above its ground.
  3. Shade every other cell, apart from the scout's, whose top has a greater climb than that. Its
     top is its treetops, or else its ground or water. An equal climb isn't shaded.
  4. The target is seen if some straight line from the middle of the scout's square gets into any
     part of the target's square without touching a shaded one, even at a corner.
- So cover has to hide the whole of a cell. On flat ground, from (0, 0), a tree at (2, 1) hides
  (4, 2). It doesn't hide (3, 1), since the line to (3, 0.55) misses the tree's square.
- A forest cell is watched only from that cell or the eight around it. From further off, its ground
  is mapped, but it shows no pieces and clears no marker.
- Sight isn't always mutual.

Markers and regions
- A marker also disappears when its cell is seen with only other scouts in it. A rival that has lost
  its marker is listed as lost, and keeps its region.
- Each tick, a region grows by one step and loses the cells that are watched. Only water and cliffs
  on the side's map stop it.
- A region isn't redrawn for what's learned later, such as a river that's found after it has passed.
  It may be too large, and never too small.
- A scout that a side has never seen or been told of has no region.

Alliances
- An alliance is mutual. Each side gets all that the other's own scouts have ever seen, and keeps it
  when the alliance ends. A former ally's scouts then become rivals like any others.
- An ally's ally shares nothing, since a side passes on only what its own scouts saw.
- Where new allies both know of a rival, each keeps the later sighting, and the cells that both
  regions have. Otherwise the region is taken over as it is, whatever the receiver watched earlier.

Falls
- A scout that's removed falls where it stands, and never moves or looks again. From that call on,
  `order`, `goal` and `remove_scout` refuse it with `no_such_scout`, and `add_scout` with
  `number_in_use`. `order_to_scout` refuses to send it, but takes it as a target.
- Its remains stay in that cell for ever. They block neither sight nor steps, and may share the cell.
- In the next tick its own side learns, and so does each side that's then its ally. That news maps no
  ground, and clears no other scout's marker.
- Any other side learns when it or an ally watches that cell, even if it never saw the scout alive.
  Until then it's told just what it would be if the scout had halted there.
- A new ally is told of a side's own fallen, and of the remains that the side's own scouts found. For
  a fall that the side only heard of, the new ally gets the sighting and the region that the side's
  own scouts would have had.
- A fall's tick is the one in which the side learned of it. A new ally passes on the tick in which it
  knew for itself, and the earlier of the two is kept. Nothing else changes it.
- A scout that's listed as fallen is in no other list, and its region is just its cell, whatever a new
  ally knew and whichever alliance ends.
- A side stores no region for its own fallen, or for remains that its own scouts found.
