# Notes

## Open questions
- **Does "an ally" include an ally's ally?** Taken as no. A side passes on only what its own scouts
  saw, since anything more would change a view because of something that no ally of it saw.
- **Can terrain change, or a scout die?** The spec mentions neither, so the terrain is sent once and
  scouts are never removed. Either would need a new rule for the possible region.

## Rules that must always hold
1. My view never changes because of something that neither I nor an ally saw.
2. A stale marker disappears when I or an ally see its cell empty, and not before, unless we find
   that rival somewhere else.
3. A rival's true cell is always inside the region that I'm told it could be in.
4. I see every piece in a cell that I or an ally can see into, where it really is, and no other.
5. The ground on my map is the real ground, and I never forget it.
6. No scout moves more than one cell in a tick, enters water or climbs a cliff.
7. Nobody learns more by having a wider screen.

## Other rules
Movement
- A scout steps north, east, south or west, and every kind of dry ground takes one tick. A difference
  in height of more than 2 m is a cliff.
- Scouts may share a cell, since being blocked by an unseen rival would reveal it.
- A scout takes a shortest route on its side's map, treating unexplored ground as walkable. It plans
  again when that route is seen to be blocked, and stops where it is once the map shows no way.
- A scout steps only onto ground that's on its side's map. So a new one may spend a tick looking, and
  one with a sight range of 0 waits until someone else has seen the next cell.
- A scout's number only has to be unique on its side. Rivals who see the scout see its number.

Sight
- A scout is 2 m tall and trees are 6 m. It sees a cell in range if a straight line from its eyes
  reaches the treetops or head height there. The range is a circle, and height doesn't extend it.
- Only ground that's seen blocks a line, so a shadow never reveals hidden ground.
- A forest cell is watched only from that cell or the eight around it. From further off, its ground
  is mapped, but it shows no pieces and clears no marker.
- Sight isn't always mutual.

Markers and regions
- A marker also disappears when its cell is seen with only other scouts in it. A rival that has lost
  its marker is listed as lost, and keeps its region.
- Each tick, a region grows by one step and loses the cells that are watched. Only water and cliffs
  on the side's map stop it. It isn't redrawn for an obstacle that's found after it has passed.
- A scout that a side has never seen or been told of has no region.

Alliances
- An alliance is mutual. Each side gets all that the other's own scouts have ever seen, and keeps it
  when the alliance ends. A former ally's scouts then become rivals like any others.
- Where new allies both know of a rival, each keeps the later sighting, and the cells that both
  regions have. Otherwise the region is taken over as it is, whatever the receiver watched earlier.
