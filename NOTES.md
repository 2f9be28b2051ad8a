# Notes

## Open questions
- **Does "an ally" include an ally's ally?** Taken as no. A side passes on only what its own scouts
  saw, since anything more would change a view because of something that no ally of it saw.
- **Can terrain change, or a scout die?** The spec mentions neither, so the terrain is sent once and
  scouts are never removed. Either would need a new rule for the possible region.

## Rules that must always hold
1. My view never changes because of something that neither I nor an ally saw.
2. A stale marker disappears when I or an ally see its cell empty, and not before, unless we find
   that rival somewhere else.
3. A rival's true cell is always inside the region that I'm told it could be in.
4. I see every piece in a cell that I or an ally can see into, where it really is, and no other.
5. The ground on my map is the real ground, and I never forget it.
6. No scout moves more than one cell in a tick, enters water or climbs a cliff.
7. Nobody learns more by having a wider screen.
