# What Each Side Has Seen
Fog of war for a game that's written in C. The game sends terrain, scout orders and alliances. The
library moves the scouts, works out what they see over hills and forests, and keeps a remembered map
for each side. It returns visible pieces, stale markers, and the cells that a vanished rival could
have reached. No call takes a camera or a screen size, so a wide screen shows no more than a narrow
one can scroll to.

## Trying it

    stet release fog.stet --lib c -o out
    cc -O2 -iquote out hosts/c/demo.c out/fog_rt.c out/libfog.a -pthread -o out/demo
    out/demo

The demo draws a short chase as the red side sees it, and `out/demo 16` uses a narrower camera.
Here `R` has lost sight of a rival, whose marker is `b`, and who could be at any `?`.

    |. . . . . . . . . 2 4 6 ^?^? ? ? ?
    |. . . . . . . . . . 2 4 ^?^?-? ? ? ?
    |. . . . . R . . . . . . -?-?b? ? ? ? ?
    |. . . . . . . . . . . . -?-?-? ? ? ?
    |. . t t . . . . . . . . t?t?t? ? ?

## Calling it
out/fog.h describes each call. Compile this as you would the demo.

```c
#include <stdio.h>
#include "fog.h"

int main(void) {
  fog_Tile tiles[8] = {[3] = {.ground = fog_Ground_forest}};  // The rest is low grass.
  fog_WorldOrProblem made = fog_World_new(8, 1, (fog_TileSlice){tiles, 8}, 2);
  if (made.kind != fog_WorldOrProblem_ok) return 1;
  fog_World *world = &made.ok;

  fog_ScoutId red = {.side = 0, .number = 1}, blue = {.side = 1, .number = 1};
  if (fog_World_add_scout(world, &red, &(fog_Cell){0, 0}, 5).kind != fog_NothingOrProblem_ok) return 1;
  if (fog_World_add_scout(world, &blue, &(fog_Cell){2, 0}, 5).kind != fog_NothingOrProblem_ok) return 1;
  fog_World_tick(world);

  if (fog_World_order(world, &blue, &(fog_Cell){7, 0}).kind != fog_NothingOrProblem_ok) return 1;
  fog_World_tick(world);
  fog_World_tick(world);

  fog_CellListOrProblem cells = fog_World_possible_cells(world, red.side, &blue);
  if (cells.kind != fog_CellListOrProblem_ok) return 1;
  for (size_t i = 0; i < cells.ok.size; i++) printf("Blue could be at x = %d\n", (int)cells.ok.data[i].x);  // 3, 4
  fog_drop_CellList(&cells.ok);
  fog_drop_World(world);
}
```

| `fog_World_…` | What it does |
|-|-|
| `new` | Begins a game on up to 65,535 by 65,535 cells, with up to 255 sides. |
| `add_scout` | Adds a scout, with a number of your choice and a sight range of up to 255 cells. |
| `order`, `goal` | Sends a scout to a cell, and says where it's going. |
| `set_alliance` | Makes or ends an alliance, from the next tick. |
| `tick` | Moves each scout by up to one cell, and has them all look around. |
| `map` | Returns a side's map, with each cell unexplored, remembered or watched. |
| `view` | Returns the scouts that a side sees, its stale markers, and the scouts that it has lost. |
| `possible_cells` | Returns where a scout could be, as far as a side knows. |

The library believes the side that it's given, so give each player only their own side's answers.
`add_scout` refuses water that nobody has seen, so don't let a player choose an unexplored cell for
it. Free each list and view with its `fog_drop_…`, and don't use a world on another thread while a
call changes it. Bad input comes back as a `fog_Problem`, except that a tile whose `ground` isn't a
`fog_Ground` aborts the process, as running out of memory does, unless the call is in `fog_TRY`.
NOTES.md has the rules of sight, movement and sharing.

## What's proved
These hold for every game, in each call that returns.
- If a side has ever seen a scout, or been told of it, `possible_cells` includes its true cell.
- A scout has a stale marker exactly when it's out of sight and its last known cell hasn't been
  watched since.
- Each visible piece really is in that cell, and the cell is watched. After a tick, every scout in
  a watched cell is visible.
- When the scouts look around, a side watches just the cells that its own scouts or its allies' do.
  It gains no sighting outside those, and no ground that none of them sees. Which cells a side's
  scouts see is only tested.
- All the ground on a side's map is real, and none is ever forgotten.
- No scout moves more than one cell in a tick, enters water or crosses a cliff.
- Only `tick` changes a side's map, view or regions, and a refused call changes nothing.

## What's only tested
- **That nothing unseen changes a side's view.** The proofs above cover part of this. The whole rule
  is tested on pairs of games that differ in hidden ground, rivals, orders and alliances, and it
  covers where the side's own scouts walk.
- That a scout sees nothing beyond an unbroken barrier, apart from the eight cells around it, that
  range only says how far it sees, and that hidden ground casts no shadow. Each is tested on random
  maps with slanting ridges, rings and lines of trees.
- Sight lines, that seen ground is put on the map, what new allies hand over, and that a region has
  no more cells than it should. Random games are compared with a plain model after every tick.
- That a scout arrives if there's a way, and takes a shortest one over known ground.
- The C interface, and that no call panics. Indexes and arithmetic are checked at run time.

## Speed
hosts/c/load.c times the worst case, in which every side has a region for every rival. A region
takes a bit for each cell, and a side keeps up to two for each rival, so it's those that limit a
game's size. These times are for one core.

| Map | Scouts | Sight range | A tick | Memory |
|-|-|-|-|-|
| 128 by 128 | 4 sides of 16 | 10 | 1 ms | 5 MB |
| 256 by 256 | 8 sides of 32 | 12 | 10 ms | 40 MB |
| 1,024 by 1,024 | 8 sides of 32 | 16 | 65 ms | 500 MB |
| 1,024 by 1,024 | 8 sides of 32 | 255 | 500 ms | 500 MB |
| 4,096 by 4,096 | 4 sides of 16 | 16 | 170 ms | 2 GB |
