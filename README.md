# What Each Side Has Seen
This library keeps the fog of war for a game that's written in C. The game sends it terrain, scout
orders and alliances. The library moves the scouts, works out what they see over hills and forests,
and keeps a remembered map for each side. It tells a side which scouts it can see, where it last saw
the others, which it knows have fallen, and which cells a vanished rival could have reached. No call
takes a camera or a screen size, so a wide screen shows no more than a narrow one can scroll to.

## Trying it
You need Stet and a C compiler. From the project's top, these commands build the library into out/,
and then build and run the demo.

    stet release fog.stet --lib c -o out
    cc -O2 -iquote out hosts/c/demo.c out/fog_rt.c out/libfog.a -pthread -o out/demo
    out/demo

The demo draws a short chase as the red side sees it, and `out/demo 16` uses a narrower camera.
Here `R` has lost sight of a rival, whose marker is `b`, and who could be at any `?`.

    |. . . . . . . . . 2 4 6 ^?^? ? ? ?
    |. . . . . . . . . . 2 4 ^?^?-? ? ? ?
    |. . . . . R . . . . . . -?-?b? ? ? ? ?
    |. . . . . . . . . . . . -?-?-? ? ? ?
    |. . t t . . . . . . . . t?t?t? ? ?

Later the rival falls in a wood. Red only learns that when it comes beside the remains, `x`.

    |~ ~ ~ . . . . R T t . . .
    |  ~ ~ ~ . . . T x t t . .

## Calling it
In this example, Blue walks out of Red's sight behind a wood, and then falls there. Save it as
example.c in the project's top.

```c
#include <stdio.h>
#include "fog.h"

int main(void) {
  fog_RawTile tiles[8] = {[3] = {.ground = fog_Ground_forest}};  // The rest is low grass.
  fog_WorldOrProblem made = fog_World_new(8, 1, (fog_RawTileSlice){tiles, 8}, 2);
  if (made.kind != fog_WorldOrProblem_ok) return 1;
  fog_World *world = &made.ok;

  fog_ScoutId red = {.side = 0, .number = 1}, blue = {.side = 1, .number = 1};
  if (fog_World_add_scout(world, &red, &(fog_Cell){0, 0}, 5).kind != fog_NothingOrProblem_ok) return 1;
  if (fog_World_add_scout(world, &blue, &(fog_Cell){2, 0}, 5).kind != fog_NothingOrProblem_ok) return 1;
  fog_World_tick(world);

  if (fog_World_order(world, &blue, &(fog_Cell){7, 0}).kind != fog_NothingOrProblem_ok) return 1;
  fog_World_tick(world);
  fog_World_tick(world);

  fog_CellListOrProblem cells = fog_World_possible_cells(world, red.side, &blue);
  if (cells.kind != fog_CellListOrProblem_ok) return 1;
  for (size_t i = 0; i < cells.ok.size; i++) printf("Blue could be at x = %d\n", (int)cells.ok.data[i].x);
  fog_drop_CellList(&cells.ok);

  // Blue falls behind the trees. Its own side learns in the next tick, and red's doesn't.
  if (fog_World_remove_scout(world, &blue).kind != fog_NothingOrProblem_ok) return 1;
  fog_World_tick(world);

  fog_ViewOrProblem view = fog_World_view(world, blue.side);
  if (view.kind != fog_ViewOrProblem_ok) return 1;
  for (size_t i = 0; i < view.ok.fallen.size; i++) printf("A scout fell at x = %d\n", (int)view.ok.fallen.data[i].cell.x);
  fog_drop_View(&view.ok);
  fog_drop_World(world);
}
```

Build the library and run the example with these commands.

```sh
stet release fog.stet --lib c -o out
cc -O2 -iquote out example.c out/fog_rt.c out/libfog.a -pthread -o out/example
out/example
```

The example prints this.

```text
Blue could be at x = 3
Blue could be at x = 4
A scout fell at x = 4
```

### The calls
out/fog.h describes each call in full, and NOTES.md has the rules of sight, movement, sharing and
falls. Bad input comes back as a `fog_Problem`.

| `fog_World_…` | What it does |
|-|-|
| `new` | Begins a game on up to 65,535 by 65,535 cells, with up to 255 sides. Its terrain never changes. |
| `add_scout` | Adds a scout, with a number of your choice and a sight range of up to 255 cells. |
| `remove_scout` | Has a scout fall where it stands. Its remains stay there, and its number stays in use. |
| `order`, `goal` | Sends a scout to a cell, and says where it's going. |
| `order_to_scout` | Sends a scout to the cell where another scout or its remains are, as far as its side knows. |
| `set_alliance` | Makes or ends an alliance, from the next tick. |
| `tick` | Moves each scout by up to one cell, and has them all look around. |
| `map` | Returns a side's map, with each cell unexplored, remembered or watched. |
| `view` | Returns the scouts that a side sees, its stale markers, the scouts that it has lost, and those that it knows have fallen. |
| `possible_cells` | Returns where a scout could be, as far as a side knows. |

A cell is *watched* if the side would see a piece there now. A scout that goes out of sight leaves a
*stale marker* where it was last seen. Once that cell is watched without it, the marker goes and the
scout is listed as *lost*. Either way it has a *region*, which is what `possible_cells` returns.

A `fog_RawTile` is two bytes, its height and then its ground, so a map can be passed just as it was
read from a file. Grass is 0, forest 1 and water 2. `new` refuses any other ground with
`no_such_ground`, unless the count of tiles is wrong too, which is `wrong_tile_count`.

`order_to_scout` fixes its cell when it's called, and from then on is an ordinary order. It goes by
what the sent scout's side knows, so a player can't use it to find a hidden rival. It fails with
`no_such_scout` if the scout to send doesn't exist or has fallen.

| The target | Where the scout is sent |
|-|-|
| Is on its own side, is visible, or is listed as fallen | The target's cell |
| Is stale or lost, and `possible_cells` has just one cell | That cell, which is the target's |
| Is any other stale or lost scout, even if it has fallen unseen | Where the side or an ally last saw it, which is its marker if it has one |
| Is on another side and in none of the view's lists, or doesn't exist | Nowhere: the call fails with `no_such_scout` |

### Keeping secrets
The library can't keep a secret that your game gives away, so take care over these.
- The library believes the side that it's given, so give each player only their own side's answers.
- The refusals for a scout's id show whether it's alive, so give those only to its own side. A
  target's id gives nothing away.
- `add_scout` refuses water that nobody has seen, so don't let a player choose where a scout starts.
  One who could try cells would map the lakes for free.
- A server may send the items of any list to a player byte for byte. Read the rest of a result by its
  fields, and `ok` only if its `kind` says so. Its padding, and the `ok` of a call that was refused,
  may hold bytes from earlier calls. A goal that's none has `is_some` false and `value` (0, 0).
- A tick has no limit on its time, so a player could tell from a slow one that a rival had done
  something costly.

### Memory and threads
Free each world, list and view with its `fog_drop_…`. Don't use a world on another thread while a call
changes it.

Running out of memory aborts the process, unless the call is in `fog_TRY`. Then all that's in that
call's heap is lost, so **any call that runs out in the game's heap loses the game, even one that only
reads it.** `possible_cells` takes 16 bytes for each cell of a region, and can do that to a game of
1,024 by 1,024 cells in a heap of 64 MB. The next tick then gives `fog_HEAP_LOST`. Give such a call a
heap of its own, and free its result in that heap, and the game survives. A call that changes a game
has to use the game's heap, so a game that runs out in a tick is always lost.

## What's proved
These hold for every game. `stet prove --list-claims` lists the claims behind them. None of them
covers how long a call takes, or running out of memory.

**Nothing unseen changes what a side is told** (claims/secrecy.stet). Two games give a side the same maps,
views, regions, goals and refusals, in the same order, and its scouts walk the same way, so long as:
- The games have the same map size and number of sides.
- The side makes the same calls, and has the same alliances.
- In each tick, it and its allies see the same ground, pieces and remains. Ground has to match if
  it's seen in either game.
- Its allies' scouts have the same sight ranges, and fall at the same times and places.
- Each new ally saw the same before the alliance, and suffered the same falls.

They may differ in any other way, such as a rival's unseen moves or fall. The one exception is that
`add_scout` refuses water that nobody has seen. Nothing stops your game from showing a player another
side's answers. The proof is in steps, for a new game and for each call, and no claim joins them into
a whole game. A new call isn't covered until it's added there.

**Sight** (sight_rule.stet)
- After a tick, a side watches just the cells that its own living scouts or its allies' do, by the
  rule in NOTES.md. Its map gains just the ground that they see, and that new allies saw for
  themselves.
- A scout watches its own cell and, with a range of 1 or more, the eight around it. It sees nothing
  out of range, and a longer range never sees less.
- Beyond those eight cells, it sees nothing outside an unbroken barrier that's taller than both it
  and what's there. Ground that stays hidden never changes what it sees.
- The proofs follow about a million sight lines in each quarter of the circle. That those see all
  that every straight line would is only tested.

**Pieces, markers and regions**
- Each visible piece really is in that cell, and the cell is watched. After a tick, every living
  scout in a watched cell is visible, and every fallen one there is listed as fallen.
- A scout has a stale marker exactly when it's out of sight, isn't known to have fallen, and its
  last known cell hasn't been watched since.
- If a side has ever seen a scout, or been told of it, `possible_cells` includes its true cell,
  whether it's alive or fallen.
- In each tick that a scout is out of sight, and isn't known to have fallen, its region grows by
  exactly the steps that the side's map doesn't rule out. It loses exactly the cells that are watched
  or known to be water. A new ally's knowledge may narrow it first.
- All the ground on a side's map is real, and none is ever forgotten.

**Falls**
- Only `remove_scout` has a scout fall. It falls where it stands, and stays there for ever. `order`,
  `goal`, `remove_scout` and `add_scout` then refuse it, and `order_to_scout` refuses to send it.
- A scout that's listed as fallen has fallen, in that cell. It's in no other list, `possible_cells`
  gives just that cell, and no later call takes it off the list.
- In a tick, a side learns of just these falls: its own and its allies', those whose remains are in a
  cell that they watch, and those that a new ally suffered or found for itself.
- A fall's tick is the one in which the side learned of it. If a new ally had suffered or found it
  sooner, it's the tick in which that ally knew.
- A side stores no region for its own fallen from the next tick on, or for remains that its own
  scouts found.

**Orders and alliances**
- No scout moves more than one cell in a tick, enters water or crosses a cliff.
- Each tick, a scout with a goal takes the first step of a shortest route on its side's map, counting
  unexplored ground as walkable. It waits if either end of that step is unexplored. It gives up
  exactly when the water and cliffs on that map leave no route.
- A scout with a range of 0 takes a shortest route over mapped ground instead, if there is one. Once
  the map shows such a route of n steps, it arrives within n ticks, unless it's given a new order or
  removed (claims/deadline.stet).
- `order_to_scout` picks its cell by the table above, and changes only that scout's order. The scout
  then walks just as if `order` had sent it to the cell that `goal` gives, or had halted it if there's
  none (claims/sending.stet).
- `goal` gives a living scout's goal, or (0, 0) with `is_some` false if it has none.
- `set_alliance` makes or ends that one alliance, for both sides.
- A new ally hands over just what its own scouts saw or suffered. The side gains that ground and
  those falls. For a scout that both know of, it keeps the later sighting, and the cells that are in
  both regions.

**Every call**
- A valid call is accepted and any other is refused. A refused call changes nothing, and only `tick`
  changes a side's map, view or regions.
- Every call ends, and none panics, except the tick after number 2^63 - 1.
- `new` accepts a map just when it has a tile for each cell and every ground is 0, 1 or 2, and says
  which was wrong. The game is played on the very tiles that were sent.

out/fog.h shows five of `World`'s claims as "not proved": those that begin `every method` or `every
pub method`. They are proved, and a release fails if one isn't. Their verdicts are given method by
method, which the header doesn't show. A header from `stet build` calls every claim "not proved",
since a build proves none.

## What's only tested
These have tests, but no proof.
- That the rules in the claims are the ones in NOTES.md. Random games are compared after every tick
  with a plain model, which works out sight by angles and routes by a breadth-first search.
- That a scout with a range of 1 or more arrives in the end if there's a way. Only each tick's step
  is proved. One with a range of 0 may wait for ever if no way is mapped.
- That a scout soon gives up on a small place that's cut off, however large the map is. Also that an
  order to a nearby cell is cheap, and that a group with one goal costs far less than a search each.
- Which `fog_Problem` any call but `new`, `remove_scout` and `order_to_scout` names, and that
  `possible_cells` lists its cells in rows.
- That a narrow camera shows just a part of what a wide one does, in the demo.
- That the C interface works, along with the code that Stet generates for it. No export aborts on the
  bytes that it's passed. No list's items, and no other field of an answer, have bytes left over from
  other data, which the proof of secrecy can't see.

Secrecy, which is rule 1 in NOTES.md, and the rules of sight are tested as well as proved, on pairs of
games and on random maps.

## Speed
These times are for one core. The programs that measure them are in test/c.

### An ordinary game
load.c times a busy game on rolling hills, in which every side has a region for every rival. A side's
maps take about 23 bytes for each cell, from the start. A region takes a bit for each cell, and a side
keeps up to two for each rival.

| Map | Scouts | Sight range | An average tick | Memory |
|-|-|-|-|-|
| 128 by 128 | 4 sides of 16 | 10 | 1 ms | 5 MB |
| 256 by 256 | 8 sides of 32 | 12 | 10 ms | 40 MB |
| 1,024 by 1,024 | 8 sides of 32 | 16 | 65 ms | 500 MB |
| 1,024 by 1,024 | 8 sides of 32 | 255 | 600 to 1,100 ms | 500 MB |
| 4,096 by 4,096 | 4 sides of 16 | 16 | 170 ms | 2 GB |

A tick has no limit on its time, and each thing below can make one slower than this table says.

### Routes
A scout that can see searches for a route only when it gets an order or finds its route blocked. An
order to a nearby cell searches only the ground around it. In steering.c, 256 scouts on 1,024 by 1,024
cells take 0.7 ms a tick under one long order, and 0.8 ms with a new one in every tick.

If a long river or cliff is in the way, a route may take a search of most of the map, so its cost
grows with the map's area. Half of the map takes about 10 ms at 1,024 by 1,024, and 200 ms at 4,096
by 4,096.

A side's scouts with the same goal share that work. groups.c times 32 scouts that are sent to one cell
across an unexplored river. The whole crossing takes about 1 s on 512 by 512 cells and 4 s on 1,024 by
1,024, where no tick takes over 15 ms.

**Scouts with different goals may each search in every tick,** as they do while a river that's being
explored keeps blocking their routes. With a goal each, the smaller crossing takes 14 s, and over 100
of its ticks take more than 50 ms.

`order_to_scout` also reads the region of a target that's out of sight, which takes up to 0.2 ms at
4,096 by 4,096. For any other target, that call's time doesn't depend on the map's size.

### Scouts with a range of 0
Such a scout adds a search of its side's mapped ground to **every** tick in which it has a goal that's
mapped, whether it moves or waits. Those with the same goal share the search. With no goal, or one
that's unexplored, it searches no more than any other scout does. carts.c times what each adds to a
tick, on a plain where its goal is 200 cells away.

| Between it and its goal | 256 by 256 | 1,024 by 1,024 | 4,096 by 4,096 |
|-|-|-|-|
| Open, mapped ground | 0.01 ms | under 1 ms | 1 ms |
| A river that it has to go around, by the far edge | 1 ms | 15 ms | 330 ms |
| An unexplored strip between two mapped halves | 1.3 ms | 20 ms | 400 ms |

### New alliances
The cost of a new alliance grows with the map's area. Each takes about 3 ms at 1,024 by 1,024, and
50 ms at 4,096 by 4,096. If 255 sides all ally at once on 256 by 256 cells, that tick takes about 9 s.

### Fallen scouts
A side that doesn't know of a fall goes on growing two regions for that scout, just as if it were
alive. One that has only heard of it still grows one, which is what it would hand to a new ally.
fallen.c measures what 10,000 fallen scouts add, on 256 by 256 cells with 8 sides.

| Who knows that they fell | Added to each tick | Added memory |
|-|-|-|
| Every side has found them | 2 ms, or 3 ms while every side still watches them | 27 MB |
| Every side saw them alive, and only their own knows | 250 ms | 1.2 GB |

### The shape of the map
Long sight is slower over smooth ground, where little is hidden. With 8 sides of 32 and range 255 on
1,024 by 1,024 cells, a tick takes up to 1.1 s on the hills, but 3.2 to 4.9 s in one wide valley, of
height |y - 512| × 500 / 1024.

A narrow, tall map is slower than its area suggests, since each row costs as much as one of 64 cells.
With two scouts, a tick takes up to 2.5 ms on 1 by 65,535 cells, against 0.02 to 0.13 ms on 65,535
by 1.

## Where things are
| Where | What it has |
|-|-|
| fog.stet | The calls that a game makes. Start reading at `World.tick`. |
| walks, scout, planner, search and route.stet | How scouts find their routes and walk them |
| sight and sight_rule.stet | What a scout sees, and the rule that it's proved to follow |
| sides, alliances, report, memory, chart and track.stet | What each side is told, remembers and shares |
| map/ | Cells, grids and terrain |
| claims/ | Claims about several calls, and the words that longer claims use. None of it runs. |
| proofs/ | The lemmas behind the claims, and the searches that Stet has saved |
| hosts/c/demo.c | The demo |
| tests/ | Tests that play games in Stet. A module's own tests are beside it. |
| test/ | The checks and timers in C, and hosts.sh, which builds and runs them |

To check a change, run `stet prove --thorough` and then `stet test --thorough --scripts`.
