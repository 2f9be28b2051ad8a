// Games load maps from files, so a map may hold any bytes. `new` has to refuse it just when some
// ground is above 2, and otherwise give a game that can be played, on the very tiles that were saved.
#include <stdio.h>
#include <stdlib.h>
#include "support.h"

enum { MOST_WIDTH = 12, MAPS = 2000, TICKS = 20 };

// A tile as a file has it.
typedef struct { uint8_t height, ground; } Saved;

_Static_assert(sizeof *(fog_RawTileSlice){0}.data == sizeof(Saved), "a tile is two bytes");

// Puts a scout on each dry cell, and sends them all over the map.
static void play(fog_World *world, int width, int height, const Saved *file) {
  static const fog_Ground grounds[] = {fog_Ground_grass, fog_Ground_forest, fog_Ground_water};
  for (int i = 0; i < width * height; i++) {
    fog_ScoutId id = {.number = i};
    fog_World_add_scout(world, &id, &(fog_Cell){i % width, i / width}, rand() % 3);
    fog_World_order(world, &id, &(fog_Cell){rand() % width, rand() % height});
  }
  for (int tick = 0; tick < TICKS; tick++) fog_World_tick(world);

  fog_PlaceList map = fog_World_map(world, 0).ok;
  for (size_t i = 0; i < map.size; i++) {
    fog_Place place = map.data[i];
    if (place.kind == fog_Place_unexplored && file[i].ground == 2) continue;
    require(place.kind != fog_Place_unexplored, "each dry cell is mapped");
    fog_Tile tile = place.kind == fog_Place_watched ? place.watched : place.remembered;
    require(tile.height == file[i].height && tile.ground == grounds[file[i].ground], "a tile is as it was saved");
  }
  fog_drop_PlaceList(&map);
}

static void load(int width, int height, const Saved *file) {
  bool is_damaged = false;
  for (int i = 0; i < width * height; i++) is_damaged |= file[i].ground > 2;

  fog_WorldOrProblem made = fog_World_new(width, height, (fog_RawTileSlice){(const void *)file, width * height}, 1);
  if (is_damaged) {
    require(made.kind == fog_WorldOrProblem_failed && made.failed == fog_Problem_no_such_ground, "a damaged map is refused");
    return;
  }
  require(made.kind == fog_WorldOrProblem_ok, "a sound map is accepted");
  play(&made.ok, width, height, file);
  fog_drop_World(&made.ok);
}

int main(void) {
  for (int bytes = 0; bytes < 65536; bytes++) load(1, 1, &(Saved){bytes % 256, bytes / 256});

  for (int map = 0; map < MAPS; map++) {
    int width = 1 + rand() % MOST_WIDTH, height = 1 + rand() % MOST_WIDTH;
    Saved file[MOST_WIDTH * MOST_WIDTH];
    for (int i = 0; i < width * height; i++) file[i] = (Saved){rand() % 4, rand() % 3};
    for (int flips = rand() % 4; flips > 0; flips--) ((uint8_t *)file)[rand() % (2 * width * height)] = rand();
    load(width, height, file);
  }
  puts("A map of any bytes is refused or played.");
}
