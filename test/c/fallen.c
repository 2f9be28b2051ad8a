// Measures what fallen scouts add to a tick and to memory, on a plain of 256 by 256 with 8 sides. It
// fails if a side keeps a region for one that it has found, or for its own.
//
// Usage: fallen COUNT
#include <stdio.h>
#include <stdlib.h>
#include <string.h>
#include <time.h>
#include "fog.h"

enum { WIDTH = 256, AREA = WIDTH * WIDTH, REGION_BYTES = AREA / 8, SIDES = 8, TICKS = 20 };

// The scouts fall in a square that one lookout can watch. A wider view would drown their cost.
enum { FIELD = 32, RANGE = 24 };

typedef enum { UNKNOWN, WATCHED, FOUND, STAGE_COUNT } Stage;
typedef struct { double milliseconds, bytes; } Cost;

static void require(bool is_true, const char *what) {
  if (is_true) return;
  fprintf(stderr, "FAILED: %s\n", what);
  exit(1);
}

// Each block follows its size, so that the library's bytes can be counted.
typedef union { size_t size; max_align_t alignment; } Header;

static size_t bytes_in_use;

static void *resize(void *block, size_t size) {
  Header *header = block ? (Header *)block - 1 : NULL;
  bytes_in_use += size - (header ? header->size : 0);
  header = realloc(header, sizeof *header + size);
  require(header, "there's enough memory");
  header->size = size;
  return header + 1;
}

static void *allocate(size_t size) { return resize(NULL, size); }
static void *allocate_zeros(size_t size) { return memset(allocate(size), 0, size); }

static void release(void *block) {
  if (!block) return;
  Header *header = (Header *)block - 1;
  bytes_in_use -= header->size;
  free(header);
}

// The sides take turns, so any eight scouts in a row are one of each.
static fog_ScoutId scout(int index) { return (fog_ScoutId){.side = index % SIDES, .number = index}; }

static void add_scout(fog_World *world, int index, fog_Cell cell, int range) {
  fog_ScoutId id = scout(index);
  require(fog_World_add_scout(world, &id, &cell, range).kind == fog_NothingOrProblem_ok, "a scout is added");
}

// Gives each side a scout that watches the whole field.
static void add_lookouts(fog_World *world, int first) {
  for (int i = first; i < first + SIDES; i++) add_scout(world, i, (fog_Cell){FIELD / 2, FIELD / 2}, RANGE);
}

static void remove_scouts(fog_World *world, int first, int count) {
  for (int i = first; i < first + count; i++) {
    fog_ScoutId id = scout(i);
    require(fog_World_remove_scout(world, &id).kind == fog_NothingOrProblem_ok, "a scout is removed");
  }
}

static int falls_known(const fog_World *world) {
  int count = 0;
  for (int side = 0; side < SIDES; side++) {
    fog_View view = fog_World_view(world, side).ok;
    count += view.fallen.size;
    fog_drop_View(&view);
  }
  return count;
}

// Lets the news arrive, and then returns the least processor time of a tick, and the memory in use.
static Cost measure(fog_World *world) {
  fog_World_tick(world);
  clock_t least = 0;
  for (int tick = 0; tick < TICKS; tick++) {
    clock_t start = clock();
    fog_World_tick(world);
    clock_t time = clock() - start;
    if (tick == 0 || time < least) least = time;
  }
  return (Cost){1e3 * least / CLOCKS_PER_SEC, bytes_in_use};
}

static void play(int count, Cost costs[STAGE_COUNT]) {
  static fog_RawTile tiles[AREA];
  fog_World world = fog_World_new(WIDTH, WIDTH, (fog_RawTileSlice){tiles, AREA}, SIDES).ok;
  for (int i = 0; i < count; i++) add_scout(&world, i, (fog_Cell){rand() % FIELD, rand() % FIELD}, 0);
  add_lookouts(&world, count);
  fog_World_tick(&world);

  remove_scouts(&world, 0, count + SIDES);
  costs[UNKNOWN] = measure(&world);
  require(falls_known(&world) == count + SIDES, "each side knows only of its own fallen");

  add_lookouts(&world, count + SIDES);
  costs[WATCHED] = measure(&world);
  require(falls_known(&world) == SIDES * (count + SIDES), "every side has found them all");

  remove_scouts(&world, count + SIDES, SIDES);
  costs[FOUND] = measure(&world);
  fog_drop_World(&world);
}

int main(int argc, char **argv) {
  require(argc == 2 && atoi(argv[1]) > 0, "usage: fallen COUNT");
  int count = atoi(argv[1]);
  static const fog_Allocator allocator = {allocate, allocate_zeros, resize, release};
  fog_use_allocator(&allocator);

  static const char *const names[STAGE_COUNT] = {
    [UNKNOWN] = "Seen alive by all, and known to have fallen only by their own",
    [WATCHED] = "Found by all, and still watched",
    [FOUND] = "Found by all, and out of sight",
  };
  Cost without[STAGE_COUNT], with[STAGE_COUNT];
  play(0, without);
  play(count, with);
  for (Stage stage = 0; stage < STAGE_COUNT; stage++) {
    double time = with[stage].milliseconds - without[stage].milliseconds, bytes = with[stage].bytes - without[stage].bytes;
    printf("%s, they add %.1f ms to a tick, and %.0f MB.\n", names[stage], time, bytes / 1e6);

    // A side that doesn't know keeps two regions for each, and all else takes less than one more.
    int regions = stage == UNKNOWN ? 2 * (SIDES - 1) : 0;
    require(bytes / count < (regions + 1) * REGION_BYTES, "no region is kept for a fall that a side knows for itself");
  }
}
