// What the checks and timers in this folder share. The demo uses none of it, so that it can be read
// by itself.
#pragma once

#include <math.h>
#include "fog.h"

// Unless it's true, prints what should have been, as printf would, and ends the program.
__attribute__((format(printf, 2, 3))) void require(bool is_true, const char *what, ...);

// These make a call that has to be accepted.
fog_World new_world(int width, int height, const fog_RawTile *tiles, int side_count);
void add_scout(fog_World *world, fog_ScoutId id, fog_Cell cell, int range);
void remove_scout(fog_World *world, fog_ScoutId id);
void order(fog_World *world, fog_ScoutId id, fog_Cell goal);

// Returns the id of a scout on side 0.
fog_ScoutId red_scout(uint32_t number);

// Returns the processor time that the program has taken so far.
double milliseconds(void);

// Plays a tick, and returns the milliseconds that it took.
double time_tick(fog_World *world);

// Evaluates `time` once for each try, and gives the least result, which is the one that the machine's
// other work has disturbed least.
#define QUICKEST_OF(tries, time) \
  __extension__({ \
    double quickest = INFINITY; \
    for (int tries_left = (tries); tries_left > 0; tries_left--) quickest = fmin(quickest, (time)); \
    quickest; \
  })

// Has the library take its memory from `test_heap`. Call it before making a world.
void use_test_heap(void);

typedef struct {
  size_t bytes_in_use;
  // All that has been asked for, whether or not it has since been freed.
  size_t bytes_allocated;
  // Unless it's 0, new memory is filled with this.
  uint8_t junk;
} TestHeap;

extern TestHeap test_heap;
