#include "support.h"

#include <stdarg.h>
#include <stdio.h>
#include <stdlib.h>
#include <string.h>
#include <time.h>

void require(bool is_true, const char *what, ...) {
  if (is_true) return;
  va_list arguments;
  va_start(arguments, what);
  fputs("FAILED: ", stderr);
  vfprintf(stderr, what, arguments);
  fputs("\n", stderr);
  va_end(arguments);
  exit(1);
}

fog_World new_world(int width, int height, const fog_RawTile *tiles, int side_count) {
  fog_WorldOrProblem made = fog_World_new(width, height, (fog_RawTileSlice){tiles, (size_t)width * height}, side_count);
  require(made.kind == fog_WorldOrProblem_ok, "a sound map is accepted");
  return made.ok;
}

void add_scout(fog_World *world, fog_ScoutId id, fog_Cell cell, int range) {
  require(fog_World_add_scout(world, &id, &cell, range).kind == fog_NothingOrProblem_ok, "a scout is added");
}

void remove_scout(fog_World *world, fog_ScoutId id) {
  require(fog_World_remove_scout(world, &id).kind == fog_NothingOrProblem_ok, "a scout is removed");
}

void order(fog_World *world, fog_ScoutId id, fog_Cell goal) {
  require(fog_World_order(world, &id, &goal).kind == fog_NothingOrProblem_ok, "an order is accepted");
}

fog_ScoutId red_scout(uint32_t number) { return (fog_ScoutId){.side = 0, .number = number}; }

double milliseconds(void) { return 1e3 * clock() / CLOCKS_PER_SEC; }

double time_tick(fog_World *world) {
  double start = milliseconds();
  fog_World_tick(world);
  return milliseconds() - start;
}

TestHeap test_heap;

// Each block follows its size, so that its bytes can be counted, and a resize knows which are new.
typedef union { size_t size; max_align_t alignment; } Header;

static void *resize(void *block, size_t size) {
  Header *header = block ? (Header *)block - 1 : NULL;
  size_t old_size = header ? header->size : 0;
  header = realloc(header, sizeof *header + size);
  require(header, "there's enough memory");
  header->size = size;
  test_heap.bytes_in_use += size - old_size;
  test_heap.bytes_allocated += size;
  if (test_heap.junk && size > old_size) memset((uint8_t *)(header + 1) + old_size, test_heap.junk, size - old_size);
  return header + 1;
}

static void *allocate(size_t size) { return resize(NULL, size); }
static void *allocate_zeros(size_t size) { return memset(allocate(size), 0, size); }

static void release(void *block) {
  if (!block) return;
  Header *header = (Header *)block - 1;
  test_heap.bytes_in_use -= header->size;
  free(header);
}

void use_test_heap(void) {
  static const fog_Allocator allocator = {allocate, allocate_zeros, resize, release};
  fog_use_allocator(&allocator);
}
