// A server may send a list's items to a player as they are, and any other field of an answer, so each
// of their bytes has to be settled by the game. One that's left over from earlier use of that memory
// could be another side's secret.
//
// This plays random games twice over, with different junk in the heap, the stack and the arguments,
// and compares every byte of every list, and every other field.
#include <stdio.h>
#include <stdlib.h>
#include <string.h>
#include "support.h"

enum { WIDTH = 20, AREA = WIDTH * WIDTH, SIDES = 3, SCOUTS = 12, GAMES = 40, TICKS = 40 };

__attribute__((noinline)) static void use_junk_of(int twin) {
  test_heap.junk = twin ? 0xa5 : 0x5a;
  volatile uint8_t stack[8192];
  for (size_t i = 0; i < sizeof stack; i++) stack[i] = test_heap.junk;
}

static const fog_ScoutId *scout(int index) {
  static fog_ScoutId id;
  memset(&id, test_heap.junk, sizeof id);
  id.side = index % SIDES;
  id.number = index;
  return &id;
}

static void play_tick(fog_World *world, unsigned seed, bool has_falls) {
  srand(seed);
  for (int i = 0; i < SCOUTS; i++) {
    fog_Cell cell = {.x = rand() % WIDTH, .y = rand() % WIDTH};
    // The library refuses a scout that's already there, and an order for one that isn't.
    fog_World_add_scout(world, scout(i), &cell, rand() % 5);
    if (rand() % 8 == 0) fog_World_order(world, scout(i), &cell);
    if (has_falls && rand() % 40 == 0) fog_World_remove_scout(world, scout(i));
  }
  int side = rand() % SIDES;
  fog_World_set_alliance(world, side, (side + 1) % SIDES, rand() % 8 == 0);
  fog_World_tick(world);
}

typedef struct { fog_PlaceList map; fog_View view; fog_CellList regions[SCOUTS]; fog_CellOrNone goals[SCOUTS]; } Answers;

static Answers ask(const fog_World *world, int side) {
  Answers answers = {.map = fog_World_map(world, side).ok, .view = fog_World_view(world, side).ok};
  for (int i = 0; i < SCOUTS; i++) {
    fog_CellListOrProblem region = fog_World_possible_cells(world, side, scout(i));
    if (region.kind == fog_CellListOrProblem_ok) answers.regions[i] = region.ok;
    fog_CellOrNoneOrProblem goal = fog_World_goal(world, scout(i));
    if (goal.kind == fog_CellOrNoneOrProblem_ok) answers.goals[i] = goal.ok;
  }
  return answers;
}

static void drop(Answers *answers) {
  fog_drop_PlaceList(&answers->map);
  fog_drop_View(&answers->view);
  for (int i = 0; i < SCOUTS; i++) {
    if (answers->regions[i].size > 0) fog_drop_CellList(&answers->regions[i]);
  }
}

static void require_same(bool is_same, const char *name) { require(is_same, "%s has no leftover bytes", name); }

#define EXPECT_SAME_FIELD(field) require_same(a->field == b->field, #field)
#define EXPECT_SAME(list) \
  do { \
    size_t size = a->list.size; \
    require_same(size == b->list.size && (size == 0 || !memcmp(a->list.data, b->list.data, size * sizeof *a->list.data)), #list); \
  } while (0)

static void compare(const Answers *a, const Answers *b) {
  EXPECT_SAME(map);
  EXPECT_SAME_FIELD(view.tick);
  EXPECT_SAME(view.visible);
  EXPECT_SAME(view.stale);
  EXPECT_SAME(view.lost);
  EXPECT_SAME(view.fallen);
  for (int i = 0; i < SCOUTS; i++) {
    EXPECT_SAME(regions[i]);
    EXPECT_SAME_FIELD(goals[i].is_some);
    EXPECT_SAME_FIELD(goals[i].value.x);
    EXPECT_SAME_FIELD(goals[i].value.y);
  }
}

int main(void) {
  use_test_heap();

  size_t stale = 0, lost = 0, fallen = 0;
  for (int game = 0; game < GAMES; game++) {
    fog_RawTile tiles[AREA];
    for (int i = 0; i < AREA; i++) tiles[i] = (fog_RawTile){.height = rand() % 4, .ground = rand() % 5 ? 0 : rand() % 3};
    fog_World worlds[2];
    for (int twin = 0; twin < 2; twin++) {
      use_junk_of(twin);
      worlds[twin] = new_world(WIDTH, WIDTH, tiles, SIDES);
    }

    for (int tick = 0; tick < TICKS; tick++) {
      Answers answers[2];
      for (int twin = 0; twin < 2; twin++) {
        use_junk_of(twin);
        play_tick(&worlds[twin], game * TICKS + tick, game >= GAMES / 2);
        answers[twin] = ask(&worlds[twin], tick % SIDES);
      }
      compare(&answers[0], &answers[1]);
      stale += answers[0].view.stale.size;
      lost += answers[0].view.lost.size;
      fallen += answers[0].view.fallen.size;
      for (int twin = 0; twin < 2; twin++) drop(&answers[twin]);
    }
    for (int twin = 0; twin < 2; twin++) fog_drop_World(&worlds[twin]);
  }

  // Lists that were always empty would show nothing.
  require(stale > 0 && lost > 0, "some rivals go out of sight");
  require(fallen > 0, "some scouts fall");
  puts("No answer has leftover bytes.");
}
