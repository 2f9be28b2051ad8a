// Calls each export from C, to check what crosses between the languages.
#include <stdio.h>
#include <string.h>
#include "support.h"

#define EXPECT(condition) require(condition, "%s:%d: %s", __FILE__, __LINE__, #condition)
#define EXPECT_OK(call) EXPECT((call).kind == fog_NothingOrProblem_ok)
#define EXPECT_REFUSED(call, problem) \
  do { \
    __typeof__(call) answer = (call); \
    EXPECT(answer.kind == fog_NothingOrProblem_failed && answer.failed == (problem)); \
  } while (0)

enum { WIDTH = 8 };
static const fog_ScoutId red = {.side = 0, .number = 7}, blue = {.side = 1, .number = 4000000000u};

// The map is one row: grass, with a forest at x = 3 and water at x = 7.
static fog_World two_on_a_row(void) {
  fog_RawTile tiles[WIDTH] = {[3] = {.height = 1, .ground = fog_Ground_forest}, [7] = {.ground = fog_Ground_water}};
  fog_World world = new_world(WIDTH, 1, tiles, 2);
  EXPECT_OK(fog_World_add_scout(&world, &red, &(fog_Cell){.x = 0}, 6));
  EXPECT_OK(fog_World_add_scout(&world, &blue, &(fog_Cell){.x = 2}, 1));
  fog_World_tick(&world);
  return world;
}

static void check_map(void) {
  fog_World world = two_on_a_row();
  fog_PlaceListOrProblem map = fog_World_map(&world, red.side);
  EXPECT(map.kind == fog_PlaceListOrProblem_ok && map.ok.size == WIDTH);
  EXPECT(map.ok.data[2].kind == fog_Place_watched);
  EXPECT(map.ok.data[3].kind == fog_Place_remembered);
  EXPECT(map.ok.data[3].remembered.height == 1 && map.ok.data[3].remembered.ground == fog_Ground_forest);
  EXPECT(map.ok.data[4].kind == fog_Place_unexplored);
  fog_drop_PlaceList(&map.ok);
  fog_drop_World(&world);
}

// A server may send a map's bytes to a player as they are, so no byte of an unexplored place may be
// left over from the map that was in that memory before.
static void check_no_leftovers(void) {
  enum { AREA = 4096 };
  static fog_RawTile high[AREA];
  for (int i = 0; i < AREA; i++) high[i].height = 99;
  fog_World world = fog_World_new(64, 64, (fog_RawTileSlice){high, AREA}, 2).ok;
  EXPECT_OK(fog_World_add_scout(&world, &red, &(fog_Cell){.x = 0}, 255));
  fog_World_tick(&world);
  fog_PlaceList map = fog_World_map(&world, red.side).ok;
  fog_drop_PlaceList(&map);
  map = fog_World_map(&world, blue.side).ok;
  for (size_t i = 0; i < map.size * sizeof *map.data; i++) EXPECT(((const uint8_t *)map.data)[i] == 0);
  fog_drop_PlaceList(&map);
  fog_drop_World(&world);
}

// The same goes for a view. Blue's map has hills that red has never seen, and malloc is likely to
// put red's pieces where that map was.
static void check_no_leftovers_in_view(void) {
  enum { LENGTH = 32, HILL = 99 };
  fog_RawTile tiles[LENGTH] = {0};
  for (int x = 4; x < LENGTH; x++) tiles[x].height = HILL;
  fog_World world = fog_World_new(LENGTH, 1, (fog_RawTileSlice){tiles, LENGTH}, 2).ok;
  for (uint32_t number = 0; number < 3; number++) {
    EXPECT_OK(fog_World_add_scout(&world, &(fog_ScoutId){.side = red.side, .number = number}, &(fog_Cell){.x = 0}, 1));
  }
  EXPECT_OK(fog_World_add_scout(&world, &blue, &(fog_Cell){.x = LENGTH - 1}, 255));
  fog_World_tick(&world);
  fog_PlaceList map = fog_World_map(&world, blue.side).ok;
  fog_drop_PlaceList(&map);
  fog_View view = fog_World_view(&world, red.side).ok;
  EXPECT(view.visible.size == 3 && !memchr(view.visible.data, HILL, 3 * sizeof *view.visible.data));
  fog_drop_View(&view);
  fog_drop_World(&world);
}

static void check_orders(void) {
  fog_World world = two_on_a_row();
  EXPECT_OK(fog_World_order(&world, &blue, &(fog_Cell){.x = 4}));
  fog_World_tick(&world);
  fog_CellOrNoneOrProblem goal = fog_World_goal(&world, &blue);
  EXPECT(goal.kind == fog_CellOrNoneOrProblem_ok && goal.ok.is_some && goal.ok.value.x == 4);
  fog_World_tick(&world);
  EXPECT(!fog_World_goal(&world, &blue).ok.is_some);
  fog_drop_World(&world);
}

static fog_World new_plain(int width, int height, int water_at) {
  static fog_RawTile tiles[200 * 200];
  for (int i = 0; i < width * height; i++) tiles[i].ground = i == water_at ? fog_Ground_water : fog_Ground_grass;
  return fog_World_new(width, height, (fog_RawTileSlice){tiles, width * height}, 2).ok;
}

#define EXPECT_GOAL(world, id, has_one, goal_x) \
  do { \
    fog_CellOrNoneOrProblem goal = fog_World_goal(world, id); \
    EXPECT(goal.kind == fog_CellOrNoneOrProblem_ok && goal.ok.is_some == (has_one)); \
    EXPECT(goal.ok.value.x == (goal_x) && goal.ok.value.y == 0); \
  } while (0)

// A server may send a goal's fields to its player, so one that's none mustn't hold a rival's cell.
static void check_new_scout_has_no_goal(fog_Cell hideout) {
  fog_World world = new_plain(200, 200, -1);
  EXPECT_OK(fog_World_add_scout(&world, &(fog_ScoutId){red.side, 1}, &(fog_Cell){2, 3}, 3));
  EXPECT_OK(fog_World_add_scout(&world, &(fog_ScoutId){blue.side, 1}, &hideout, 3));
  EXPECT_OK(fog_World_add_scout(&world, &(fog_ScoutId){blue.side, 2}, &hideout, 3));
  EXPECT_OK(fog_World_add_scout(&world, &(fog_ScoutId){red.side, 2}, &(fog_Cell){3, 5}, 3));
  fog_World_tick(&world);
  fog_World_tick(&world);
  fog_ScoutId latest = {red.side, 3};
  EXPECT_OK(fog_World_add_scout(&world, &latest, &(fog_Cell){2, 2}, 3));
  EXPECT_GOAL(&world, &latest, false, 0);
  fog_drop_World(&world);
}

// Nothing is left of a goal once the scout arrives, gives up or is halted.
static void check_goals_that_end(void) {
  fog_World world = new_plain(12, 1, 8);
  EXPECT_OK(fog_World_add_scout(&world, &red, &(fog_Cell){.x = 0}, 3));
  fog_World_tick(&world);
  EXPECT_OK(fog_World_order(&world, &red, &(fog_Cell){.x = 5}));
  EXPECT_GOAL(&world, &red, true, 5);
  for (int tick = 2; tick <= 6; tick++) fog_World_tick(&world);
  EXPECT_GOAL(&world, &red, false, 0);

  EXPECT_OK(fog_World_order(&world, &red, &(fog_Cell){.x = 11}));
  fog_World_tick(&world);
  EXPECT_GOAL(&world, &red, false, 0);

  EXPECT_OK(fog_World_order(&world, &red, &(fog_Cell){.x = 1}));
  EXPECT_OK(fog_World_order(&world, &red, &(fog_Cell){.x = 5}));
  EXPECT_GOAL(&world, &red, false, 0);
  fog_drop_World(&world);
}

static void check_targets(void) {
  fog_World world = two_on_a_row();
  EXPECT_OK(fog_World_order_to_scout(&world, &red, &blue));
  fog_CellOrNoneOrProblem goal = fog_World_goal(&world, &red);
  EXPECT(goal.kind == fog_CellOrNoneOrProblem_ok && goal.ok.is_some && goal.ok.value.x == 2);
  EXPECT_OK(fog_World_order_to_scout(&world, &red, &red));
  EXPECT(!fog_World_goal(&world, &red).ok.is_some);

  // Blue has never seen red, so it can't tell red from a scout that doesn't exist.
  fog_ScoutId missing = {.side = UINT32_MAX, .number = UINT32_MAX};
  EXPECT_REFUSED(fog_World_order_to_scout(&world, &blue, &red), fog_Problem_no_such_scout);
  EXPECT_REFUSED(fog_World_order_to_scout(&world, &blue, &missing), fog_Problem_no_such_scout);
  EXPECT_REFUSED(fog_World_order_to_scout(&world, &missing, &blue), fog_Problem_no_such_scout);
  fog_drop_World(&world);
}

static bool is_blue(fog_ScoutId id) { return id.side == blue.side && id.number == blue.number; }

static void check_sightings(void) {
  fog_World world = two_on_a_row();
  fog_ViewOrProblem view = fog_World_view(&world, red.side);
  EXPECT(view.kind == fog_ViewOrProblem_ok && view.ok.tick == 1 && view.ok.visible.size == 2);
  EXPECT(is_blue(view.ok.visible.data[1].scout) && view.ok.visible.data[1].cell.x == 2);
  fog_drop_View(&view.ok);

  // Blue steps into the trees, and red sees its cell empty.
  EXPECT_OK(fog_World_order(&world, &blue, &(fog_Cell){.x = 3}));
  fog_World_tick(&world);
  view = fog_World_view(&world, red.side);
  EXPECT(view.ok.visible.size == 1 && view.ok.stale.size == 0);
  EXPECT(view.ok.lost.size == 1 && is_blue(view.ok.lost.data[0]));
  fog_drop_View(&view.ok);

  fog_World_tick(&world);
  fog_CellListOrProblem cells = fog_World_possible_cells(&world, red.side, &blue);
  EXPECT(cells.kind == fog_CellListOrProblem_ok && cells.ok.size == 2);
  EXPECT(cells.ok.data[0].x == 3 && cells.ok.data[1].x == 4);
  fog_drop_CellList(&cells.ok);
  fog_drop_World(&world);
}

static void check_alliances(void) {
  fog_World world = two_on_a_row();
  EXPECT_OK(fog_World_set_alliance(&world, red.side, blue.side, true));
  fog_World_tick(&world);
  fog_ViewOrProblem view = fog_World_view(&world, blue.side);
  EXPECT(view.ok.visible.size == 2 && view.ok.visible.data[0].scout.number == red.number);
  fog_drop_View(&view.ok);
  fog_drop_World(&world);
}

static void check_falls(void) {
  fog_World world = two_on_a_row();
  EXPECT_OK(fog_World_remove_scout(&world, &blue));
  EXPECT_REFUSED(fog_World_remove_scout(&world, &blue), fog_Problem_no_such_scout);
  EXPECT_REFUSED(fog_World_remove_scout(&world, &(fog_ScoutId){.side = UINT32_MAX}), fog_Problem_no_such_scout);
  fog_World_tick(&world);
  fog_View view = fog_World_view(&world, red.side).ok;
  EXPECT(view.visible.size == 1 && view.fallen.size == 1);
  fog_Fall fall = view.fallen.data[0];
  EXPECT(is_blue(fall.scout) && fall.cell.x == 2 && fall.cell.y == 0 && fall.tick == 2);
  fog_drop_View(&view);
  fog_drop_World(&world);
}

// Two scouts with the widest sight walk apart at the far end of the longest map.
static void check_longest_map(uint16_t width, uint16_t height) {
  static fog_RawTile tiles[2 * 65535];
  fog_World world = fog_World_new(width, height, (fog_RawTileSlice){tiles, 2 * 65535}, 2).ok;
  fog_Cell end = {.x = width - 1, .y = height - 1};
  EXPECT_OK(fog_World_add_scout(&world, &red, &end, 255));
  EXPECT_OK(fog_World_add_scout(&world, &blue, &end, 255));
  EXPECT_OK(fog_World_order(&world, &blue, &(fog_Cell){0, 0}));
  for (int tick = 0; tick < 300; tick++) fog_World_tick(&world);
  fog_View view = fog_World_view(&world, red.side).ok;
  EXPECT(view.lost.size == 1 && is_blue(view.lost.data[0]));
  fog_drop_View(&view);

  // Red is sent to where it last saw blue, which is at the edge of its sight.
  EXPECT_OK(fog_World_order_to_scout(&world, &red, &blue));
  fog_CellOrNoneOrProblem goal = fog_World_goal(&world, &red);
  EXPECT(goal.ok.is_some && (width > height ? end.x - goal.ok.value.x : end.y - goal.ok.value.y) == 255);
  fog_drop_World(&world);
}

// Bad input has to come back as a value, since a panic would end the game's process.
static void check_refusals(void) {
  EXPECT_REFUSED(fog_World_new(65535, 65535, (fog_RawTileSlice){NULL, 0}, 2), fog_Problem_wrong_tile_count);

  fog_World world = two_on_a_row();
  fog_ScoutId spare = {.side = 0, .number = 8};
  fog_Cell far = {.x = INT64_MAX, .y = INT64_MIN};
  EXPECT_REFUSED(fog_World_add_scout(&world, &red, &(fog_Cell){.x = 1}, 1), fog_Problem_number_in_use);
  EXPECT_REFUSED(fog_World_add_scout(&world, &spare, &far, 1), fog_Problem_off_the_map);
  EXPECT_REFUSED(fog_World_add_scout(&world, &spare, &(fog_Cell){.x = 7}, 1), fog_Problem_in_water);
  EXPECT_REFUSED(fog_World_order(&world, &red, &far), fog_Problem_off_the_map);
  EXPECT_REFUSED(fog_World_order(&world, &spare, &(fog_Cell){.x = 1}), fog_Problem_no_such_scout);
  EXPECT_REFUSED(fog_World_possible_cells(&world, 1, &red), fog_Problem_never_seen);
  EXPECT_REFUSED(fog_World_set_alliance(&world, 1, 1, true), fog_Problem_same_side);
  EXPECT_REFUSED(fog_World_map(&world, 255), fog_Problem_no_such_side);
  EXPECT_REFUSED(fog_World_view(&world, 256), fog_Problem_no_such_side);
  EXPECT_REFUSED(fog_World_set_alliance(&world, 1, 256, true), fog_Problem_no_such_side);
  fog_drop_World(&world);
}

// A map from a damaged file is refused like any other bad input, with no need for fog_TRY.
static void check_bad_ground(void) {
  fog_RawTile pair[] = {{.ground = 0}, {.ground = 3}};
  EXPECT_REFUSED(fog_World_new(2, 1, (fog_RawTileSlice){pair, 2}, 1), fog_Problem_no_such_ground);

  for (int ground = 3; ground <= 255; ground++) {
    for (int x = 0; x < 3; x++) {
      fog_RawTile row[3] = {0};
      row[x].ground = ground;
      EXPECT_REFUSED(fog_World_new(3, 1, (fog_RawTileSlice){row, 3}, 1), fog_Problem_no_such_ground);
    }
  }

  fog_RawTile too_few[] = {{.ground = 0}, {.ground = 9}, {.ground = 0}};
  EXPECT_REFUSED(fog_World_new(2, 2, (fog_RawTileSlice){too_few, 3}, 1), fog_Problem_wrong_tile_count);

  fog_RawTile sound[] = {{.ground = 0}, {.ground = 1}, {.ground = 2}};
  fog_WorldOrProblem made = fog_World_new(3, 1, (fog_RawTileSlice){sound, 3}, 1);
  EXPECT(made.kind == fog_WorldOrProblem_ok);
  fog_drop_World(&made.ok);
}

// A game may have stored or sent these numbers.
static void check_problem_numbers(void) {
  static const fog_Problem problems[] = {
    fog_Problem_wrong_tile_count, fog_Problem_no_such_side,  fog_Problem_same_side,
    fog_Problem_no_such_scout,    fog_Problem_number_in_use, fog_Problem_off_the_map,
    fog_Problem_in_water,         fog_Problem_never_seen,    fog_Problem_no_such_ground,
  };
  for (size_t i = 0; i < sizeof problems / sizeof *problems; i++) EXPECT(problems[i] == i);
}

int main(void) {
  check_map();
  check_no_leftovers();
  check_no_leftovers_in_view();
  check_orders();
  check_new_scout_has_no_goal((fog_Cell){77, 120});
  check_new_scout_has_no_goal((fog_Cell){165, 160});
  check_goals_that_end();
  check_targets();
  check_sightings();
  check_alliances();
  check_falls();
  check_longest_map(65535, 2);
  check_longest_map(2, 65535);
  check_refusals();
  check_bad_ground();
  check_problem_numbers();
  puts("The C checks passed.");
}
