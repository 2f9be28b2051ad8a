// A short chase, as the red side sees it. The camera and the drawing are all here, in C.
//
// Usage: demo [CAMERA_WIDTH]
#include <stdio.h>
#include <stdlib.h>
#include "fog.h"

enum { WIDTH = 36, HEIGHT = 11, LAST_TICK = 40 };
enum { RED, BLUE, GREEN, SIDE_COUNT };

// A digit is grass at that height, T is forest and ~ is water.
static const char *const land[HEIGHT] = {
  "....TTT.........~~~.......TTT.......",
  "...TTTT..........~~......TTTT..22...",
  "....T.....2442....~~......T...2442..",
  ".........246642...~~.........246642.",
  ".........246642....~~........246642.",
  "..........2442.....~~.........2442..",
  "...............................22...",
  "...................~~...............",
  "..TT........TTT....~~~.....TT.......",
  ".TTTT......TTTTT....~~~...TTTT......",
  "..TT........TTT......~~~...TT.......",
};

static const fog_ScoutId red = {.side = RED, .number = 1};
static const fog_ScoutId blue = {.side = BLUE, .number = 1};
static const fog_ScoutId green = {.side = GREEN, .number = 1};

// Takes the result of any call that may be refused. Its first kind is always `ok`.
#define MUST(call) \
  __extension__({ \
    __typeof__(call) answer = (call); \
    if (answer.kind != fog_NothingOrProblem_ok) { \
      fprintf(stderr, "%s was refused with problem %d\n", #call, answer.failed); \
      exit(1); \
    } \
    answer; \
  })

static fog_RawTile tile_of(char mark) {
  if (mark == 'T') return (fog_RawTile){.ground = fog_Ground_forest};
  if (mark == '~') return (fog_RawTile){.ground = fog_Ground_water};
  return (fog_RawTile){.height = mark == '.' ? 0 : mark - '0', .ground = fog_Ground_grass};
}

static char mark_of(fog_Place place) {
  if (place.kind == fog_Place_unexplored) return ' ';
  bool is_watched = place.kind == fog_Place_watched;
  fog_Tile tile = is_watched ? place.watched : place.remembered;
  if (tile.ground == fog_Ground_forest) return is_watched ? 'T' : 't';
  if (tile.ground == fog_Ground_water) return '~';
  if (tile.height > 0) return is_watched ? '0' + tile.height : '^';
  return is_watched ? '.' : '-';
}

// Each cell is two characters: its ground or a piece, and then a ? if blue could be there unseen.
typedef struct { char cells[HEIGHT][WIDTH][2]; } Picture;

static void shade_region(Picture *picture, const fog_World *world, fog_ScoutId rival) {
  fog_CellList region = MUST(fog_World_possible_cells(world, RED, &rival)).ok;
  for (size_t i = 0; i < region.size; i++) picture->cells[region.data[i].y][region.data[i].x][1] = '?';
  fog_drop_CellList(&region);
}

static Picture draw(const fog_World *world) {
  Picture picture;
  fog_PlaceList map = MUST(fog_World_map(world, RED)).ok;
  for (size_t i = 0; i < map.size; i++) {
    picture.cells[i / WIDTH][i % WIDTH][0] = mark_of(map.data[i]);
    picture.cells[i / WIDTH][i % WIDTH][1] = ' ';
  }
  fog_drop_PlaceList(&map);

  fog_View view = MUST(fog_World_view(world, RED)).ok;
  for (size_t i = 0; i < view.lost.size; i++) shade_region(&picture, world, view.lost.data[i]);
  for (size_t i = 0; i < view.stale.size; i++) {
    fog_Sighting marker = view.stale.data[i];
    shade_region(&picture, world, marker.scout);
    picture.cells[marker.cell.y][marker.cell.x][0] = "rbg"[marker.scout.side];
  }
  for (size_t i = 0; i < view.fallen.size; i++) {
    fog_Cell cell = view.fallen.data[i].cell;
    picture.cells[cell.y][cell.x][0] = 'x';
  }
  for (size_t i = 0; i < view.visible.size; i++) {
    fog_Piece piece = view.visible.data[i];
    picture.cells[piece.cell.y][piece.cell.x][0] = "RBG"[piece.scout.side];
  }
  fog_drop_View(&view);
  return picture;
}

// The camera only crops the picture. The library is never told about it.
static void show(const fog_World *world, int camera_width, int tick, const char *caption) {
  Picture picture = draw(world);
  printf("\nTick %d. %s\n", tick, caption);
  for (int y = 0; y < HEIGHT; y++) printf("|%.*s|\n", 2 * camera_width, (const char *)picture.cells + y * WIDTH * 2);
}

// Gives the orders that come before a tick, and returns a caption if that tick should be shown.
static const char *play(fog_World *world, int tick) {
  switch (tick) {
    case 1:
      MUST(fog_World_add_scout(world, &red, &(fog_Cell){.x = 8, .y = 6}, 6));
      MUST(fog_World_add_scout(world, &blue, &(fog_Cell){.x = 14, .y = 6}, 6));
      MUST(fog_World_add_scout(world, &green, &(fog_Cell){.x = 31, .y = 4}, 8));
      return "Red spots blue beyond the hill.";
    case 2:
      MUST(fog_World_order(world, &red, &(fog_Cell){.x = 5, .y = 6}));
      MUST(fog_World_order(world, &blue, &(fog_Cell){.x = 28, .y = 6}));
      return NULL;
    case 5:
      return "Red has backed off. A stale marker is left, in a growing region.";
    case 6:
      MUST(fog_World_order(world, &red, &(fog_Cell){.x = 12, .y = 4}));
      return NULL;
    case 14:
      return "From the hilltop, red sees the marker's cell empty.";
    case 22:
      MUST(fog_World_set_alliance(world, RED, GREEN, true));
      return "Red allies with green, whose lookout has blue in sight.";
    case 23:
      MUST(fog_World_order(world, &blue, &(fog_Cell){.x = 27, .y = 9}));
      MUST(fog_World_order(world, &red, &(fog_Cell){.x = 26, .y = 8}));
      return NULL;
    case 27:
      MUST(fog_World_remove_scout(world, &blue));
      return NULL;
    case 30:
      return "Blue has fallen among the trees. Red doesn't know, so the region still grows.";
    case LAST_TICK:
      return "At the edge of the wood, red finds blue's remains.";
    default:
      return NULL;
  }
}

int main(int argc, char **argv) {
  int camera_width = argc == 2 ? atoi(argv[1]) : WIDTH;
  if (argc > 2 || camera_width < 1 || camera_width > WIDTH) {
    fprintf(stderr, "Usage: demo [CAMERA_WIDTH], with a width from 1 to %d\n", WIDTH);
    return 2;
  }

  fog_RawTile tiles[WIDTH * HEIGHT];
  for (int i = 0; i < WIDTH * HEIGHT; i++) tiles[i] = tile_of(land[i / WIDTH][i % WIDTH]);
  fog_World world = MUST(fog_World_new(WIDTH, HEIGHT, (fog_RawTileSlice){tiles, WIDTH * HEIGHT}, SIDE_COUNT)).ok;

  puts("R B G  scouts        b  stale marker     ?  blue could be here     x  remains");
  puts(". 4 T  watched       - ^ t  remembered   ~  water");
  for (int tick = 1; tick <= LAST_TICK; tick++) {
    const char *caption = play(&world, tick);
    fog_World_tick(&world);
    if (caption) show(&world, camera_width, tick, caption);
  }
  fog_drop_World(&world);
}
