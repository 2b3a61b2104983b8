import ../helpers/boxes { window_of }
import ../rules/arena { Tile }
import ./camera

const screen = window_of(900, 600)
const center = Vector { x: 450.0, y: 300.0 }

type TileIndex = Int where 0 <= it < 81

// The address of a tile that may be in one of the arenas next to this one.
fn address_near(path: [Ninth], x: Int, y: Int) -> List<Ninth>? {
  arena_path = try sponge.neighbor(path, x.floor_div(81), y.floor_div(81))
  arena_path + Tile { x: x.floor_mod(81), y: y.floor_mod(81) }.address()
}

// With tiles of 30 pixels, compares every tile on the screen with what its address says.
fn expect_true_picture(path: [Ninth], x: Int, y: Int, round: Size) {
  focus = Vector { x: F64(x) + 0.5, y: F64(y) + 0.5 } / 81.0
  survey = Survey.of(Shot { path, focus, on_screen: center, arena_size: 2_430.0 }, round, screen)
  expect survey.stamps.is_empty()
  for down in -9..=9 {
    for right in -14..=14 {
      at = center + Vector { x: F64(right), y: F64(down) } * 30.0
      looks_solid = survey.slabs.any(it => it.has(at)) and not survey.holes.any(it => it.has(at))
      is_marked = survey.doomed.any(it => it.has(at))
      address = address_near(path, x + right, y + down) else {
        expect not looks_solid and not is_marked
        continue
      }

      // The middle of a tile is also the middle of its own middle ninth.
      expect looks_solid == sponge.is_solid(address, round)
      expect is_marked == sponge.is_doomed(address + [middle], round)
    }
  }
}

test "the holes and the marks on the screen are those that the addresses give" (
  steps: List<Ninth>,
  x: TileIndex,
  y: TileIndex,
  is_drilled: Bool,
) {
  path = steps.filter(ninth => ninth != middle)
  expect_true_picture(path, x, y, path.size + if is_drilled { 4 } else { 3 })
}

test "it's still exact a thousand levels down, on the very edge of the largest hole" {
  path = [Ninth { column: 0, row: 1 }] + List.filled(999, Ninth { column: 2, row: 0 })
  expect_true_picture(path, 78, 3, each(1_003, 1_004))
}

test "from a thousand levels out, the whole sponge is where the shot puts it" {
  path = List.filled(1_000, Ninth { column: 2, row: 0 })
  shot = Shot { path, focus: Vector {}, on_screen: center, arena_size: 270.0, levels_out: 1_000.0 }
  survey = Survey.of(shot, 1_003, screen)
  expect survey.slabs.size == 1
  expect (survey.slabs[0].corner() - Vector { x: 180.0, y: 300.0 }).length() < 0.001
  expect survey.holes.size == 9 and survey.stamps.size == 64 and survey.stamp_rounds == 1_001
}

type WindowSide = Int where 1 <= it <= 4_000

test "in a window of any size, a level's doomed squares are large enough to be marked" (
  width: WindowSide,
  height: WindowSide,
  is_drilled: Bool,
) {
  window = window_of(width, height)
  tile = camera.tile_pixels(window)

  // The camera is on the first pocket, or once that's gone, on the middle of the tile below it.
  focus = Vector { x: 1.5, y: if is_drilled { 2.5 } else { 1.5 } } / 81.0
  shot = Shot { path: [], focus, on_screen: window.center(), arena_size: tile * 81.0 }
  survey = Survey.of(shot, if is_drilled { 4 } else { 3 }, window)
  expect survey.stamps.is_empty()
  expect survey.doomed.any(it => it.has(window.center()))
}

// The address of a point that's from 0 to 1 each way across the whole sponge.
fn address_at(point: Vector, depth: Size) -> List<Ninth> {
  square = point * 3.0.powi(depth)
  sponge.address_of(square.x.floor().to_int_clamped(), square.y.floor().to_int_clamped(), depth)
}

type Percent = Int where 0 <= it <= 100

// Twelve levels down, floats can still place the whole sponge, with no use of neighbors.
test "all through a zoom, the holes and the stamps are where the addresses put them" (
  steps: List<Ninth>,
  zoom: Percent,
) {
  path = steps.filter(ninth => ninth != middle).chunks(12).first() else []
  round = path.size + 3
  levels_out = (F64(path.size) + 2.0) * F64(zoom) / 100.0
  focus = Vector { x: 0.1237, y: 0.7411 }
  shot = Shot { path, focus, on_screen: center, arena_size: 2_430.0, levels_out }
  whole = shot.ancestor(path.size).rect
  survey = Survey.of(shot, round, screen)
  for i in 0..200 {
    at = Vector { x: F64(i % 20) * 45.0 + 3.1, y: F64(i / 20) * 60.0 + 1.7 }
    expect survey.slabs.any(it => it.has(at)) == whole.has(at)
    if not whole.has(at) { continue }
    address = address_at((at - whole.corner()) / whole.width(), round)

    // The rounds that aren't listed as holes are left to the stamps.
    listed_rounds = round - survey.stamp_rounds
    expect survey.holes.any(it => it.has(at)) == not sponge.is_solid(address, listed_rounds)
    if survey.stamp_rounds > 0 {
      stamp = survey.stamps.first_where(it => it.has(at))
      expect (stamp is not none) == sponge.is_solid(address, listed_rounds)
      if stamp is some(it) {
        expect (it.width() * 3.0.powi(listed_rounds) / whole.width()).is_near(1.0, 0.001)
      }
    }
  }
}
