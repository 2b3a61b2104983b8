// Works out which parts of the sponge are on the screen. Floats are only ever used within a square
// that's about the size of the screen, and the way to that square is an address, so the picture is
// as exact a thousand levels down as it is at the top.
import ../rules/sponge { Ninth, middle }
import ./geometry { Rect, Vector, square }

// A square of the sponge, and where it is on the screen.
pub data Anchor { address: List<Ninth>, rect: Rect }

// A camera on an arena. `focus` is a place in it, from 0 to 1 each way, and is shown at
// `on_screen`. The arena is `arena_size` pixels wide, divided by three for each of `levels_out`.
pub data Shot {
  path: List<Ninth>,
  focus: Vector,
  on_screen: Vector,
  arena_size: F64,
  levels_out: F64 = 0.0,
}

// The square that's `levels` above the arena.
pub fn Shot.ancestor(self, levels: Int) -> Anchor {
  require 0 <= levels <= @path.size

  var focus = @focus
  for ninth in reverse @path[@path.size - levels..] { focus = (offset(ninth) + focus) / 3.0 }
  size = @arena_size * 3.0.pow(F64(levels) - @levels_out)
  Anchor { address: @path[..@path.size - levels], rect: square(@on_screen - focus * size, size) }
}

// The smallest square around the arena that, with its eight neighbors, is sure to fill the screen.
fn Shot.anchor(self, screen: Rect) -> Anchor {
  too_small_by = (max(screen.width(), screen.height()) / @arena_size).ln() / 3.0.ln()
  @ancestor((@levels_out + too_small_by).ceil().to_int_clamped(0, @path.size))
}

fn offset(ninth: Ninth) -> Vector { Vector { x: F64(ninth.column), y: F64(ninth.row) } }

// Holes in a square that's smaller than this are too many to list, and are drawn from a stamp.
const stamp_size = 81.0

pub data Survey {
  // The outer squares that the sponge was cut from. Whatever isn't in one is open.
  slabs: List<Rect> = [],
  // The holes, with the largest first.
  holes: List<Rect> = [],
  // The squares that the next round will remove, apart from those in stamps.
  doomed: List<Rect> = [],
  // Small squares, each of which has had `stamp_rounds` of drilling of its own.
  stamps: List<Rect> = [],
  stamp_rounds: Int = 0,
}

pub fn Survey.of(shot: Shot, round: Size, screen: Rect) -> Survey {
  anchor = shot.anchor(screen)
  var survey = Survey {}
  var squares = survey.add_surroundings(anchor, round, screen)
  var size = anchor.rect.width(), rounds_left = round - anchor.address.size
  while rounds_left > 0 {
    if size < stamp_size and rounds_left > 1 {
      return Survey { ..survey, stamps: squares, stamp_rounds: rounds_left }
    }

    survey.holes.append(squares.map(rect => part(rect, middle)))
    squares = squares.flat_map(rect => outer_parts(rect, screen))
    size /= 3.0
    rounds_left -= 1
  }

  if rounds_left == 0 { survey.doomed = squares.map(rect => part(rect, middle)) }
  survey
}

// Looks at the anchor and its neighbors, and returns those that are still sponge.
fn Survey.add_surroundings(edit self, anchor: Anchor, round: Size, screen: Rect) -> List<Rect> {
  size = anchor.rect.width()
  var solid = List<Rect>()
  for down in -1..=1 {
    for right in -1..=1 {
      rect = square(anchor.rect.corner() + Vector { x: F64(right), y: F64(down) } * size, size)
      if not rect.overlaps(screen) { continue }
      address = sponge.neighbor(anchor.address, right, down) else continue
      @slabs.push(rect)
      if sponge.is_solid(address, round) {
        solid.push(rect)
      } else {
        @holes.push(hole_around(address, rect, round))
      }
    }
  }

  solid
}

// The hole that an open square is part of. Where that goes on, it's only followed off the screen.
fn hole_around(address: [Ninth], rect: Rect, round: Size) -> Rect {
  far = rect.width() * 2.0
  Rect {
    left: rect.left - if is_open_beside(address, -1, 0, round) { far } else { 0.0 },
    top: rect.top - if is_open_beside(address, 0, -1, round) { far } else { 0.0 },
    right: rect.right + if is_open_beside(address, 1, 0, round) { far } else { 0.0 },
    bottom: rect.bottom + if is_open_beside(address, 0, 1, round) { far } else { 0.0 },
  }
}

fn is_open_beside(
  address: [Ninth],
  right: sponge.Offset,
  down: sponge.Offset,
  round: Size,
) -> Bool {
  sponge.neighbor(address, right, down) is some(beside) and not sponge.is_solid(beside, round)
}

fn part(rect: Rect, ninth: Ninth) -> Rect {
  third = rect.width() / 3.0
  square(rect.corner() + offset(ninth) * third, third)
}

pub fn outer_parts(rect: Rect, screen: Rect) -> List<Rect> {
  var parts = List<Rect>()
  for row in 0..3 {
    for column in 0..3 {
      ninth = Ninth { column, row }
      piece = part(rect, ninth)
      if ninth != middle and piece.overlaps(screen) { parts.push(piece) }
    }
  }

  parts
}
