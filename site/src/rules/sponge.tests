// The address of the square in column x and row y, when the sponge is cut `depth` times.
pub fn address_of(x: Int, y: Int, depth: Size) -> List<Ninth> {
  List.filled_by(depth, step => {
    size = 3.pow(depth - 1 - step)
    Ninth { column: x / size % 3, row: y / size % 3 }
  })
}

fn picture(round: Size) -> List<Text> {
  List.filled_by(9, y => List.filled_by(9, x => symbol(address_of(x, y, 2), round)).join(""))
}

fn symbol(address: [Ninth], round: Size) -> Text {
  if is_doomed(address, round) { "!" } else if is_solid(address, round) { "#" } else { "." }
}

test "after one round the middle is gone, and the middles of the other eight are doomed" {
  expect picture(1) == [
    "#########",
    "#!##!##!#",
    "#########",
    "###...###",
    "#!#...#!#",
    "###...###",
    "#########",
    "#!##!##!#",
    "#########",
  ]
}

test "each round leaves eight ninths of what there was" {
  round = each(0..=3)
  squares = List.filled_by(27 * 27, i => address_of(i % 27, i / 27, 3))
  solid = squares.count(address => is_solid(address, round))
  expect solid == [729, 648, 576, 512][round]
}

test "a hole a thousand levels down opens in its own round, and not before" {
  address = List.filled(999, Ninth { column: 2, row: 1 }) + [middle]
  expect is_solid(address, 998) and not is_doomed(address, 998)
  expect is_solid(address, 999) and is_doomed(address, 999)
  expect not is_solid(address, 1000) and not is_doomed(address, 1000)
}

test "a neighbor is one column or row along, unless that's outside the sponge" {
  (right, down) = (each(-1..=1), each(-1..=1))
  for y in 0..27 {
    for x in 0..27 {
      found = neighbor(address_of(x, y, 3), right, down)
      if 0 <= x + right < 27 and 0 <= y + down < 27 {
        expect found == address_of(x + right, y + down, 3)
      } else {
        expect found is none
      }
    }
  }
}
