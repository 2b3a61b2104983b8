// What a level asks of the runner. A course never adds or removes a wall.
import ./arena { Block, BlockIndex, Pocket }
import ./hazards { Bit }

// The checkpoint wakes once all of the drops are gathered.
pub data Course { drops: List<Block>, checkpoint: Pocket, bits: List<Bit>, drill_speed: Int }

// Each block of a map, with the symbol that's drawn for it. Symbols are one space apart.
pub fn symbols(map: Str, left: Int, top: Int) -> List<(Block, u8)> {
  var found = List<(Block, u8)>()
  for row, line in map.lines() {
    for column in 0..line.size by 2 {
      x = BlockIndex.of(left + column / 2) else panic("the map is too wide for its arena")
      y = BlockIndex.of(top + row) else panic("the map is too tall for its arena")
      found.push((Block { x, y }, line[column]))
    }
  }

  found
}

// On a map, `C` is the checkpoint, and `*` is a drop. `x` is a jammed bit, and a digit from 0 to 3
// is a bit that pulses on that beat. A letter from `a` to `d` is a drop in such a bit's block.
// The rest is there for the reader: `S` for the start, `.` for a pocket and `_` for a room.
pub fn Course.read(map: Str, left: Int, top: Int, drill_speed: Int) -> Course {
  var drops = List<Block>(), bits = List<Bit>()
  var found_checkpoint: Pocket? = none
  for (block, symbol) in symbols(map, left, top) {
    if symbol is '*' | 'a'..='d' { drops.push(block) }
    match symbol {
      'C' => found_checkpoint = Pocket.of(block)
      'x' => bits.push(Bit { block, rhythm: :jammed })
      '0'..='3' => bits.push(Bit { block, rhythm: :pulsing(Int(symbol - '0')) })
      'a'..='d' => bits.push(Bit { block, rhythm: :pulsing(Int(symbol - 'a')) })
      else => continue
    }
  }

  checkpoint = found_checkpoint else panic("the map has no checkpoint in a pocket")
  Course { drops, checkpoint, bits, drill_speed }
}
