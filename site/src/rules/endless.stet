// The levels below the story's. Each is worked out from its depth and its start, so everybody gets
// the same ones.
import random
import ./arena { Block, Pocket, blocks_across }
import ./course { Course }
import ./hazards { Bit }

const drop_count = 4

const all_blocks = List.filled_by(blocks_across * blocks_across, i => {
  Block { x: i % blocks_across, y: i / blocks_across }
})

pub fn course_at(depth: Size, start: Block) -> Course {
  var dice = random.new(depth)
  var stops: List<Block> = [start]
  for _ in 0..drop_count { stops.push(next_stop(stops, edit dice, is_small_room)) }
  last = next_stop(stops, edit dice, block => is_on_lane(block) and not block.is_room())
  checkpoint = Pocket.of(last) else panic("the last stop is always a pocket")

  var bits = List<Bit>()
  for block in all_blocks {
    is_near = stops.any(stop => distance(stop, block) <= 4)
    if not is_near or block == start or block == checkpoint { continue }
    if not is_on_lane(block) and not block.is_room() {
      if dice.below(100) < 60 { bits.push(Bit { block, rhythm: :jammed }) }
    } else if dice.below(100) < min(depth + 10, 40) {
      bits.push(Bit { block, rhythm: :pulsing(dice.below(4)) })
    }
  }

  Course { drops: stops[1..], checkpoint, bits, drill_speed: 330 + min(depth, 30) * 10 }
}

// The lanes are the rows and columns that join the rooms up. No bit is ever jammed in one, so there
// is always a way through.
fn is_on_lane(block: Block) -> Bool { block.x % 3 == 1 or block.y % 3 == 1 }

// A drop in the middle of the arena's great room would be a long climb for each try.
fn is_small_room(block: Block) -> Bool {
  block.is_room() and not (block.x / 9 == 1 and block.y / 9 == 1)
}

fn distance(a: Block, b: Block) -> Int { (a.x - b.x).abs() + (a.y - b.y).abs() }

// One of the nearest suitable blocks to the last stop, among those that are clear of all the stops.
fn next_stop(stops: [Block], edit dice: random.Rng, suits: fn(Block) -> Bool) -> Block {
  last = stops[stops.size - 1]
  choices =
    all_blocks.filter(block => suits(block) and stops.all(stop => distance(stop, block) > 3))
  choices.sorted_by(block => distance(last, block))[dice.below(6)]
}
