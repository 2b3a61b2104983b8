// What a player does in a level, a tick at a time. The rules leave nothing to chance, so the same
// steps always make the same run.
import crc
import json { Json }
import ./arena { Direction }
import ./runner { Input, ticks_per_second }

// A run of over five minutes keeps its time, but not its steps.
const most_steps = 5 * 60 * ticks_per_second

// `retries` says that she was taken back to the start, at the player's wish, just before this tick.
pub data Step { input: Input, retries: Bool = false }

const aims: [Direction?; 5] = [none, :left, :right, :up, :down]

// A step fits in one byte. Saved runs are written in this code, so it can't change.
fn Step.code(self) -> u8 {
  claim step_of(result) == self

  aim = if @input.aim is some(direction) { Int(direction) + 1 } else { 0 }
  flags = bit(@retries, 8) + bit(@input.presses_dash, 4) + bit(@input.presses_jump, 2)
  u8((aim * 3 + @input.steer + 1) * 16 + flags + bit(@input.holds_jump, 1))
}

fn bit(is_set: Bool, value: Int) -> Int {
  if is_set { value } else { 0 }
}

fn step_of(code: u8) -> Step {
  input = Input {
    steer: Int(code) / 16 % 3 - 1,
    aim: aims[code / 48 % 5],
    holds_jump: code % 2 == 1,
    presses_jump: code / 2 % 2 == 1,
    presses_dash: code / 4 % 2 == 1,
  }

  Step { input, retries: code / 8 % 2 == 1 }
}

// Steps are packed in pairs of bytes: a code, and then how many times it's repeated.
spec fn unpacked(packed: [u8]) -> [Step] {
  if packed.size < 2 { return [] }
  last = packed.size - 2
  unpacked(packed[..last]) + List.filled(packed[last + 1], step_of(packed[last]))
}

pub type Recording { pub readonly ticks: Size = 0, packed: List<u8> = [], retries: Bool = false }
  claim @packed.size % 2 == 0

pub fn Recording.new() -> Recording { Recording {} }

pub fn Recording.note_retry(edit self) { @retries = true }

pub fn Recording.add(edit self, input: Input) {
  claim @ticks == old @ticks + 1 and not @retries
  claim if @ticks <= 30_000 {
    unpacked(@packed) == unpacked(old @packed) + [Step { input, retries: old @retries }]
  }

  code = Step { input, retries: replace(edit @retries, false) }.code()
  @ticks += 1
  size = @packed.size
  if @ticks > most_steps {
    @packed.clear()
  } else if size >= 2 and @packed[size - 2] == code and @packed[size - 1] < 255 {
    @packed[size - 1] += 1
  } else {
    @packed.extend([code, 1])
  }
}

// A finish of the level at this depth. Its time and its steps are saved as one, and a record that
// has been damaged fails its checksum, so it isn't read at all.
pub type Run { pub readonly depth: Size, pub readonly ticks: Size, packed: List<u8>, checksum: u32 }
  where packed.size % 2 == 0 and checksum == checksum_of(depth, ticks, packed)

pub Run is Json

fn checksum_of(depth: Size, ticks: Size, packed: [u8]) -> u32 {
  crc.crc32(crc.crc32(0, "{depth} {ticks} "), packed)
}

// Every catch used to send her to the start. A run that's made since then ends with this pair,
// which repeats a step no times, as no older one does. So the checksum covers it, and a tab that
// still has the older page can read the run's time.
const returns_to_drops_mark: List<u8> = [0, 0]

pub fn Recording.finish(self, depth: Size) -> Run {
  claim result.depth == depth and result.ticks == @ticks and result.returns_to_drops()
  claim unpacked(result.packed) == unpacked(@packed)

  packed = @packed + returns_to_drops_mark
  Run { depth, ticks: @ticks, packed, checksum: checksum_of(depth, @ticks, packed) }
}

pub fn Run.returns_to_drops(self) -> Bool { @packed.ends_with(returns_to_drops_mark) }

pub fn Run.steps(self) -> List<Step>? {
  claim if result is some(steps) { steps == unpacked(@packed) }
  claim (result is none) == (@ticks > 30_000)

  if @ticks > most_steps { return none }
  var steps = List<Step>()
  for pair in 0..@packed.size / 2 {
    steps.append(List.filled(@packed[pair * 2 + 1], step_of(@packed[pair * 2])))
  }

  steps
}
