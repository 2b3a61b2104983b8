// What the page is showing, and for how long.
import ./picture/geometry { Vector, eased, share }

// While she shrinks, `runner_from` and `drill_from` are where the two were, in the new arena's
// tiles. A race ends in `finished`, which shows its result.
pub type Scene =
  | title
  | diving
  | playing
  | shrinking(runner_from: Vector, drill_from: Vector)
  | revealing
  | revealed
  | finished

pub const shrink_seconds = 1.4

// The camera rests on her for a moment before it starts to pull back.
const reveal_rest_seconds = 1.2

// How long a scene lasts at this depth, or none if it waits for the player.
pub fn Scene.duration(self, depth: Size) -> F64? {
  match self {
    :diving => min(1.5 + 0.35 * F64(depth), 6.0)
    :shrinking(_, _) => shrink_seconds
    :revealing => reveal_rest_seconds + min(3.0 + 1.2 * F64(depth), 30.0)
    :title | :playing | :revealed | :finished => none
  }
}

// How far the camera has pulled back, from 0 for her own size to 1 for the whole sponge.
pub fn Scene.pull_back(self, seconds: F64, depth: Size) -> F64 {
  duration = @duration(depth) else 1.0
  match self {
    :title | :revealed => 1.0
    :diving => 1.0 - eased(share(seconds, 0.0, duration))
    :revealing => eased(share(seconds, reveal_rest_seconds, duration))
    :playing | :shrinking(_, _) | :finished => 0.0
  }
}
