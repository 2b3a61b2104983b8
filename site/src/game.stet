// A journey as it's watched: in frames of any length, and through a camera.
import ./controls { Controls }
import ./picture/geometry { Vector }
import ./picture/pose { Pose }
import ./rules/journey { Journey }
import ./rules/level { Event }
import ./rules/runner { ticks_per_second }

const tick_ms = 1_000.0 / F64(ticks_per_second)

// A hidden tab gets no frames, so a long gap counts as a short one.
const longest_frame_ms = 100.0

pub type Game {
  pub readonly journey: Journey,
  pub readonly pose: Pose,
  // The place in the arena that the camera looks at, in tiles.
  pub readonly camera: Vector,
  // This drives whatever spins or bobs.
  pub readonly seconds: F64 = 0.0,
  spare_ms: F64 = 0.0,
}

pub fn Game.new(journey: Journey) -> Game {
  pose = Pose(journey.level.runner)
  Game { journey, pose, camera: pose.at }
}

// The rules only ever take whole ticks, so a jump is also the same at every frame rate.
pub fn Game.advance(edit self, frame_ms: F64, edit controls: Controls) -> List<Event> {
  ms = frame_ms.clamp(0.0, longest_frame_ms)
  @seconds += ms / 1_000.0
  @spare_ms += ms
  var events = List<Event>()
  while @spare_ms >= tick_ms {
    @spare_ms -= tick_ms
    events.append(@tick(edit controls))
  }

  @follow_runner(ms / 1_000.0)
  events
}

fn Game.tick(edit self, edit controls: Controls) -> List<Event> {
  events = @journey.tick(controls.next_input())
  @pose.tick(@journey.level.runner, @seconds)
  for event in events {
    match event {
      :moved(feat) => @pose.react(feat)
      :returned => @pose = Pose(@journey.level.runner)
      else => {}
    }
  }

  events
}

// Where to draw her, between her last two ticks.
pub fn Game.runner_at(self) -> Vector { @pose.previous.toward(@pose.at, @spare_ms / tick_ms) }

// In a long fall the camera looks ahead, to show where she'll land.
fn Game.follow_runner(edit self, seconds: F64) {
  ahead = Vector { y: F64(max(@journey.level.runner.speed_y - 1_100, 0)) / 110.0 }
  @camera = @camera.toward(@runner_at() + ahead, 1.0 - (-5.0 * seconds).exp())
}
