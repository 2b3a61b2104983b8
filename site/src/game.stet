// A journey as it's watched: in frames of any length, and through a camera.
import ./ghost { Ghost }
import ./picture/camera { Camera }
import ./picture/effects { Effects }
import ./picture/geometry { Vector, eased, share }
import ./picture/pose { Pose, in_next_arena, in_tiles }
import ./rules/journey { Hideout, Journey, Tally }
import ./rules/level { Event }
import ./rules/promises { ticked }
import ./rules/recording { Recording, Run }
import ./rules/runner { Input, ticks_per_second }
import ./scene { Scene, shrink_seconds }

const tick_ms = 1_000.0 / F64(ticks_per_second)

// A hidden tab gets no frames, so a long gap counts as a short one.
const longest_frame_ms = 100.0

pub type Game {
  pub readonly journey: Journey,
  pub readonly scene: Scene = :title,
  pub readonly scene_seconds: F64 = 0.0,
  pub readonly pose: Pose,
  pub readonly effects: Effects = Effects(),
  pub readonly camera: Camera,
  // This drives whatever spins or bobs.
  pub readonly seconds: F64 = 0.0,
  pub readonly is_race: Bool = false,
  pub readonly ghost: Ghost? = none,
  // The run that took her to her latest checkpoint.
  pub readonly last_run: Run? = none,
  recording: Recording = Recording(),
  spare_ms: F64 = 0.0,
}
  // A run's time is its level's clock, which begins with the countdown and goes on if she's caught.
  claim @recording.ticks == @journey.level.clock
  // A race has no shrinking and no ending, and the descent has no ghost.
  claim if @is_race { @scene is :diving | :playing | :finished } else { @ghost is none }
  claim every pub method { @is_race == old @is_race }
  // No countdown or warning runs during a zoom, when its marks could be too small to see.
  claim every pub method {
    if old @scene != :playing { identical(@journey, old @journey) }
  }

pub fn Game.new(journey: Journey) -> Game {
  require journey.level.clock == 0

  pose = Pose(journey.level.runner)
  Game { journey, pose, camera: Camera(pose.at) }
}

// The prover needs to be shown that a Game can exist, before it will reason about the page's.
pub spec fn example() -> Game { Game(Journey(journey.first_hideout, Tally {})) }

// Begins to zoom in on one level, for a race against its best run.
pub fn Game.race(hideout: Hideout, best: Run?) -> Game {
  claim result.is_race and result.journey.hideout == hideout and result.journey.level.clock == 0

  ghost = if best is some(run) { Ghost.of(run, hideout) } else { none }
  Game { ..Game(Journey(hideout, Tally {})), scene: :diving, is_race: true, ghost }
}

// The rules only ever take whole ticks, so a jump is also the same at every frame rate.
pub fn Game.advance(edit self, frame_ms: F64, next_input: fn() -> Input) -> List<Event> {
  ms = frame_ms.clamp(0.0, longest_frame_ms)
  @seconds += ms / 1_000.0
  @spare_ms += ms
  var events = List<Event>()
  while @spare_ms >= tick_ms {
    @spare_ms -= tick_ms
    events.append(@tick(next_input()))
  }

  @scene_seconds += ms / 1_000.0
  if @scene.duration(@journey.depth()) is some(duration) and @scene_seconds >= duration {
    @finish_scene()
  }

  @effects.advance(ms / 1_000.0)
  @camera.follow(@runner_at(), @journey.level.runner, ms / 1_000.0)
  events
}

fn Game.tick(edit self, input: Input) -> List<Event> {
  claim if old @scene != :playing { @scene != :playing and identical(@journey, old @journey) }

  // A tick goes by the journey and the buttons alone, race or descent, and ghost or no ghost. The
  // one difference is that a descent goes on to its next level.
  claim if old @scene == :playing and (@is_race or @scene == :playing) {
    ticked(old @journey, input) == some(@journey)
  }

  events = if @scene == :playing { @play(input) } else { List<Event>() }
  if @scene == :finished {
    @pose.settle(@journey.level.runner, @seconds)
  } else {
    @pose.tick(@journey.level.runner, events, @seconds)
  }

  if @journey.level.runner.motion is not :free and @journey.level.state == :running {
    @effects.leave_trail(@pose.at)
  }

  if events.has(:returned) { @camera.end_pan(@pose.at) }

  // This step only makes the proof quicker.
  prove if old @scene == :playing { ticked(old @journey, input) == some(@journey) }

  // A shrink clears the effects, so the checkpoint's own come after it.
  for event in events {
    if event != :reached_checkpoint { @show_effect_of(event) }
  }

  if events.has(:reached_checkpoint) {
    @finish_level()
    @show_effect_of(:reached_checkpoint)
  }

  events
}

fn Game.play(edit self, input: Input) -> List<Event> {
  claim ticked(old @journey, input) == some(@journey)
  claim identical(@scene, old @scene) and @is_race == old @is_race

  @recording.add(input)
  if edit @ghost is some(ghost) { ghost.tick(@seconds) }
  @journey.tick(input)
}

fn Game.show_effect_of(edit self, event: Event) {
  @effects.react(event, in_tiles(@journey.level.runner.at))
}

fn Game.finish_level(edit self) {
  @last_run = @recording.finish(@journey.depth())
  if @is_race { @show(:finished) } else { @shrink() }
}

fn Game.show(edit self, scene: Scene) {
  proved require if @is_race { scene is :diving | :playing | :finished }

  (@scene, @scene_seconds) = (scene, 0.0)
}

// Zooms in on her from the whole sponge.
pub fn Game.dive(edit self) {
  if @scene is :title | :revealed { @show(:diving) }
}

// Goes from the title to the start of the zoom out.
pub fn Game.reveal(edit self) {
  if @scene == :title { @show(:revealing) }
}

pub fn Game.retry(edit self) {
  if @scene != :playing { return }
  @journey.retry()
  @recording.note_retry()
  @pose.cut_to(@journey.level.runner)
}

// Goes on from a scene that has a set length, whether or not its time is up.
pub fn Game.finish_scene(edit self) {
  match @scene {
    :diving => @show(:playing)
    :shrinking(_, _) => @show(if @is_at_end() { :revealing } else { :playing })
    :revealing => @show(:revealed)
    :title | :playing | :revealed | :finished => {}
  }
}

// Whether she has just made the last checkpoint of a descent, and the drill has yet to follow.
pub fn Game.is_at_end(self) -> Bool {
  match @scene {
    :shrinking(_, _) => @journey.hideout.ends_a_descent()
    :revealing | :revealed => true
    :title | :diving | :playing | :finished => false
  }
}

// The rules shrink her at once. The picture starts from the same places in the new arena's tiles,
// and then zooms in.
fn Game.shrink(edit self) {
  require @journey.level.state == :escaped
  proved require not @is_race

  checkpoint = @journey.level.course.checkpoint
  drill = in_tiles(@journey.level.drill.at)
  @show(:shrinking(in_next_arena(@pose.at, checkpoint), in_next_arena(drill, checkpoint)))
  @camera.enter_next_arena(checkpoint)
  @journey.shrink()
  @recording = Recording()
  @effects = Effects()
  @pose = Pose(@journey.level.runner)
}

// How much of a shrink is still to come, from 1 down to 0.
pub fn Game.shrink_left(self) -> F64 {
  if @scene is :shrinking(_, _) {
    1.0 - eased(share(@scene_seconds, 0.1, shrink_seconds))
  } else {
    0.0
  }
}

// How far this frame is from the last tick to the next, from 0 to 1.
pub fn Game.tick_share(self) -> F64 { @spare_ms / tick_ms }

// Where to draw a runner, which is usually between her last two ticks.
pub fn Game.place_of(self, pose: Pose) -> Vector { pose.previous.toward(pose.at, @tick_share()) }

pub fn Game.runner_at(self) -> Vector {
  at = @place_of(@pose)
  :shrinking(from, _) = @scene else return at

  // She settles in the middle of the pocket, and her feet stay on its floor as she gets smaller.
  standing = at - Vector { y: 0.36 * (@runner_scale() - 1.0) }
  from.toward(standing, eased(share(@scene_seconds, 0.0, 0.25)))
}

// She shrinks a little ahead of the camera, so that it's plain which of the two has changed.
pub fn Game.runner_scale(self) -> F64 { 3.0.pow(@shrink_left().powi(3)) }
