// The page's state, and everything that changes it.
import ./descent
import ./game { Game }
import ./held
import ./notes
import ./records
import ./rules/hazards { beat_ticks }
import ./rules/journey { Hideout }
import ./sound

// It takes a player about this long to see that she has finished, and stop jumping.
const reaction_seconds = 0.8

pub var game = descent.saved_game()
pub var is_paused = false
pub var is_list_open = false

// The level's best time, just before her latest finish.
pub var best_before: Size? = none

// The game changes in every frame, so the views read these, which seldom do.
pub live scene = @game.scene
pub live depth = @game.journey.depth()
pub live is_race = @game.is_race
pub live has_controls = @scene is :diving | :playing | :shrinking(_, _)

// Whether a level or a race has the screen, with no menu over it.
pub live is_in_play = (@has_controls or @is_race) and not @is_paused and not @is_list_open

// Only a level can be paused, so any other scene closes the pause menu.
pub fn switch_to(take next: Game) {
  @game = next
  if not @has_controls { resume() }
}

pub fn advance(frame_ms: F64) {
  if @is_paused { return }
  (last_step, last_scene, had_controls) = (tune_step(), @scene, @has_controls)
  events = @game.advance(frame_ms, () => held.next_input())
  if had_controls and not @has_controls { held.let_go_of_fingers() }
  if events.has(:reached_checkpoint) { finish_level() }
  if @game.scene == :revealed and last_scene != :revealed { descent.settle_ending(@game) }
  for event in events {
    sound.play(notes.for_event(event, @game.journey.level.gathered()))
  }

  if tune_step() > last_step { sound.play(notes.for_step(tune_step(), @depth)) }
}

// The tune has two notes to each of the bits' beats.
fn tune_step() -> Size { @game.journey.level.clock / (beat_ticks / 2) }

fn finish_level() {
  run = @game.last_run else panic("a checkpoint always ends a run")
  @best_before = records.times.get(run.depth)
  records.keep_if_best(run)
  if not @game.is_race { descent.save_checkpoint(@game) }
}

pub fn dive() {
  sound.wake()
  held.let_go()
  @game.dive()
}

pub fn skip_zoom() {
  @game.finish_scene()
  if @game.scene == :revealed { descent.settle_ending(@game) }
}

pub fn pause() {
  held.let_go()
  @is_paused = @has_controls
}

pub fn resume() { @is_paused = false }

// The list opens over the title, a closing screen, a result or the pause menu, which stays as it
// is.
pub fn open_list() {
  held.let_go()
  @is_list_open = true
}

pub fn close_list() { @is_list_open = false }

pub fn retry() {
  if @is_race { restart_race() } else { @game.retry() }
  resume()
}

pub fn race(level_depth: Size) {
  sound.wake()
  held.let_go()
  (@is_paused, @is_list_open) = (false, false)
  @game = Game.race(Hideout.at(level_depth), records.best_at(level_depth))
}

fn restart_race() {
  held.carry_into_restart()
  @game = Game.race(@game.journey.hideout, records.best_at(@depth))
  @game.finish_scene()
}

pub fn leave_race() { switch_to(descent.saved_game()) }

// Whether this key went down before a race's result was shown, or only just after.
pub fn is_late_jump(code: Str) -> Bool {
  @game.scene_seconds < reaction_seconds or held.is_down(:key(code))
}
