// The page's state, and everything that changes it.
import storage
import ./controls { Button, Controls }
import ./game { Game }
import ./notes
import ./records
import ./rules/bests
import ./rules/hazards { beat_ticks }
import ./rules/journey { Hideout, Journey, Tally, first_hideout }
import ./rules/progress { Progress }
import ./sound

// It takes a player about this long to see that she has finished, and stop jumping.
const reaction_seconds = 0.8

// The title is right within this long of opening, even after a crash.
const opening_seconds = 1.0

// Of the areas that a slot can have, only :unsent outlasts a crash. Earlier versions saved in
// :local, and that stands until there's a save here. It's never copied over, since just after a
// crash this area looks empty, and the copy would replace what's about to be put back.
live older_save = storage.slot("progress", Progress {})

live saved = storage.slot(
  "progress",
  @older_save.value,
  area: :unsent,
  shows_notice: false,
  on.outside_change: follow_save(),
)

pub var game = saved_game()
pub var is_paused = false
pub var is_list_open = false
var controls = Controls()

// The level's best time, just before her latest finish.
pub var best_before: Size? = none

pub live has_failed_to_save = @saved.has_failed
pub live owes_ending = @saved.value.owes_ending
pub live listed_depths = bests.listed(records.times, @saved.value.hideout.depth())

// The game changes in every frame, so the views read these, which seldom do.
pub live scene = @game.scene
pub live depth = @game.journey.depth()
pub live is_race = @game.is_race
pub live has_controls = @scene is :diving | :playing | :shrinking(_, _)

// Whether a level or a race has the screen, with no menu over it.
pub live is_in_play = (@has_controls or @is_race) and not @is_paused and not @is_list_open

fn saved_game() -> Game { Game(Journey(@saved.value.hideout, @saved.value.tally)) }

// What a crash took comes back a moment after the page opens. The title follows it, and so does a
// dive that was begun too soon to know of it.
fn follow_save() {
  is_hasty_dive = @scene == :diving and not @is_race and @game.seconds < opening_seconds
  if @scene != :title and not is_hasty_dive { return }
  (hideout, tally) = (@game.journey.hideout, @game.journey.tally)
  if hideout == @saved.value.hideout and tally == @saved.value.tally { return }
  (@game, @is_paused) = (saved_game(), @is_paused and not @owes_ending)
  if is_hasty_dive and not @owes_ending { @game.dive() }
}

pub fn advance(frame_ms: F64) {
  if @is_paused { return }
  (last_step, last_scene) = (tune_step(), @scene)
  events = @game.advance(frame_ms, edit @controls)
  if events.has(:reached_checkpoint) { finish_level() }
  if @game.scene == :revealed and last_scene != :revealed { settle_ending() }
  for event in events {
    sound.play(notes.for_event(event, @game.journey.level.gathered()))
  }

  if tune_step() > last_step { sound.play(notes.for_step(tune_step(), @depth)) }
}

// The tune has two notes to each of the bits' beats.
fn tune_step() -> Size { @game.journey.level.clock / (beat_ticks / 2) }

fn finish_level() {
  run = @game.last_run else panic("a checkpoint always ends a run")
  @best_before = records.times.get(run.depth)
  records.keep_if_best(run)
  if not @game.is_race { save() }
}

// Apart from starting over, only these two change the saved descent, and no race can call them.
fn save() {
  proved require not @game.is_race

  (hideout, tally) = (@game.journey.hideout, @game.journey.tally)
  @saved.change(it => it.reach_checkpoint(hideout, tally))
}

fn settle_ending() {
  proved require not @game.is_race

  (hideout, tally) = (@game.journey.hideout, @game.journey.tally)
  @saved.change(it => it.settle_ending(hideout, tally))
}

// The ending may have been earned in another tab, since this one opened.
pub fn see_ending() {
  @game = saved_game()
  @game.reveal()
}

pub fn dive() {
  sound.wake()

  // A finger that was down when the last descent ended has lifted unheard.
  @controls = Controls()
  @game.dive()
}

pub fn skip_zoom() {
  @game.finish_scene()
  if @game.scene == :revealed { settle_ending() }
}

pub fn pause() {
  @controls = Controls()
  @is_paused = @has_controls
}

pub fn resume() { @is_paused = false }

// The list opens over the title, a closing screen, a result or the pause menu, which stays as it
// is.
pub fn open_list() { (@controls, @is_list_open) = (Controls(), true) }
pub fn close_list() { @is_list_open = false }

pub fn retry() {
  if @is_race { restart_race() } else { @game.retry() }
  resume()
}

pub fn race(level_depth: Size) {
  sound.wake()
  (@controls, @is_paused, @is_list_open) = (Controls(), false, false)
  @game = Game.race(Hideout.at(level_depth), records.best_at(level_depth))
}

fn restart_race() {
  @controls.keep_only_held_keys()
  @game = Game.race(@game.journey.hideout, records.best_at(@depth))
  @game.finish_scene()
}

pub fn leave_race() {
  @is_paused = false
  @game = saved_game()
}

pub fn start_over() {
  @is_paused = false
  @saved.set(Progress {})
  @game = Game(Journey(first_hideout, Tally {}))
}

// Whether this key went down before a race's result was shown, or only just after.
pub fn is_late_jump(source: Str) -> Bool {
  @game.scene_seconds < reaction_seconds or @controls.is_down(source)
}

pub fn hold(source: Str, buttons: [Button]) { @controls.hold(source, buttons) }
pub fn release(source: Str) { @controls.release(source) }
