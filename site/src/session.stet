// The game that's on the page, and what each frame of it leads to.
import ./descent
import ./game { Game }
import ./held
import ./menus
import ./notes
import ./records
import ./sound

pub var game = descent.saved_game()

// The game changes in every frame, so the views read these, which seldom do.
pub live scene = @game.scene
pub live depth = @game.journey.depth()
pub live is_race = @game.is_race
pub live has_controls = @scene is :diving | :playing | :shrinking(_, _)

// Whether a level or a race has the screen, with no menu over it.
pub live is_in_play = (@has_controls or @is_race) and menus.are_closed

pub fn advance(frame_ms: F64) {
  if menus.is_paused { return }
  (last_clock, last_scene, had_controls) = (@game.journey.level.clock, @scene, @has_controls)
  events = @game.advance(frame_ms, () => held.next_input())
  if had_controls and not @has_controls { held.let_go_of_fingers() }
  if events.has(:reached_checkpoint) { finish_level() }
  if @game.scene == :revealed and last_scene != :revealed { descent.settle_ending() }
  sound.play(notes.for_frame(events, @game.journey, last_clock))
}

fn finish_level() {
  records.keep_if_best(@game.last_run else panic("a checkpoint always ends a run"))
  if not @game.is_race { descent.save_checkpoint() }
}

// Only a level can be paused, so any other scene closes the pause menu.
pub fn switch_to(take next: Game) {
  @game = next
  if not @has_controls { menus.resume() }
}

// The descent and a race both begin with a zoom in, at the press of a button.
pub fn dive_into(take next: Game) {
  sound.wake()
  held.let_go()
  menus.close_all()
  @game = next
  @game.dive()
}

pub fn skip_zoom() {
  @game.finish_scene()
  if @game.scene == :revealed { descent.settle_ending() }
}

pub fn return_to_start() { @game.retry() }
