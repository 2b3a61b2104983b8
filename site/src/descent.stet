// The saved descent, which all of a player's tabs share, and which outlasts a crash.
import storage
import ./game { Game }
import ./rules/journey { Journey, Tally, first_hideout }
import ./rules/progress { Progress }
import ./session

// The title is right within this long of opening, even after a crash.
const opening_seconds = 1.0

// Of the areas that a slot can have, only :unsent outlasts a crash. Earlier versions saved in
// :local, and that stands until there's a save here. It's never copied over, since just after a
// crash this area looks empty, and the copy would replace what's about to be put back.
live older_save = storage.slot("progress", Progress {})

live saved = storage.slot(
  "progress",
  @older_save.value,
  area: :unsent,
  shows_notice: false,
  on.outside_change: follow_save(),
)

pub live has_failed_to_save = @saved.has_failed
pub live owes_ending = @saved.value.owes_ending
pub live depth = @saved.value.hideout.depth()

// The title, ready to go on from the saved checkpoint.
pub fn saved_game() -> Game { Game(Journey(@saved.value.hideout, @saved.value.tally)) }

// What a crash took comes back a moment after the page opens, just as another tab's save does. The
// title follows it, and so does a dive that was begun too soon to know of it.
fn follow_save() {
  shown = session.game
  is_hasty_dive = shown.scene == :diving and not shown.is_race and shown.seconds < opening_seconds
  if shown.scene != :title and not is_hasty_dive { return }
  (hideout, tally) = (shown.journey.hideout, shown.journey.tally)
  if hideout == @saved.value.hideout and tally == @saved.value.tally { return }

  // An owed ending is offered on the title, so the dive is called off.
  var game = saved_game()
  if is_hasty_dive and not @owes_ending { game.dive() }
  session.switch_to(game)
}

// Apart from starting over, only these two change the saved descent, and no race can call them.
pub fn save_checkpoint() {
  proved require not session.game.is_race

  (hideout, tally) = (session.game.journey.hideout, session.game.journey.tally)
  @saved.change(it => it.reach_checkpoint(hideout, tally))
}

pub fn settle_ending() {
  proved require not session.game.is_race

  (hideout, tally) = (session.game.journey.hideout, session.game.journey.tally)
  @saved.change(it => it.settle_ending(hideout, tally))
}

// Goes on down from the title or a closing screen.
pub fn go_on() { session.dive_into(session.game) }

// The ending may have been earned in another tab, since this one opened.
pub fn see_ending() {
  var game = saved_game()
  game.reveal()
  session.switch_to(game)
}

pub fn start_over() {
  @saved.set(Progress {})
  session.switch_to(Game(Journey(first_hideout, Tally {})))
}
