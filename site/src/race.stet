// Beginning, restarting and leaving a race.
import ./descent
import ./game { Game }
import ./held
import ./records
import ./rules/journey { Hideout }
import ./session

// It takes a player about this long to see that she has finished, and stop jumping.
const reaction_seconds = 0.8

pub fn begin(depth: Size) {
  session.dive_into(Game.race(Hideout.at(depth), records.best_at(depth)))
}

pub fn restart() {
  var game = Game.race(session.game.journey.hideout, records.best_at(session.depth))
  game.finish_scene()
  held.carry_into_restart()
  session.switch_to(game)
}

pub fn leave() { session.switch_to(descent.saved_game()) }

// Whether this key went down before the result was shown, or only just after.
pub fn is_late_jump(code: Str) -> Bool {
  session.game.scene_seconds < reaction_seconds or held.is_down(:key(code))
}
