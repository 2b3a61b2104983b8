// The page's state, and everything that changes it.
import ./controls { Button, Controls }
import ./game { Game }
import ./rules/journey { Journey, Tally, first_hideout }

pub var game = Game(Journey(first_hideout, Tally {}))
var controls = Controls()

pub fn advance(frame_ms: F64) { _ = @game.advance(frame_ms, edit @controls) }

pub fn dive() { @game.dive() }

pub fn hold(source: Str, buttons: [Button]) { @controls.hold(source, buttons) }
pub fn release(source: Str) { @controls.release(source) }
