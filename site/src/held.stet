// The keys and fingers that the player is holding, and the moments at which the page lets them go.
import ./controls { Button, Controls, Source }
import ./rules/runner { Input }

var controls = Controls()

pub live lit_arrows = @controls.arrows_under_fingers()

pub fn hold(source: Source, buttons: [Button]) { @controls.hold(source, buttons) }
pub fn release(source: Source) { @controls.release(source) }
pub fn is_down(source: Source) -> Bool { @controls.is_down(source) }
pub fn next_input() -> Input { @controls.next_input() }

// The page may not hear a key or a finger come up behind a menu, or while it's away. So it lets go
// of them all when play is broken off, and a dive begins with none.
pub fn let_go() { @controls = Controls() }

// Nor does it hear a finger lift from a control that has left the screen.
pub fn let_go_of_fingers() { @controls.release_fingers() }

// A restarted race has no zoom in which to get ready, so a key can be held through to it.
pub fn carry_into_restart() { @controls.restart() }
