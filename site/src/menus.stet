// Which menus are open over the game.
import ./held
import ./session

pub var is_paused = false

// The list opens over the title, a closing screen, a result or the pause menu, which stays as it
// is.
pub var is_list_open = false

pub live are_closed = not @is_paused and not @is_list_open

// Only a level can be paused, but a key can also be held at a race's result.
pub fn pause() {
  held.let_go()
  @is_paused = session.has_controls
}

pub fn open_list() {
  held.let_go()
  @is_list_open = true
}

pub fn resume() { @is_paused = false }
pub fn close_list() { @is_list_open = false }
pub fn close_all() { (@is_paused, @is_list_open) = (false, false) }
