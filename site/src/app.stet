import widgets/dialog
import ./controls
import ./held
import ./hud { Hud }
import ./levels { LevelList }
import ./menus
import ./notice { SaveNotice }
import ./pause { PauseMenu, run_shortcut }
import ./race
import ./result { RaceResult }
import ./screens { Ending, Title }
import ./session
import ./stage { Stage }
import ./touch { TouchControls }

view Page() {
  <main
    class="dark"
    class.in-play={session.is_in_play}
    class.has-notice={notice.is_shown}
    on.keydown={press(event)}
    on.keyup={release(event)}
    on.contextmenu={if session.is_in_play { event.prevent_default() }}
  >
    // No pinch works during play, so this undoes one that was made in a menu.
    if session.is_in_play {
      <meta name="viewport" content="width=device-width, initial-scale=1, maximum-scale=1"/>
    }
    <Stage/>
    match session.scene {
      :title => <Title/>
      :revealed => <Ending/>
      :revealing => <button class="skip" on.click={session.skip_zoom()}>"Skip"</button>
      :finished => <RaceResult/>
      :diving | :playing | :shrinking(_, _) => {
        <Hud/>
        <TouchControls/>
      }
    }
    if menus.is_paused { <PauseMenu/> }
    if menus.is_list_open { <LevelList/> }
    <dialog.ConfirmDialog/>
    <SaveNotice/>
  </main>
}

fn press(key: KeyEvent) {
  if not is_for_runner(key) { return run_shortcut(key) }
  key.prevent_default()
  held.hold(:key(key.code), controls.buttons_for_key(key.code))
}

// Some browsers would click a focused button as Space comes up.
fn release(key: KeyEvent) {
  if is_for_runner(key) { key.prevent_default() }
  held.release(:key(key.code))
}

fn is_for_runner(key: KeyEvent) -> Bool {
  if not menus.are_closed or key.ctrl or key.meta or key.alt { return false }
  if controls.buttons_for_key(key.code).is_empty() { return false }
  if session.scene != :finished { return session.has_controls }

  // A result's buttons need only Space, so an arrow can be held ready for the next race.
  key.code != "Space" or race.is_late_jump(key.code)
}
