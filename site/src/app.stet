import widgets/dialog
import ./controls
import ./hud { Hud }
import ./levels { LevelList }
import ./pause { PauseMenu, run_shortcut }
import ./screens { Ending, Title }
import ./session
import ./stage { Stage }
import ./touch { TouchControls }

view Page() {
  <main class="dark" on.keydown={press(event)} on.keyup={release(event)}>
    <Stage/>
    match session.scene {
      :title => <Title/>
      :revealed => <Ending/>
      :revealing => <button class="skip" on.click={session.skip_zoom()}>"Skip"</button>
      :diving | :playing | :shrinking(_, _) | :finished => {
        <Hud/>
        <TouchControls/>
      }
    }
    if session.is_paused { <PauseMenu/> }
    if session.is_list_open { <LevelList/> }
    <dialog.ConfirmDialog/>
  </main>
}

fn press(key: KeyEvent) {
  if not is_for_runner(key) { return run_shortcut(key) }
  key.prevent_default()
  session.hold(key.code, controls.buttons_for_key(key.code))
}

// Some browsers would click a focused button as Space comes up.
fn release(key: KeyEvent) {
  if is_for_runner(key) { key.prevent_default() }
  session.release(key.code)
}

fn is_for_runner(key: KeyEvent) -> Bool {
  if not session.has_controls or session.is_paused or key.ctrl or key.meta or key.alt {
    return false
  }

  not controls.buttons_for_key(key.code).is_empty()
}
