import widgets/dialog
import ./controls
import ./hud { Hud }
import ./screens { Ending, Title }
import ./session
import ./stage { Stage }

view Page() {
  <main class="dark" on.keydown={press(event)} on.keyup={release(event)}>
    <Stage/>
    match session.scene {
      :title => <Title/>
      :revealed => <Ending/>
      :revealing => <button class="skip" on.click={session.skip_zoom()}>"Skip"</button>
      :playing | :shrinking(_, _) => <Hud/>
      :diving => {}
    }
    <dialog.ConfirmDialog/>
  </main>
}

fn press(key: KeyEvent) {
  buttons = controls.buttons_for_key(key.code)
  if buttons.is_empty() or not session.has_controls or key.ctrl or key.meta or key.alt { return }
  key.prevent_default()
  session.hold(key.code, buttons)
}

fn release(key: KeyEvent) { session.release(key.code) }
