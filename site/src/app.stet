import ./controls
import ./session
import ./stage { Stage }

view Page() {
  <main on.keydown={press(event)} on.keyup={session.release(event.code)}>
    <Stage/>
    if session.game.scene is :title | :revealed {
      <button class="primary" autofocus on.click={session.dive()}>"Start"</button>
    }
  </main>
}

fn press(key: KeyEvent) {
  buttons = controls.buttons_for_key(key.code)
  if session.game.scene is :title | :revealed { return }
  if buttons.is_empty() or key.ctrl or key.meta or key.alt { return }
  key.prevent_default()
  session.hold(key.code, buttons)
}
