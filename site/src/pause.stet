// The shortcuts, and the dialog that's shown while the game is paused.
import widgets/dialog
import widgets/shortcuts { Command }
import ./levels { LevelsButton }
import ./menus
import ./race
import ./screens { MoveKeys, StartOver }
import ./session
import ./sound

type Shortcut = pause | retry | mute

live retry_label = if session.is_race {
  "Begin the race afresh"
} else {
  "Go back to the level’s start"
}

live commands: List<Command<Shortcut>> = [
  Command { id: :pause, label: "Pause or resume", keys: "escape" },
  Command { id: :retry, label: @retry_label, keys: "r" },
  Command { id: :mute, label: "Turn the sound off or on", keys: "m" },
]

var listener = shortcuts.Listener()

pub fn run_shortcut(key: KeyEvent) {
  if not session.has_controls and not session.is_race { return }
  shortcut = @listener.press(key, @commands) else return

  // A repeat is kept from the browser too, which would close the dialog at an Escape.
  key.prevent_default()
  if key.repeat { return }
  match shortcut {
    :pause => if menus.is_paused { menus.resume() } else { menus.pause() }
    :retry => retry()
    :mute => sound.toggle()
  }
}

fn retry() {
  if session.is_race { race.restart() } else { session.return_to_start() }
  menus.resume()
}

// A key or a finger that's let go elsewhere is never reported, and nobody is watching the drill. A
// page that's left by Back, or put out of sight, may never lose the focus.
task pause_when_away {
  loop {
    await Window.wait_for(["blur", "pagehide", "visibilitychange"])
    menus.pause()
  }
}

pub view PauseMenu() {
  <dialog.Dialog
    class="pause"
    aria-label="Paused"
    on.close={menus.resume()}
    on.keydown={run_shortcut(event)}
  >
    <h2>"Paused"</h2>
    <p class="muted">
      "Gather every dewdrop, and then get into the green checkpoint. "
      "Jump at a wall to climb it, and dash through the walls that have arrows. "
      "A catch puts her back at her last dewdrop that wasn’t in a bit’s square, "
      "or else at the start."
    </p>
    <MoveKeys/>
    <shortcuts.Sheet class="keys" commands={@commands}/>
    <div class="row">
      <button class="primary" autofocus on.click={menus.resume()}>"Resume"</button>
      <button on.click={retry()}>
        if session.is_race { "Restart the race" } else { "Back to the level’s start" }
      </button>
      <LevelsButton/>
      if session.is_race {
        <button on.click={race.leave()}>"Leave the race"</button>
      } else {
        <StartOver/>
      }
    </div>
  </dialog.Dialog>
}
