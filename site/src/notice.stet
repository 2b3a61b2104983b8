// Says that a save has failed. Stet's own notice would lie over the controls, so each slot and
// collection turns that off, and is listed here.
import ./descent
import ./records
import ./session
import ./sound

pub live is_shown =
  descent.has_failed_to_save or records.has_failed_to_save or sound.has_failed_to_save

// It's a popover so that a menu's backdrop doesn't dim it, and that needs a parent of its own.
pub view SaveNotice() {
  if @is_shown {
    <div>
      <p
        class="glass save-notice"
        class.aside={session.scene is :title | :revealing | :revealed}
        role="alert"
        popover="manual"
        on.mount={Window.show_above_modals(element)}
      >
        "Your changes couldn't be saved on this device."
      </p>
    </div>
  }
}
