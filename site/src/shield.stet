// When a press puts something else under the pointer, the rest of a double click or tap lands on
// this shield. Stet itself keeps it from clicking a button, but not from the day bar or a select.
//
// Two things put something else there. One is a new screen, for which stage.stet calls `raise`. The
// other is a dialog closing, which the dialogs below see to. package.stet lets no other file use
// widgets/dialog, so that a new dialog can't go without.
import widgets/dialog

// How far away a second press can be, in pixels, and how late. A finger wanders, and a mouse can be
// set to a slow double click.
table Pointer | reach: F64 | time: Duration {
  mouse       | 8.0        | 900ms
  finger      | 32.0       | 500ms
}

data Press { pointer: Pointer, x: F64, y: F64, is_shielded: Bool = false }

// The latest press, for as long as it could be the first of two.
var recent: Press? = none

action note_press(event: PointerEvent) {
  restart if running

  pointer: Pointer = if event.touch or event.pen { :finger } else { :mouse }
  @recent = Press { pointer, x: event.client_x, y: event.client_y }
  await sleep(pointer.time)
  @recent = none
}

// Covers the spot of the latest press, if a second one could still follow it.
pub fn raise() {
  if edit @recent is some(press) { press.is_shielded = true }
}

// This goes around the whole page, to hear every press.
pub view Shielded(children: view(), ...div) {
  <div on.pointerup={note_press(event)} ...>
    children()
    <Shield/>
  </div>
}

view Shield() {
  if @recent is some(press) and press.is_shielded {
    <div
      class="shield"
      style.left="{press.x}px"
      style.top="{press.y}px"
      style.padding="{press.pointer.reach}px"
      // A press here isn't noted, and neither takes the focus nor selects a word.
      on.pointerup={event.stop_propagation()}
      on.mousedown={event.prevent_default()}
    ></div>
  }
}

// Any click in a dialog may be the one that closes it. If it isn't, the shield lies harmlessly
// under the dialog.
pub view Dialog(on.close, children: view(), ...dialog) {
  <dialog.Dialog
    on.click={raise()}
    on.close={
      raise()
      on.close()
    }
    ...
  >
    children()
  </dialog.Dialog>
}

// The same, but a click outside doesn't close it.
pub view AlertDialog(on.close, children: view(), ...dialog) {
  <dialog.AlertDialog
    on.click={raise()}
    on.close={
      raise()
      on.close()
    }
    ...
  >
    children()
  </dialog.AlertDialog>
}
