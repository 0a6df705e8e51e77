// When a press puts something else under the pointer, the rest of a double click or tap lands on
// this shield. Stet itself keeps it from clicking a button, but not from the day bar or a select.

// How far away a second press can be, in pixels, and how late. A finger wanders, and a mouse can be
// set to a slow double click.
table Pointer | reach: F64 | time: Duration {
  mouse       | 8.0        | 900ms
  finger      | 32.0       | 500ms
}

data Press { pointer: Pointer, x: F64, y: F64, is_shielded: Bool = false }

// The latest press, for as long as it could be the first of two.
var recent: Press? = none

pub action note_press(event: PointerEvent) {
  restart if running

  pointer: Pointer = if event.touch or event.pen { :finger } else { :mouse }
  @recent = Press { pointer, x: event.client_x, y: event.client_y }
  await sleep(pointer.time)
  @recent = none
}

pub fn raise() {
  if edit @recent is some(press) { press.is_shielded = true }
}

pub view Shield() {
  if @recent is some(press) and press.is_shielded {
    <div
      class="shield"
      style.left="{press.x}px"
      style.top="{press.y}px"
      style.padding="{press.pointer.reach}px"
      // A press here isn't noted, and neither takes the focus nor selects a word.
      on.pointerup={event.stop_propagation()}
      on.mousedown={event.prevent_default()}
    ></div>
  }
}
