// The part of the page below the masthead, which shows one screen after another.
import ./shield

pub view Stage(children: view()) {
  <main id="stage" tabindex="-1">children()</main>
}

// A new screen replaces the button that led to it. So the reader is taken to its top, and the rest
// of a double click is kept off whatever is now under the pointer.
pub fn show_new_screen() {
  shield.raise()
  Window.focus("stage")
  Window.scroll("html", 0, 0)
}
