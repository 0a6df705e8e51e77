// Short lists for looking ahead. Each picture has its name beside it, so nothing needs a hover.
import ../art/props { Badge }
import ../rules/flashbacks { Flashback }
import ../rules/things { Thing }

pub view NamedThing(thing: Thing, children: view() = view() {}) {
  <li><Badge thing={thing}/><span>{thing.label}children()</span></li>
}

// A flashback goes by the name of its thing. An empty list is left out, heading and all.
pub view FlashbackList(heading: Str, flashbacks: List<Flashback>, ...div) {
  if not flashbacks.is_empty() {
    <div ...>
      <h4>{heading}</h4>
      <ul class="things">
        for flashback in flashbacks { <NamedThing thing={flashback.thing}/> }
      </ul>
    </div>
  }
}

// Takes up the room of `fullest`, which isn't seen, so nothing moves as the children change.
pub view Steady(fullest: view(), children: view()) {
  <div class="steady">
    <div>children()</div>
    <div class="unseen" aria-hidden="true">fullest()</div>
  </div>
}
