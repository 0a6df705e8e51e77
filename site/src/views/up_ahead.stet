// The next few troubles, and what might get the truck past each.
import icons { Icon }
import ../game
import ../rules/flashbacks { Flashback }
import ../rules/outlook { Prospect, is_wanted_twice, lookahead }
import ./thing_list { FlashbackList, NamedThing, Steady }

pub view UpAhead() {
  <section class="up-ahead" aria-label="Up ahead">
    <h2>"Up ahead"</h2>
    <ol>
      for prospect in game.shown_outlook key prospect.trouble {
        <ProspectCard prospect={prospect}/>
      }
      if game.shown_outlook.size < lookahead {
        <li class="sea"><h3>"The sea"</h3><Icon name={icons.waves}/></li>
      }
    </ol>
  </section>
}

view ProspectCard(prospect: Prospect) {
  live trouble = prospect.trouble
  live is_timing = game.draft is not none

  // No time can leave more flashbacks than fit without the draft.
  live at_most = if @is_timing { game.current.day.offers(@trouble) } else { [] }

  <li class="prospect" aria-live={if @is_timing { "polite" } else { "off" }} aria-atomic="true">
    <h3>{@trouble.label}</h3>
    if not prospect.with_us.is_empty() {
      <div class="with-us">
        <h4>"With us"</h4>
        <ul class="things">
          for thing in prospect.with_us {
            <NamedThing thing={thing}>
              if is_wanted_twice(game.shown_outlook, thing) {
                " " <small>"good for only one"</small>
              }
            </NamedThing>
          }
        </ul>
      </div>
    }
    <Steady>
      view fullest() { <CouldRemember flashbacks={@at_most}/> }
      <CouldRemember flashbacks={prospect.could_remember}/>
      if prospect.with_us.is_empty() and prospect.could_remember.is_empty() {
        <p class="nothing">"Nothing in sight"</p>
      }
    </Steady>
  </li>
}

view CouldRemember(flashbacks: List<Flashback>) {
  <FlashbackList class="could-remember" heading="Could still remember" flashbacks={flashbacks}/>
}
