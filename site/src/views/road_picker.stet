import ../game
import ../rules/roads { road_count }
import ../rules/trip { most_stars }
import ../shield { Dialog }
import ./route { Stars }

pub view RoadPicker(on.close) {
  <Dialog aria-label="Choose a road" on.close={on.close()}>
    // With the focus on a road, a second press of the key that opened this would start it.
    <h2 tabindex="-1" autofocus>"Choose a road"</h2>
    <p>
      "Each has its own troubles, and every one can be crossed with three stars."
      if game.is_under_way { <b>" Choosing one ends the trip that you're on."</b> }
      if game.current.is_over() { <b>" Choosing one erases your comics."</b> }
    </p>
    <div class="roads">
      for number in 1..=road_count {
        best = game.best_stars(number)
        <button
          class="plain"
          aria-label="Road {number}, best {best.with_noun("star", "stars")}"
          aria-current={if number == game.log.road { "true" }}
          on.click={
            on.close()
            game.start(number)
          }
        >
          "{number}"
          <Stars count={best} out_of={most_stars}/>
        </button>
      }
    </div>
    <footer><button on.click={on.close()}>"Never mind"</button></footer>
  </Dialog>
}
