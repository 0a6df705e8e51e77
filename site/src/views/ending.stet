import ../game
import ../rules/roads { next_road }
import ../rules/trip { Trip, most_stars }
import ../story/comic_lines
import ./comics { CrossingComic, YesterdayComic }
import ./route { Stars }

// The children are buttons for what to do next.
view Ending(trip: Trip, children: view()) {
  <div class="finale">
    <header class="verdict">
      <Stars count={trip.stars()} out_of={most_stars}/>
      <h2>{comic_lines.verdict(trip.stars())}</h2>
      <p>
        "Here is "
        <a href="#crossing">"the crossing"</a>
        ", and "
        <a href="#day-before">"the day before"</a>
        " that explains it."
      </p>
      <div class="next-steps">children()</div>
    </header>
    <CrossingComic trip={trip}/>
    <YesterdayComic trip={trip}/>
  </div>
}

pub view OwnEnding() {
  live next = next_road(game.log.road)

  <Ending trip={game.current}>
    <button class="primary" on.click={game.start(@next)}>"On to road {@next}"</button>
    <button on.click={game.start(game.log.road)}>"Try road {game.log.road} again"</button>
  </Ending>
}
