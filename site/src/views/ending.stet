import browser
import icons { Icon }
import widgets/toasts
import ../game
import ../rules/logbook { Logbook }
import ../rules/roads { next_road }
import ../rules/trip { Trip, most_stars }
import ../rules/trip_code
import ../story/comic_lines
import ./comics { CrossingComic, YesterdayComic }
import ./route { Stars }

// The children are buttons for what to do next.
view Ending(trip: Trip, children: view()) {
  <div class="finale">
    <header class="verdict">
      <Stars count={trip.stars()} out_of={most_stars}/>
      <h2>{comic_lines.verdict(trip.stars())}</h2>
      <p>
        "Here is "
        <a href="#crossing">"the crossing"</a>
        ", and "
        <a href="#day-before">"the day before"</a>
        " that explains it."
      </p>
      <div class="next-steps">children()</div>
      if game.current.is_over() {
        <small>"Starting a road erases your comics, so print them or copy their link first."</small>
      }
    </header>
    <CrossingComic trip={trip}/>
    <YesterdayComic trip={trip}/>
  </div>
}

pub view OwnEnding() {
  live next = next_road(game.log.road)

  <Ending trip={game.current}>
    <button class="primary" on.click={game.start(@next)}>"On to road {@next}"</button>
    <button on.click={game.start(game.log.road)}>"Try road {game.log.road} again"</button>
    <button on.click={copy_link(game.log)}><Icon name={icons.link}/>"Copy a link"</button>
    <button on.click={Window.print()}><Icon name={icons.printer}/>"Print"</button>
  </Ending>
}

action copy_link(log: Logbook) {
  skip if running

  link = "{window.origin}/?comic={trip_code.encode(log)}"
  if await Clipboard.write(link) {
    toasts.show("Copied a link to your comics.", kind: :success)
  } else {
    toasts.show("This browser wouldn't copy it. The link is {link}", kind: :error, duration: 0s)
  }
}

// Reading a friend's comics leaves the player's own trip as it is.
pub view SharedEnding(code: Str) {
  if trip_code.decode(code) is some(log) {
    <Ending trip={log.replay()}>
      if game.is_under_way {
        <a class="button primary" href="/">"Back to my own trip"</a>
      } else {
        <button class="primary" on.click={game.start(log.road)}>
          "Try road {log.road} myself"
        </button>
        if game.current.is_over() { <a class="button" href="/">"Back to my own trip"</a> }
      }
    </Ending>
  } else {
    <div class="verdict">
      <h2>"That never happened."</h2>
      <p>"This link doesn't tell of a possible trip. It may have been cut short."</p>
      <a class="button primary" href="/">"Go to the game"</a>
    </div>
  }
}
