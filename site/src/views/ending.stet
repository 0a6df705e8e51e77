import ../rules/trip { Trip, most_stars }
import ../story/comic_lines
import ./comics { CrossingComic, YesterdayComic }
import ./route { Stars }

pub view Ending(trip: Trip) {
  <div class="finale">
    <header class="verdict">
      <Stars count={trip.stars()} out_of={most_stars}/>
      <h2>{comic_lines.verdict(trip.stars())}</h2>
      <p>
        "Here is "
        <a href="#crossing">"the crossing"</a>
        ", and "
        <a href="#day-before">"the day before"</a>
        " that explains it."
      </p>
    </header>
    <CrossingComic trip={trip}/>
    <YesterdayComic trip={trip}/>
  </div>
}
