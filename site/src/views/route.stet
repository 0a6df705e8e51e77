// How far the truck has come, and how much patience the crew has left.
import icons { Icon }
import ../rules/trip { Trip, patience }

pub view Route(trip: Trip) {
  live is_facing = trip.phase is :facing(_)
  live met = trip.episodes.size + (if @is_facing { 1 } else { 0 })
  live total = trip.episodes.size + trip.ahead.size

  <div class="route">
    <h2>"Trouble {@met} of {@total}"</h2>
    <div class="milestones" aria-hidden="true">
      for number in 1..=@total {
        if number == @met {
          <Icon name={icons.truck}/>
        } else {
          <i class.passed={number < @met}></i>
        }
      }
      <Icon name={icons.waves}/>
    </div>
    <span class="patience">"Patience"<Stars count={trip.patience_left()} out_of={patience}/></span>
  </div>
}

pub view Stars(count: Int, out_of: Int) {
  <span class="star-row" role="img" aria-label="{count} of {out_of} stars">
    for i in 0..out_of {
      <span class.lit={i < count}><Icon name={icons.star}/></span>
    }
  </span>
}
