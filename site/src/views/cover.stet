// The first screen, before the truck has set out.
import icons { Icon }
import ../art/desert { Departure }
import ../game
import ./help { Rules }

pub view Cover() {
  <div class="cover">
    <div class="panel">
      <div class="picture">
        <Departure cargo={[]} has_tarp={true}/>
        <p class="bubble crew">"Does anyone remember what we packed?"</p>
      </div>
    </div>
    <div class="pitch">
      <h2>"Drive first. " <em>"Pack yesterday."</em></h2>
      <p>
        "Marge, Otto and Pip have until dark to get a lighthouse bulb across the desert. Whenever the "
        "truck is stopped, you decide what they did about it the day before."
      </p>
      <p>"But there was only one day before."</p>
      <button class="primary" on.click={game.drive_on()}>
        "Start the engine"<Icon name={icons.arrow_right}/>
      </button>
    </div>
    <Rules/>
  </div>
}
