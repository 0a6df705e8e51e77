import icons { Icon }
import ../game
import ../rules/roads { road_count }
import ./help { HelpDialog }
import ./road_picker { RoadPicker }

pub view Masthead() {
  var is_helping = false
  var is_picking = false

  <header class="masthead">
    <h1>"Luckily We Packed That"</h1>
    <button class="ghost" on.click={@is_helping = true}>
      <Icon name={icons.book_open}/><span>"How to play"</span>
    </button>
    <button class="ghost" on.click={@is_picking = true}>
      <Icon name={icons.signpost}/><span>"Road {game.log.road} of {road_count}"</span>
    </button>
  </header>
  if @is_picking { <RoadPicker on.close={@is_picking = false}/> }
  if @is_helping { <HelpDialog on.close={@is_helping = false}/> }
}
