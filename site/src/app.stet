import ./art/road_scene { RoadScene }
import ./rules/roads
import ./rules/trip { Trip }
import ./story/road_lines
import ./views/panel { Panel }

var current = Trip(roads.road(1))

view Page() {
  <main class="page light">
    <h1>"Luckily We Packed That"</h1>
    if @current.phase is :facing(trouble) {
      <Panel
        caption={road_lines.narration(trouble)}
        crew={road_lines.crew_line(trouble, @current.day)}
        stranger={road_lines.challenge(trouble)}
      >
        <RoadScene trouble={trouble} stage={0} cargo={[]} answer={none} is_past={false}/>
      </Panel>
    }
  </main>
}
