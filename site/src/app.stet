import ./art/road_scene { RoadScene }
import ./rules/troubles { Trouble }

view Page() {
  <main class="flow light">
    <h1>"Luckily We Packed That"</h1>
    <div style.display="grid" style.grid-template-columns="1fr 1fr 1fr">
      for stage, trouble in Trouble.all key trouble {
        <RoadScene
          trouble={trouble}
          stage={stage}
          cargo={[:planks, :goat, :gossip, :tuba, :cake]}
          answer={none}
          is_past={false}
        />
      }
    </div>
  </main>
}
