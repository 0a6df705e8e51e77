import ./art/desert { Arrival, Campsite, Departure }

view Page() {
  <main class="flow light">
    <h1>"Luckily We Packed That"</h1>
    <Departure cargo={[:planks, :goat, :gossip, :tuba]}/>
    <Arrival cargo={[]}/>
    <Campsite cargo={[]} stage={3}/>
  </main>
}
