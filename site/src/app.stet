import ./art/people { Character, Person }
import ./art/props { Badge }
import ./rules/things { Thing }

view Page() {
  <main class="flow light">
    <h1>"Luckily We Packed That"</h1>
    <svg class="art" viewBox="0 0 1400 170" role="img" aria-label="The cast">
      for i, who in Character.all key i {
        <Person who={who} mood={:glad} x={50 + i * 80} y={160}/>
      }
    </svg>
    <div class="row">
      for thing in Thing.all { <Badge thing={thing}/> }
    </div>
  </main>
}
