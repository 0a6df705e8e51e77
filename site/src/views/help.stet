import widgets/dialog
import ../art/props { Badge }
import ../rules/day { budget, capacity }
import ../rules/things { Thing }
import ../rules/trip { patience }

pub view HelpDialog(on.close) {
  <dialog.Dialog aria-label="How to play" on.close={on.close()}>
    <h2>"How to play"</h2>
    <Rules/>
    <footer><button class="primary" on.click={on.close()}>"Got it"</button></footer>
  </dialog.Dialog>
}

pub view Rules() {
  <ul class="rules">
    <Rule picture={:planks} title="It has to fit">
      "Pick a flashback, and say when it happened. Yesterday had 12 hours, {budget} coins and room for "
      "{capacity} crates. Shops shut, and walking takes time."
    </Rule>
    <Rule picture={:goat} title="There's always a catch">
      "Each flashback brings a complication. But anything you've brought, goats included, can be "
      "used once more for free."
    </Rule>
    <Rule picture={:shovel} title="What's shown is true">
      "Once the story has shown that you have no shovel, you can never remember packing one."
    </Rule>
    <Rule picture={:compass} title="Reach the sea">
      "The crew will do {patience} troubles the hard way. Each costs a star, and shows what you "
      "didn't pack."
    </Rule>
  </ul>
}

view Rule(picture: Thing, title: Str, children: view()) {
  <li>
    <Badge thing={picture}/>
    <div><h3>{title}</h3><p>children()</p></div>
  </li>
}
