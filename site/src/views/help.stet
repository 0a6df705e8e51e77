import ../art/props { Badge }
import ../rules/day { budget, capacity }
import ../rules/things { Thing }
import ../rules/trip { patience }
import ../shield { Dialog }

pub view HelpDialog(on.close) {
  <Dialog aria-label="How to play" on.close={on.close()}>
    // With the focus on its one button, the dialog would open scrolled to its end.
    <h2 tabindex="-1" autofocus>"How to play"</h2>
    <Rules/>
    <LookingAhead/>
    <footer><button class="primary" on.click={on.close()}>"Got it"</button></footer>
  </Dialog>
}

pub view Rules() {
  <ul class="rules">
    <Rule picture={:planks} title="It has to fit">
      "Pick a flashback, and say when it happened. Yesterday had 12 hours, {budget} coins and room for "
      "{capacity} crates. Shops shut, and walking takes time."
    </Rule>
    <Rule picture={:goat} title="There's always a catch">
      "Each flashback brings a complication. But anything you've brought, goats included, can be "
      "used once more for free."
    </Rule>
    <Rule picture={:shovel} title="What's shown is true">
      "Once the story has shown that you have no shovel, you can never remember packing one."
    </Rule>
    <Rule picture={:compass} title="Reach the sea">
      "The crew will do {patience} troubles the hard way. Each costs a star, and shows what you "
      "didn't pack."
    </Rule>
  </ul>
}

view LookingAhead() {
  <ul class="rules looking-ahead">
    <Rule picture={:atlas} title="Look up ahead">
      "Under each coming trouble, “With us” has the things that suit it and still have their free "
      "use. One that's under two troubles is good for only one. “Could still remember” has the "
      "flashbacks that it will offer, if you get there with no other flashback and no hard way. With "
      "neither, there's “Nothing in sight”."
    </Rule>
    <Rule picture={:rope} title="Choose with that in mind">
      "“Also helps with” and “Or keep it for” name the troubles up ahead that a choice would suit too."
    </Rule>
    <Rule picture={:parasol} title="See what it shuts out">
      "As you slide a flashback, “Up ahead” follows it, and you see which others would stop fitting. "
      "Some go “Whenever it was”, and some only “At this time”. “Leave the most room” slides it to "
      "the time that shuts out the fewest. Looking fixes nothing."
    </Rule>
  </ul>
}

view Rule(picture: Thing, title: Str, children: view()) {
  <li>
    <Badge thing={picture}/>
    <div><h3>{title}</h3><p>children()</p></div>
  </li>
}
