// The ways to answer a trouble.
import icons { Icon }
import ../art/props { Badge }
import ../game
import ../rules/flashbacks { Flashback }
import ../rules/outlook { suited_by }
import ../rules/things { Thing }
import ../rules/town { span }
import ../rules/trip { Answer, Trip }
import ../rules/troubles { Trouble }
import ../shield { AlertDialog }
import ../story/road_lines
import ../story/town_lines
import ./yesterday { Gauges }

pub view Choices(trip: Trip, trouble: Trouble) {
  live offers = trip.day.offers(trouble)

  <div class="choices">
    for thing in trip.at_hand(trouble) { <AtHand thing={thing}/> }
    <h2>
      if @offers.is_empty() { "No flashback fits" } else { "Luckily, yesterday we…" }
    </h2>
    if not @offers.is_empty() {
      <div class="reminder"><Gauges day={trip.day}/></div>
      <div class="offers">
        for flashback in @offers { <Offer flashback={flashback}/> }
      </div>
    }
    <div class="fine-print">
      <RuledOut trip={trip} trouble={trouble}/>
      <LastResort trip={trip} trouble={trouble}/>
    </div>
  </div>
}

view AtHand(thing: Thing) {
  <button
    class="plain at-hand"
    aria-label="Use the {road_lines.noun(thing)}"
    aria-describedby="trick-{thing.name}"
    on.click={game.answer(:unpack(thing))}
  >
    <Badge thing={thing}/>
    <strong>"Use the {road_lines.noun(thing)}"</strong>
    <span id="trick-{thing.name}">
      "Already with us, and good for one more trick. It costs yesterday nothing."
      <LaterUses lead="Or keep it for" things={[thing]}/>
    </span>
  </button>
}

view Offer(flashback: Flashback) {
  live title = town_lines.title(:errand(flashback))
  live place = flashback.place

  <button
    class="plain offer"
    aria-label={@title}
    aria-describedby="terms-{flashback.name}"
    on.click={game.pick(flashback)}
  >
    <span class="offer-title"><Badge thing={flashback.thing}/><strong>{@title}</strong></span>
    <span class="terms" id="terms-{flashback.name}">
      <span class="where">"{@place.label}, open {@place.hours()}"</span>
      <span class="prices">
        <span><Icon name={icons.clock}/>{span(flashback.minutes)}</span>
        <span><Icon name={icons.coins}/>{flashback.cost.with_noun("coin", "coins")}</span>
        <span><Icon name={icons.box}/>{flashback.bulk().with_noun("crate", "crates")}</span>
      </span>
      <LaterUses lead="Also helps with" things={flashback.load()}/>
      <span class="catch"><b>"The catch: "</b>{town_lines.small_print(flashback)}</span>
    </span>
  </button>
}

view LaterUses(lead: Str, things: List<Thing>) {
  live names = suited_by(game.shown_outlook, things).map(trouble => trouble.label.lower_ascii())

  if not @names.is_empty() {
    <span class="later-uses"><b>"{lead}: "</b>{@names.join(", ")}</span>
  }
}

view RuledOut(trip: Trip, trouble: Trouble) {
  <ul class="ruled-out" aria-label="Flashbacks that can't have happened">
    for flashback in Flashback.all
        if trouble.yields_to(flashback.thing) and not trip.can_unpack(flashback.thing) {
      objection = trip.day.objection(flashback) else continue
      <li>
        <s>{town_lines.title(:errand(flashback))}</s>
        " {town_lines.excuse(objection, flashback, trip.day)}"
      </li>
    }
  </ul>
}

view LastResort(trip: Trip, trouble: Trouble) {
  if trip.allows(:hard_way) {
    <CarefulButton label="Do it the hard way" accept="Roll up our sleeves" answer={:hard_way}>
      {hard_way_terms(trip, trouble)}
    </CarefulButton>
  } else if trip.allows(:give_up) {
    <CarefulButton label="Give up" accept="Make camp" answer={:give_up}>
      "The crew is out of patience. This ends the trip."
    </CarefulButton>
  }
}

// This draws its own dialog, since one from `dialog.confirm` would outlive the trouble it's about.
view CarefulButton(label: Str, accept: Str, answer: Answer, children: view()) {
  var is_asking = false

  <button on.click={@is_asking = true}>{label}</button>
  if @is_asking {
    <AlertDialog aria-label="{label}?" on.close={@is_asking = false}>
      <h2>"{label}?"</h2>
      <p>children()</p>
      <footer>
        <button on.click={@is_asking = false}>"Not yet"</button>
        <button class="primary" on.click={game.answer(answer)}>{accept}</button>
      </footer>
    </AlertDialog>
  }
}

fn hard_way_terms(trip: Trip, trouble: Trouble) -> Text {
  cost = "It costs one star of patience, and we have {trip.patience_left()}."
  missing = trouble.remedies().filter(thing => not trip.day.has_packed(thing))
  if missing.is_empty() { return cost }
  "{cost} It also shows, for good, that we have {road_lines.none_of(missing)}."
}
