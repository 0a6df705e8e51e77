# Luckily We Packed That

This is a puzzle game in which you get a truck across the desert by deciding, afterward, what you packed. Whenever something stops the truck, you choose a flashback to the day before. All of your flashbacks have to fit into that one day, and the trip ends with two comics: the crossing, and the day that made it possible.

## Starting it

The game is a web page of HTML and SVG, written in Stet. You need `stet` and Node 22.15 or later. Run this in the project's folder, and then open <http://127.0.0.1:8080>.

    stet run --watch

Stet's pages are experimental, and this one has only been tried in Chromium.

## Playing a trip

There are 40 roads, each with twelve troubles. At each trouble you pick a flashback that would help, and slide it to a time when it could have happened. Every flashback has a catch: a tagalong, a favor owed, a ban, a thing that you now can't have, or a pursuer. You can also use something that's already with you, or else take the hard way and lose a star. The browser saves your place, and you can print the comics or send them as a link.

A new game begins on road 1. Try these moves.

1. Press "Start the engine". The page says "The road went soft, and the truck sat down in it." The crew asks "What do you mean, we have no shovel?", so you can never remember packing one.
2. Pick "Borrowed some planks", leave it at 9:00, and press "That's how it was". The page says "One plank under each wheel, and out we rolled." The catch is that a goat came too. Yesterday has 10 h 30 min, 14 coins and 6 crates left.
3. Press "Drive on", and the engine dies. Pick "Haggled for a giant magnet", leave it at 10:00, and press "That's how it was". The page says "The magnet drew out the problem, which was a fork."
4. Press "Drive on", and a camel is in the road. Press "Use the goat", which costs yesterday nothing. The page says "The goat stared. The camel blinked first."

While the game is running, you can read [the comics of a trip that began this way](http://127.0.0.1:8080/?comic=1-planks.540-magnet.600-goat-gossip.1050-rope.675-parasol.750-planks-gossip-magnet-parasol-camel_talk.825-grandpa). It earned three stars, and is headed "We thought of everything!"

## What's proved

These hold for every trip, including one that's read from a save or a link. The claims are in the files named, in site/src/rules and its proofs folder.

**Yesterday** (memory, day, itinerary)

- The day has just the flashbacks that the player chose, at their times, and the favors that they incur. Each stop has its own place and length, and a favor comes after its errand.
- The crew is never in two places at once, has time for every walk, and never stops at a place that's shut or has banned them. A ban covers no other place, and no earlier visit.
- At most 14 coins are spent and 9 crates filled, and nothing is packed that's recorded as a lack.
- A flashback is offered at every quarter hour that the crew had time for it, unless a ban, a lack, what's already packed, or too few coins or crates rules it out. If it's ruled out, the reason is true.
- The crew carries just what fills a crate and came from an earlier errand.

**The crossing** (trip)

- A trip accepts just the flashbacks and times that are offered. An answer that breaks a rule changes nothing, and every trouble has some answer.
- A lack is recorded only by a flashback's catch, by doing without, or by meeting a trouble that obviously calls for the thing.
- Whatever got the truck past a trouble was packed. If the crew did without, everything that would have helped is a lack or is used up.
- Free uses, the hard way, giving up, pursuers and stars follow the rules below. The truck only reaches the sea once every trouble is answered.

**Looking ahead** (outlook, timing)

- "Up ahead" lists the next three troubles, or as many as are left. If the crew gets to one with no other flashback and no hard way, it offers just the listed flashbacks and things, less any used on the way.
- "Also helps with" and "Or keep it for" name just the troubles up ahead that the things suit.
- Fixing a flashback shuts out just those that were listed for its time, and "Whenever it was" has just those that are listed for every time.
- "Leave the most room" picks the time that its rule gives, though adding up the time left is only tested.

**Lunch** (lunch)

- The comic's day has one lunch if the rules below allow one, at the earliest time that they allow, and otherwise none.
- Lunch moves no errand or favor, leaves time for every walk, and breaks no opening hours or ban. The comic counts its coin, and still comes to at most 14.

**Moves and saves** (logbook)

- A save is played back up to the first answer that breaks a rule, and no further.
- The save that a move makes plays back as the old trip with just that move added. So no move changes a fixed flashback or forgets a lack.
- By the claims in app.stet, the page only saves by making a move, starting a road or recording stars.

The proofs take the game's tables and the lengths of the walks as given. They don't cover the words and pictures, the buttons, which trip a screen asks about, the browser's storage, the text of a save or a link, or each road's best stars. Nor do they rule out an error or a hang.

## What's only tested

**Yesterday.** The offered times, and the totals of free and walking time, agree with a plain model on generated days. The gauges, the diary, the map and the day bar show the day as it is. A time can be chosen by mouse or touch, and a scroll leaves it alone.

**The crossing.** Every road can be crossed with three stars, random trips come to an end, and the example above plays as written. The words, lists and pictures tell of just the lacks that are recorded, and no line names a thing that might not be packed. Those tests know a lack in words only by the form "no rope".

**Looking ahead.** The lists follow the flashback that's being timed, and mark the things that are good for only one trouble. Timing a flashback saves nothing and tells of no lack. The day bar and the buttons hold still, for two flashbacks at four widths.

**Lunch and the comics.** A plain model agrees on lunch's guest and the time walked. Lunch shows only in the finished comic, and is the same from a link. Sample comics are read back, and no bubble covers a caption. The truck has the front wheel that the words have left it, for every answer to the lost wheel.

**Moves and saves.** The roads and terms are as they were published, and 80 published links and an old save still open. A trip can be played through a reload, with the storage full, or from two tabs. No control erases a trip without a warning.

**Presses.** A second Enter or Space chooses nothing more, on each kind of screen. The second half of a double click or tap changes nothing, on an offer or on closing a dialog. No road opens under the road button.

**The browser's settings.** On 15 screens, no mark is lost in Chromium's emulation of forced colors. They all fit at font sizes 16, 20 and 24, with the test machine's fonts.

The drawings, the layout for printing, and whether a line hints at a lack in other words were only checked by eye. The page has labels for a screen reader, but hasn't been tried with one.

## The game's rules

### Yesterday and the crossing

- Yesterday runs from 8:00 to 20:00, and begins and ends at the truck yard. The crew stays together, and takes 15 minutes to walk a block.
- A flashback starts on a quarter hour. It's offered only if it and any favor that it incurs fit the opening hours and the flashbacks already fixed, with the walks between them. Once it's fixed, it never moves, and there's no undo.
- There are 14 coins and 9 crates. Everything was on the truck at dawn, so using a thing frees no room.
- Nothing remembered may contradict a lack that the story has shown, and the story shows no lack of something that's packed. Meeting a trouble shows a lack of the thing that it obviously calls for, such as a shovel for soft sand, unless that's packed. A flashback's own lack is listed apart, and isn't drawn, until its time is fixed.
- Anything that the crew has with them can be used for free on one later trouble that it suits.
- If nothing at hand helps, the crew can take the hard way. After two hard ways, giving up takes its place. Either shows that they lack whatever would have helped and isn't packed. Reaching the sea earns three stars, less one for each hard way.
- A pursuer catches up after two more troubles, or else at the end of the road.

### Looking ahead

- "Up ahead" names the next three troubles. Under each, "With us" has the things that suit it and still have their free use, and one that's under more than one trouble is marked as good for only one. "Could still remember" has the flashbacks that it would offer if the crew got there with no other flashback and no hard way. If there's neither, it says "Nothing in sight".
- An offer names the troubles up ahead that its thing or its tagalong also helps with. A thing at hand names those that it could be kept for.
- While a flashback is being timed, "Up ahead" is as it would be with that flashback fixed, pursuer included, though the count of troubles waits. The page also lists every other flashback that fits now and then wouldn't. Those that all of its times shut out are under "Whenever it was", and the rest are under "At this time". The day bar and the buttons hold still while these lists change.
- A flashback opens at its earliest time. "Leave the most room" slides it to the time that shuts out the fewest, without fixing it. Ties go to the most time left, and then to the earliest.
- Looking ahead is no part of the story. It saves nothing, and neither records nor tells of a lack, so the lists give no reasons.

### The comics

- At each stop in "The Day Before", the crew carries all that they picked up earlier by the clock, apart from what fills no crate. The more crates that fills, the more worn they look. A truck with no crate filled sets out to a line of its own.
- Once the front wheel is lost, the truck stays as the story left it, in play and in "The Crossing". It has a ski after the planks, and nothing there after the engine know-how or giving up. The magnet, the baguette and the hard way get the wheel back.
- In "The Day Before", the crew has lunch at the café, for 30 minutes and 1 coin. It starts at the earliest quarter hour from 12:00 at which it fits around the errands and favors, with its walks, and is over by closing time. It moves none of them, and fills no crate.
- There's no lunch if no time fits, if the errands took all 14 coins, if the crew never left the yard, or if they had lunch with the mechanic's aunt. Borrowing her parasol isn't lunch. Nor can lunch come after a ban from the café.
- Lunch is no part of play, and is never saved. The comic's day bar shows it and its walks, and the last panel counts the walks and the coin. Its last line is about the goat, the penguin or Grandpa, whichever joined last before it by the clock.

## The page's rules

### Saves, links and tabs

- A link that breaks a rule is refused, and a save is cut short at the answer that does, such as a flashback between quarter hours. A save that can't be read at all, such as one with a time outside the day, starts a new game.
- Starting a road erases the last trip and its comics. The page warns of that beside each button that does it.
- Tabs share one trip. If a tab has missed another's moves, its next move or change of road only brings it up to date, and it says so.

### Presses

- Pressing a control twice never makes a choice that the player didn't point at or move to. So the list of roads opens with the focus on its heading, and Tab goes on to the roads. And a double click or tap that makes a move, opens or drops a flashback, or closes a dialog does just what a single one does.
- After such a press, one on the same spot counts again in 0.9 seconds, or half a second for a finger. One anywhere else counts at once.

### The browser's settings

- In a contrast theme, the hours that fit are still green. The walks are dots, a fixed stop is hollow, and the flashback being timed is solid. Those and the gauges take the theme's colors.
- The text follows the browser's font size, apart from the lettering inside drawings. Up to a size of 24, every screen fits widths from 320 up. Where it has to, "Up ahead" and the gauges go in a column, bubbles stand above their picture, and the day bar names every fourth hour.

## Limits

- A browser that crashes may lose its last minute of moves and stars.
- The browser holds one trip. A link or a print is how comics are kept.
- Two tabs that move within a few milliseconds of each other can lose one move.

## The code

    stet test --scripts    # runs the tests, and the scripts in test/
    stet prove             # proves the claims
    stet release           # writes the site to site/dist, to be served at the top of a site

| In site/src | What it holds |
|-|-|
| rules/ | The game, with no vars or views. Its lemmas are in rules/proofs. |
| story/ | The words, and what they leave of the front wheel. |
| art/ | The drawings. |
| views/ | The screens and their parts, whose style sheets are in site/styles. |
| game.stet | The trip being played, and its saving. |
| stage.stet | The move of the reader's focus to each new screen. |
| shield.stet | What catches the second half of a double click, and the dialogs that use it. |

A file's tests are beside it. A subject that spans several screens has a file of its own: lacks.tests, lunch.tests, presses.tests and tabs.tests. The tests' helpers are in playing.tests and rules/helpers.tests. The spec functions and the tests' plain models look like copies of the code, and have to stay apart from it so that one slip can't change both.

A save or a link holds only a road's number and the player's choices, and is played again to be read. So a change to the roads or to a flashback's terms can cut an old save short, or make an old link unreadable. rules/published/ records the roads, the terms and some links, so that such a change fails a test.

The page uses Stet's look, dialogs, toasts and icons. It leaves four parts that might have fitted. The diary is a short numbered list with nothing to sort, so it isn't an extra/data_table. A flashback is dragged to a time and not into an order, so extra/sortable doesn't suit. The comics aren't in widgets/tabs, since they're read and printed together. The small pictures have their names beside them in place of widgets/tooltips, which need a resting pointer or a tab stop for each.
