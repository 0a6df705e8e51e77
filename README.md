# Luckily We Packed That

Get a truck across the desert by deciding, afterward, what you packed.

Whenever something stops the truck, pick a flashback to the day before, and slide it to a time when it could have happened. Each one comes with a catch: a goat, a favor owed, a ban, something that you now can't have, or somebody in pursuit. Before you choose, you can see what would help with the next three troubles, and what a flashback would shut out. The trip ends with two comics, the crossing and the day that made it possible, which you can print or send as a link. There are 40 roads, and the browser saves your place.

It's a web page of HTML and SVG, written in Stet. Stet's pages are experimental, and this one has only been tried in Chromium.

    stet run --watch    # serves it, and needs Node 22.15 or later
    stet test           # runs the tests, and with --scripts those in test/ too
    stet prove          # proves the claims
    stet release        # writes the site to site/dist, to be served at the top of a site

## The rules

- Yesterday runs from 8:00 to 20:00, and begins and ends at the truck yard. The crew stays together, and takes 15 minutes to walk a block.
- Errands start on the quarter hour. A link with any other time is refused, and a save is cut short there. A save that can't be read at all, such as one with a time outside the day, starts a new game.
- A flashback is offered only if it fits its place's opening hours and the flashbacks already fixed, with the walks between them. So must any favor that it incurs. Once it's fixed, it never moves, and there's no undo.
- There are 14 coins and 9 crates. Everything was on the truck at dawn, so using a thing frees no room.
- Nothing remembered may contradict a lack that the story has shown. Nor does the story show a lack of something that's packed. A flashback isn't part of the story until its time is fixed, so until then its lack is listed apart, and isn't drawn.
- Anything that the crew has with them can be used for free on one later trouble that it suits.
- If nothing at hand helps, the crew can take the hard way, twice. That shows that they lack whatever would have helped and isn't packed. After that they can only find a flashback or give up.
- A pursuer catches up after two more troubles, or else at the end of the road.
- Reaching the sea earns three stars, less one for each hard way.
- Tabs share one trip. If a tab has missed another's moves, its next move or change of road only brings it up to date, and it says so.
- Starting a road erases the last trip and its comics. The page warns of that beside each button that does it.
- Pressing a control twice never makes a choice that the player didn't point at or move to. The list of roads opens with the focus on its heading, and Tab goes on to the roads.
- A double click or tap that makes a move, opens or drops a flashback, or closes a dialog does just what a single one does. A press on the same spot counts again after 0.9 seconds, or half a second for a finger, and one anywhere else counts at once.

### Looking ahead

- "Up ahead" names the next three troubles. Under each, "With us" has the things that suit it and still have their free use, and one that's under more than one trouble is marked as good for only one. "Could still remember" has the flashbacks that it would offer if the crew got there with no other flashback and no hard way. If there's neither, it says "Nothing in sight".
- While a flashback is being timed, "Up ahead" is as it would be with that flashback fixed, pursuer included. The count of troubles waits until it is fixed.
- An offer names the troubles now up ahead that its thing or its tagalong also helps with. A thing at hand names those that it could be kept for.
- A flashback that's being timed lists every other that fits yesterday now and then wouldn't. Those that all of its times shut out are under "Whenever it was", and the rest are under "At this time".
- "Leave the most room" slides it to the time that shuts out the fewest. Ties go to the most time left, and then to the earliest. It fixes nothing, and a flashback still opens at its earliest time.
- The day bar and the buttons hold still while these lists change.
- Looking ahead is no part of the story. It saves nothing, and neither records nor tells of a lack, so the lists give no reasons.

### The comics

- At each stop in "The Day Before", the crew carries all that they picked up earlier by the clock, apart from what fills no crate. The more crates that fills, the more worn they look.
- A truck with no crate filled sets out to a line of its own, even if the crew has a permit or has learned something.
- Once the front wheel is lost, the truck stays as the story left it, in play and in "The Crossing". It has a ski after the planks, and nothing there after the engine know-how or giving up. The magnet, the baguette and the hard way get the wheel back.

### Lunch

- In "The Day Before", the crew stops at the café for 30 minutes and 1 coin. Lunch starts at the earliest quarter hour from 12:00 at which it fits around the errands and favors, with the walks there and onward, and is over by closing time. It moves none of them, and fills no crate.
- There's no lunch if no time fits, if they had lunch with the mechanic's aunt, or if they never left the yard. Borrowing her parasol isn't lunch.
- Lunch keeps to the budget and the bans. So there's none if the errands took all 14 coins, and none after a ban from the café.
- Its last line is about the goat, the penguin or Grandpa, whichever joined last before lunch by the clock.
- The comic's day bar shows lunch and its walks, and the last panel counts the walks and the coin.
- Lunch is no part of play. It's worked out from the finished trip and never saved, so old links get theirs too.

### The browser's settings

- In a contrast theme, the hours that fit are still green. The walks are dots, a fixed stop is hollow, and the flashback being timed is solid. Those and the gauges take the theme's colors.
- The text follows the browser's font size, apart from the lettering inside drawings. Up to a size of 24, every screen fits widths from 320 up. Where it has to, "Up ahead" and the gauges go in a column, bubbles stand above their picture, and the day bar names every fourth hour.

## Limits

- A browser that crashes may lose its last minute of moves and stars.
- The browser holds one trip. A link or a print is how comics are kept.
- Two tabs that move within a few milliseconds of each other can lose one move.

## What's proved

These hold for every trip, including one that's read from a save or a link. They're about what the game works out. That the page shows it and saves it correctly is only tested. The claims are in site/src/rules, in the files named.

**Yesterday** (memory, day, itinerary)

- Each flashback is a stop at its own place, for its own length, starting at the quarter hour that was chosen. Any favor that it incurs is a stop too, at the favor's place and time, after the errand is over. No other favor is done.
- The crew is never in two places at once, is only at a stop while its place is open, and has time for every walk, including the first and the last.
- The crew never stops at a place after being banned from it. A ban covers no other place, and no earlier visit.
- The coins spent and the crates filled are whole numbers, and at most 14 and 9.
- Once the game has recorded that the crew lacks a thing, that thing is never packed.
- A flashback is offered at every quarter hour that the crew had time for it, unless something else rules it out: a ban, a lack, what's already packed, or too few coins or crates.
- If a flashback is ruled out, the reason is true.
- What the crew carries at any time is just what fills a crate and came from an errand that began earlier.

**The crossing** (trip)

- Every flashback that's offered has a time, and the trip accepts just the flashbacks and times that are offered.
- The player's answer to a trouble is added to the trip, which then waits for them to drive on, unless they gave up. An answer that breaks a rule changes nothing.
- Yesterday holds just the flashbacks that the player chose, at the times that they chose.
- A lack is recorded in just three ways. It can be a flashback's catch. The hard way, or giving up, records whatever would have helped and isn't packed. And meeting a trouble records the thing that it obviously calls for, such as a shovel for soft sand, if that isn't packed.
- Whatever got the truck past a trouble was packed. If the crew did without, everything that would have helped is a lack or is used up.
- A packed thing can always have its free use on a trouble that it suits, and never gets a second.
- The hard way is allowed just when nothing at hand helps and it has been taken less than twice. After the second time, giving up takes its place. So every trouble has some answer.
- A pursuer catches up after two more troubles, or else at the end of the road.
- The truck only reaches the sea once every trouble is answered, and then earns three stars, less one for each hard way.

**Looking ahead** (outlook, timing)

- "Up ahead" lists the next three troubles after any that's being faced, or as many as are left.
- It tells the truth. If the crew gets to a listed trouble with no other flashback and no hard way, that trouble offers just the listed flashbacks. They have just the listed things at hand, less any that they used on the way.
- "Also helps with" and "Or keep it for" name just the troubles up ahead that the things in question suit.
- Once a flashback is fixed, the others that have stopped fitting are just those that were listed for its time. Every offered time has such a list, and "Whenever it was" has just those that are on all of them.
- "Leave the most room" picks an offered time that shuts out the fewest. Ties go to the most time left, and then to the earliest. Adding up the time left is only tested.

**Lunch** (lunch, itinerary)

- The comic's day has one lunch if the rules under "Lunch" above allow one, and otherwise none. It's at the café, for 30 minutes, at the earliest time that they allow.
- Lunch adds, drops and moves no errand or favor. It's no part of the day that's played, though keeping it off the screen until the end is only tested.
- With lunch in, the crew still has time for every walk, and is only at a stop while its place is open. They never have lunch after being banned from the café.
- The coins that the comic counts are those for the errands, and one for any lunch. They're still at most 14.

**Moves and saves** (logbook)

- A save is a list of the player's answers. It's played back up to the first one that breaks a rule, and no further.
- The save that a move makes plays back as the old trip with just that move added. So no move changes a fixed flashback or forgets a lack. Storing that save isn't proved, and a crash or a second tab can still lose a move, as "Limits" says.

The compiler also checks, by the claims in app.stet, that the page only saves by making a move, starting a road or recording stars. That doesn't say when it may do so, and so doesn't keep a trip from being erased by mistake.

### Where the proofs stop

- They take the tables of places, things, flashbacks, troubles and roads as given, and so too the lengths of the walks.
- They say nothing of words or pictures. So it isn't proved that every lack which the story tells of is one that's recorded.
- They don't cover which button makes which move, or which trip or things a screen asks the rules about. Nor do they cover the browser's storage, the text of a save or a link, or each road's best stars.
- They don't rule out that the page stops with an error, or hangs.

## What's only tested

- The totals of free and walking time. These are compared with a plain model that shares only the tables, on generated days. The model checks the offered times too.
- Whom lunch's last line is about, and the time walked with lunch. These are compared with a plain model too, on generated days and 80 old links.
- That the page shows lunch only in the finished comic, and the same lunch on one's own last page as from its link.
- That every road can be crossed with three stars, by a search of all 40, and that random trips come to an end.
- That the words tell of just the lacks that are recorded, panel by panel on 80 trips and on the page for one. No line of a flashback or a trouble names a thing that might or might not be packed. These tests, in story/continuity.tests, know things by their names, and a lack only in the form "no rope".
- That the page lists just the recorded lacks as shown, and crosses out no others, as each flashback is picked, dropped and fixed.
- That the outlook follows a draft and goes back when it's dropped, and which things are marked as good for only one.
- That looking ahead saves nothing and tells of no lack, as each flashback is timed and dropped.
- That the day bar and the buttons hold still during a slide, for two flashbacks at four widths.
- That all 40 roads and every term are as they were published, that 80 old links read back with the same stars, and that an old save opens.
- What the page shows, including the gauges, the diary, the map, the day bar, the lists for looking ahead and the comics, and that no bubble covers a caption.
- That each picture of the truck has the front wheel that the words have left it, for every answer to the lost wheel, in play, on the last page and from a link.
- Choosing a time by mouse and by touch, where a scroll leaves it alone.
- That in forced colors, light and dark, the day bar and the gauges read right, and no shape, icon or marked state on 15 screens is lost. This reads the pixels in Chromium's emulation.
- That those screens fit at font sizes 16, 20 and 24, at up to nine widths each, with no word cut off, covered by another or shrunk. That's with the test machine's fonts.
- That no control erases a trip or its comics without a warning.
- That a second Enter or Space chooses nothing more, on each control of each kind of screen, and that no road opens under the road button, in six sizes of window.
- That the second half of a double click or tap changes nothing, at ten points of an offer in three widths of window, and on closing a dialog over the day bar.
- Saving and links, play with the storage full, and play from two tabs, even if one has missed the other's moves.

Three things were only checked by eye: the drawings, whether a line hints at a lack in other words, and the layout for printing, in Chromium's PDFs on A4 and Letter. Sliding was timed by hand, at under 10 ms a step. The page has labels and live regions for a screen reader, but hasn't been tried with one.

## The code

| In site/src | |
|-|-|
| rules/ | The town, the flashbacks, the day, the trip, the outlook and lunch, with no vars or views |
| story/ | The words, and what they leave of the front wheel |
| art/ | The drawings |
| views/ | The screens, whose styles are in site/styles |
| game.stet | The trip being played, and its saving |
| shield.stet | What catches the second half of a double click |

A save or a link holds only a road's number and the player's choices, and is played again to be read. So a change to the roads or to a flashback's terms can cut an old save short, or make an old link unreadable. rules/published/ records the roads, the terms and some links, so that such a change fails a test.

The page uses Stet's look, dialogs, toasts and icons. It leaves four parts that might have fitted. The diary is a short numbered list with nothing to sort, so it isn't an extra/data_table. A flashback is dragged to a time and not into an order, so extra/sortable doesn't suit. The comics aren't in widgets/tabs, since they're read and printed together. The small pictures have their names beside them in place of widgets/tooltips, which need a resting pointer or a tab stop for each.
