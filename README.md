# Luckily We Packed That

Get a truck across the desert by deciding, afterward, what you packed.

Whenever something stops the truck, pick a flashback to the day before, and slide it to a time when it could have happened. Each one comes with a catch: a goat, a favor owed, a ban, something that you now can't have, or somebody in pursuit. The trip ends with two comics, the crossing and the day that made it possible, which you can print or send as a link. There are 40 roads, and the browser saves your place.

It's a web page of HTML and SVG, written in Stet. Stet's pages are experimental, and this one has only been tried in Chromium.

    stet run --watch    # serves it, and needs Node 22.15 or later
    stet test           # runs the tests
    stet prove          # proves the claims
    stet release        # writes the site to site/dist, to be served at the top of a site

## The rules

- Yesterday runs from 8:00 to 20:00, and begins and ends at the truck yard. The crew stays together, and takes 15 minutes to walk a block.
- Errands start on the quarter hour. A link with any other time is refused, and a save is cut short there.
- A flashback is offered only if it fits its place's opening hours and the flashbacks already fixed, with the walks between them. So must any favor that it incurs. Once it's fixed, it never moves, and there's no undo.
- There are 14 coins and 9 crates. Everything was on the truck at dawn, so using a thing frees no room.
- Nothing remembered may contradict a lack that the story has shown. Nor does the story show a lack of something that's packed.
- Anything that the crew has with them can be used for free on one later trouble that it suits.
- If nothing at hand helps, the crew can take the hard way, twice. That shows that they lack whatever would have helped and isn't packed. After that they can only find a flashback or give up.
- Reaching the sea earns three stars, less one for each hard way.

## What's proved

These hold for every trip, including one that's read from a save or a link. They're claims in site/src/rules, mostly on the types `Day` and `Trip`.

- The crew is never in two places at once, is only at a stop while its place is open, and has time for every walk, including the first and the last.
- The coins spent and the crates filled are whole numbers within their limits.
- Nothing that's recorded as a lack is ever packed. No move changes a fixed flashback or forgets a lack.
- Every flashback that's offered has a time, and each time that's offered keeps all of the above.
- Whatever got the truck past a trouble was packed. If the crew did without, everything that would have helped is a lack or is used up.
- Every trouble has some answer that the rules allow, even if that's giving up.

## What's only tested

- That no time which could be lived is held back, that a ban covers just the rest of the day, and that a favor comes after its errand. These are compared with a plain model on generated days.
- That every road can be crossed with three stars, by a search of all 40.
- The one free use, the limit on hard ways, pursuers, stars, and the totals of free and walking time.
- What the page shows, including the gauges, the diary, the map, the day bar and the comics, and its saving, links and use from two tabs.

The drawings and the prose were checked by eye. That includes whether a line's words match the lack that's recorded for it. The layout for printing hasn't been checked.

## The code

| In site/src | |
|-|-|
| rules/ | The town, the flashbacks, the day and the trip, with no vars or views |
| story/ | The words |
| art/ | The drawings |
| views/ | The screens, whose styles are in site/styles |
| game.stet | The trip being played, and its saving |

A save or a link holds only a road's number and the player's choices, and is played again to be read. So a change to the roads or to a flashback's terms can cut an old save short, or make an old link unreadable.

The page uses Stet's look, dialogs, toasts and icons. It leaves three parts that might have fitted. The diary is a short numbered list with nothing to sort, so it isn't an extra/data_table. A flashback is dragged to a time and not into an order, so extra/sortable doesn't suit. The comics aren't in widgets/tabs, since they're read and printed together.
