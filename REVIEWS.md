# Reviews

## 2027-01-08, of 7c7cf3a

I found two bugs in the controls, and none in the rules.

### Bugs

1. **Pressing Enter twice on the "Road" button erases the trip, or its comics.**
   - Input: choose road 8, fix the magnet and drive on. Tab to "Road 8 of 40", and press Enter twice, a tenth of a second apart.
   - Right answer: the trip is kept, since the player has chosen no road and has had no time to read the warning. It is kept after a double click or a double tap on that button, and two Enters on "Do it the hard way" change nothing.
   - What happened: the list opened with the focus on "Road 1", and the second press started that road. The save became `{"road":1,"answers":[],"has_driven_on":true}`, and there's no undo. A finished trip's comics were lost in the same way.
2. **A double click on an offer can open it at a later time.** This one is small, since the time is shown and isn't fixed yet.
   - Input: in a window of 1280 by 800, at road 1's soft sand, double-click the middle of "Bought last year's baguette".
   - Right answer: it's at 8:30, as after one click. README.md says that a flashback opens at its earliest time.
   - What happened: it was at 11:15, which also shuts out the permit. The planks were at 9:30 in place of 9:00. It didn't happen at 1366 by 768, 1440 by 900 or 1920 by 1080.

### For the owner to decide

README.md names each of these gaps, and I saw each one.

- **No lunch after all 14 coins are spent,** though the ticket doesn't give that as a reason. `?comic=10-gossip.1050-cake.660-atlas.780-rope.585-tuba.900-hard_way-hard_way-give_up` has none, and 16:45 would fit. That was 3% of 12,000 random trips in my model.
- **No lunch after a ban from the café,** which the ticket doesn't give either. `?comic=28-hard_way-compass.720-cake.645-hard_way-give_up` has none, and the day is free from 13:30. That was 5% of those trips.
- **A save that can't be read starts a new game without a word.** One that was cut off in the middle opened at the cover.
- **Two tabs that fix a flashback in the same millisecond lose one of them,** and neither says so. That happened in ten tries of ten. You've already accepted this.
- **A crash loses the latest moves.** I killed Chromium within a second of fixing a flashback, and it was gone. You've accepted this too.

### What I tried

All of this was on the built page, in Chromium.

- I played 120 random trips, three on each road, against a model of my own that shares only the tables. It agreed on the offers, times, gauges, diary, lacks and outlook, on what 588 flashbacks shut out, and on "Leave the most room". Each last page matched its link.
- The model also agreed on lunch, loads, totals and stars, for those trips and 600 more links.
- I slid some 120 flashbacks through all of their times, at seven widths from 320 to 1280. The day bar and the buttons held still.
- I tried links that were cut short, forged or 50 KB long, broken saves, full and blocked storage, a frozen tab, Back, and a refused clipboard.
- I tried double clicks and taps, Escape in dialogs, a drag that leaves the day bar, and a scroll that starts on it. A pinch on the bar slides the flashback and doesn't zoom.
- I looked at a crew that carries eight things, an eleven-panel day in its print styles, and a phone in dark mode. I tried no other browser, and no screen reader.

## 2027-01-08, of 4f6d561

I looked where the review above didn't, and found two small bugs in what's drawn. Neither loses anything or breaks a rule of play. The code hasn't changed, so that review's two bugs are still open, and its first is the worst of the four.

### Bugs

1. **The truck's lost wheel comes back by itself.**
   - Input: on road 8, answer the lost wheel with the planks. Or open `?comic=16-hard_way-hard_way-give_up`, where the crew gives up at the lost wheel.
   - Right answer: the picture agrees with its words, so the truck has no front wheel in either. The story has just shown it rolling away, and nobody fetched it.
   - What happened: beside "Three wheels and a ski", the truck drives off on its front wheel, with no ski. In the link's last panel, "And that is where we stayed", it stands whole, though it's stranded for want of that wheel.
2. **In high contrast, the player is told to slide into a green that isn't there.** The list of times still works.
   - Input: turn on forced colors, light or dark, as Windows' contrast themes do. I used Chromium's emulation. On road 1, pick the planks.
   - Right answer: the day bar marks where the flashback fits, since the page says "Slide it anywhere in the green".
   - What happened: those hours were the same color as the rest of the bar, and had no outline. The walks were gone too, and a draft looked like a fixed errand.

### For the owner to decide

- **With large text, timing a flashback is wider than a phone.** With the browser's font size at 24, the page is 402 pixels wide on a screen of 390 or 320, and the end of the day bar is off it. A size of 20 fits a screen of 360.

### What I tried

All of this was on the built page, in Chromium.

- I took 1,149 random steps in pairs of tabs that shared a trip, one by mouse and one by touch. They included double and triple presses, reloads, Back, Forward and a friend's link. No step lost, changed or doubled an answer, unless it started a road. Each of 913 screens matched a fresh load of the same save.
- I looked at a panel for every trouble, errand and favor. In the 80 old links, at three widths, no bubble was cut off or overlapped another.
- I printed to PDF and looked at the pages: upright, sideways, in dark mode and with a toast showing. Every panel was whole.
- I tried links with tracking parameters, escapes and `#day-before`, and pasted a link that was copied on plain HTTP.
- I cleared the storage during a draft, and filled it and freed it again, after which the next move saved the missed ones too. Damaged best stars start afresh without a word, as a damaged save does.
- I tried Escape and the right button during a drag, a long press before one, the times by keyboard, and the road list in a window of 320 by 256.
- I didn't repeat the check of the rules against a model. I tried no other browser, and no screen reader.
