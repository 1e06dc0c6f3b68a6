# Reviews

## 2027-01-09, at 2209441

One bug was found, in the advice after a miss. Nothing was found wrong with the paper's account, the joins, the count of copies or clocking off.

### What was tried

- 420 shifts of random play in the rules, over all seven editions, with misses and with nights up to roll 14. The flag's color and reason were checked against a separate search, and letting go on the green always held. Each night was also clocked off all along its way, and its copies counted by hand.
- On the page in Chromium: 1,500 random presses, clicks, pauses and clock-offs, with the four figures added up after each. Double clicks on "Clock off" and "Run it again", a hidden tab and a reload in mid-night, a worse night after a better one, and full storage, which the page reports. The stopped panel at eight sizes from 280 to 1,280 pixels wide, in dark mode.
- The report of a night of 1,005 joins, in a scratch copy that played them before its first frame. It listed them all, without commas.

### Bug: after a miss, the cue says to wait through the last green, and the shift is lost

**Input.** Start Monday, and hold at 2.6 s. Pass up the first fair green, and let go 0.04 s after the second has gone out, which is at about 8.6 s. The brush misses. Then do as the cue says. In a page test, this is the deal that comes from clicking "Parish Gazette" once before "Start the press".

**The right answer** is a cue that says to hold, since this is the last chance. At 9.0 s the old roll has 3.6 m, the flag reads JOIN HERE and the dial reads 112% SAFE. Holding then lights the button at 9.1 s, and letting go makes a join on the green. README.md says that "Hold now!" shows for the last half second in which starting still works, and no owner would want advice that turns a sure join into ribbons.

**What the page did.** The cue said "Missed. Let the roll slow to 100%, then hold again." from 9.0 s until it said "The old roll has run out!" at 10.0 s. It never said to hold, or that it was too late.

It also happens to a player who holds at 3.7 s, once the cue has invited it, and is 0.04 s late for the first fair green. The cue says to let the roll slow until 9.6 s. A hold 0.1 s after that meets no green, though one 0.1 s after the miss makes a join.

In the rules, with 40 deals of each edition, a hold with the flag at 6 m and a release 0.05 s late, waiting as told cost the last fair green on 9 Mondays, 7 Tuesdays, 20 Wednesdays, no Thursdays, 25 Fridays and 15 Saturdays. Only a green that wasn't fair was left. README.md's test of obeying the cues leaves this out, by "given enough of the old one".

### For the owner to decide

1. **After an early stray tap, the cue asks for a hold that ends the night.** Tap for 0.1 s, one second into Sunday. With 37.1 m on the roll, the cue says "The brush missed the patch. Hold again." Doing so, and letting go on the green, brings the waste to 22.1 m and makes roll 2 the last. A player who ignores it is told to wait, about a second later. Should it say so at once?
2. **Clocking off escapes a tear,** as README.md's open question says. A join at 62.7% ends in ribbons with 21 copies. Clocked off as it sticks, the same night has "33 copies hit the street", and the join reads "515 of 1000 N", "Unsettled".
3. **Space on a focused "Clock off" starts the press again.** Enter clocks off. The panel does say that Space carries on, but a keyboard player who presses it on the button, and leaves, ends in ribbons.
4. **A stopped night is lost without a question** on a reload, or on "Give up this shift", which is 8 pixels from "Clock off". A night that was paused at 72 copies and reloaded left no record.

## 2027-01-09, a second look, at 0d4df0a

One more bug was found, on a stopped night's panel. The code hasn't changed since the review above, so its bug still stands.

### What was tried

- The released site in Chromium, in real time, with the browser's own key, mouse and touch events. A Monday, and a night of 15 rolls whose copies, waste and allowance added up by hand. A key held through the end, a finger that slides off, and a phone turned during a hold.
- Records, with a night in each of two tabs, and after going Back to a night while the record had changed. Saved text that was cut short, blocked storage, and a browser with no audio. No readable record was lost.
- The stopped panel on 22 mixes of screen and font size, with a tap in the middle of each. Forced colors.
- In the rules, the cues that the last review left: "Too fast!", "Too late to be sure" and "Hold again" under a red flag, on 20 to 100 deals of each edition. Obeying "Too fast!" at once never lost a join that a green flag promised.

### Bug: with large text on a phone, tapping the middle of the picture to carry on gives up the night

**Input.** Use a touch screen of 360 by 640, with the browser's font size at 24 pixels in place of 16. Start the Night Run, make a join and tap Pause. Tap the very middle of the picture, which is on the words "Press Space or the picture to carry on." In Chromium's protocol, the font size is set by `Page.setFontSizes`.

**The right answer** is that the press carries on, as the panel says. It does so at the usual font size, and on a Monday at this one. style.css says that the buttons "keep out of the middle, where a finger comes down to carry on".

**What the page did.** It went to the menu, and the night's 112 copies were gone, with no record. "Give up this shift" had dropped below "Clock off", where it covered most of "Press stopped" and ended a pixel above the tap.

The same tap lost the night at 320 by 568 with a font of 24, and at 280 by 653 with a font of 20, where the button covers the middle outright. At the usual font size it did so at 240 by 430, the width of a 360-pixel phone zoomed to 150%, and at 653 by 200. Monday carried on in all of these.

### For the owner to decide

1. **A tap that just misses "Give up this shift" still gives up.** At 390 by 664 with the usual font, a fingertip on the picture 10 pixels below the button lost the night, and one 14 pixels below didn't. This adds to the fourth question above.
2. **After a late start, the cue calls the last green "Nearly."** On Monday, hold 0.1 s after "Too late to be sure. Hold, and take any green." In three tries of four, every green came with "Nearly. A join would hold now, but it would smudge pages." The cue turned to "Let go while the pink patch is in the green arc." only after the last had gone, and the roll ran out. In the rules, with starts 0.1 to 0.5 s late, no green came with "Let go" on 248 of 400 Mondays. Should it say to let go when no better green will come?
3. **"Too fast! To slow down, let go just after the patch passes." leaves about a quarter of a second on Saturday.** Letting go 0.1 s after the patch's beep slowed the roll, but 0.3 s after it tore the sheet, three times out of three. In the rules the limit is 0.22 to 0.28 s there, against 0.5 s on Monday. Nothing in the picture marks it.
4. **A pause at "Hold now!" is hard to come back from.** Holding Space starts the press and spins nothing, as README.md says, while the cue still reads "Hold now!" The player has under half a second to let go and hold again.
5. **Enter stops working the big button after a click on Pause,** because the button loses the focus. It didn't get it back after "Clock off" and "Run it again". Space always works.
