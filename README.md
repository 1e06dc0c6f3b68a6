# The Flying Splice

A one-button game for the browser. Join a fresh roll of paper to a press that's running at full speed, using as much of the old roll as you dare. There are six editions, from Monday's gentle *Parish Gazette* to Saturday's *Election Special*, and then Sunday's *Night Run*, which lasts as long as you dare. Each shift ends with a count of newspapers or a room full of ribbons.

It's written in Stet, whose pages are experimental. It has only been tried in Chromium.

    stet run --watch    # serves it at http://127.0.0.1:8080, and needs Node 22.15 or later
    stet test           # the page tests need Chromium
    stet test --scripts    # also tries the stopped press with large text, and needs Python 3
    stet prove
    slow/hundred_joins.sh    # plays a night of 100 joins on the page, in about four minutes

## How to play

1. **Wait.** Whatever is left on the old roll is wasted. The strip along the top shows its core coming, and the green flag marks where you'd join if you held from now.
2. **Hold** Space, the big button or the picture. The fresh roll takes about four seconds to match the press, and then runs past it.
3. **Let go** while the pink patch is in the green arc. The brush comes down for 0.4 seconds, and the patch has to pass under it.

Let go with the patch in the green arc, which is when the button lights, and the join will hold. The arc shrinks on the last of the old roll, so it leaves out a patch that would arrive too late. A speed outside the green will most likely tear the sheet, and more than 2.5% from a match smudges at least a page even if it holds. The cue warns of that, whether the roll is slow or fast. It calls a slow roll "Nearly." under a green flag, and under a red one says to let go on the green all the same. A miss scuffs a page or two, and you can hold again. It's also the way to slow a roll that's too fast, since it coasts from when the brush lifts until you hold again. A tear, or a roll that runs out, ends the shift. A join on the roll's last millimeter is as strong as any, which is the best dare in the game.

A green is *fair* if the button is lit for at least a quarter of a second on end, with the patch at 97.5% or faster. The flag reads JOIN HERE, and marks to within 0.3 m where the join would be made if you held from now on and let go on the first fair green. It stays there during that green, and if you pass the green up, it moves to the next fair one. If none would come, it's red: TOO LATE, at the core, if the old roll would run out first, and TOO FAST, at the brush, if the fresh roll would pass the safe speed first. It never moves while the brush is down. But a brush that's going to miss moves it as it comes down, since the roll gains no speed under the brush.

With the button and the brush both up, the cue says to wait while the flag is green and more than 6 m from the core, at any speed, and begins with "Missed." if the roll is still turning from a miss. Otherwise it invites you to hold, or to let a roll that's over 100% slow first. Two cues come before all of those. "Hold now!" shows for the last half second in which starting still works, wherever the flag is, at any speed and after a miss too. Under TOO LATE it's too late to be sure, though a green that isn't fair may still come. While the brush is down, the cue stays at "The brush is down…". A hold gains nothing until it lifts, so no chance is lost, but the call that follows may be shorter than half a second.

Creased layers have three quarters of their paper's strength. A lopsided roll tugs at the sheet once a turn, and its patch may be faster or slower than the needle suggests. The flag allows for both.

Escape pauses, and so does leaving the window. If that broke into a hold, the press stays stopped until the button has been held for half a second, and then carries on with that hold. Letting go sooner changes nothing. Keys and fingers that overlap count as one hold. Any other pause ends at once, and the press of the button that ends it is a hold, which spins the roll from that moment. Letting go of that hold brings the brush down only on the green, however long it has lasted, and even if it was taken over after another pause. The same goes for any hold that's let go in the first half second after such a pause, or after a shift starts.

Below ten frames a second the press slows down, so that it never leaps ahead of you. The last roll needs no join, and goes by three times as fast. The browser keeps your best count for each edition that you've finished, and the page opens on the first that has none, or else on Sunday. The report leaves out a loss that's zero, or that would read as 0.0 m, and writes its numbers without commas.

## Known limits

- Enter doesn't work the big button after a click on Pause, because the button has lost the focus. Space always works.
- Saturday leaves about a quarter of a second to let go when slowing a roll that's too fast.

## The Night Run

Sunday is open from the start, and is played as any other day is. Every roll is 50 m. Rolls 1 and 2 have Monday's paper, 3 and 4 Tuesday's, and so on, with Saturday's from roll 11 onward. Between different papers the weaker decides. The night starts with two rolls, and the others count as supplied only once they're fetched.

The allowance of waste starts at 20 m. At the moment that a join has held, these happen in order.

1. If it left less than 2 m on the core, the allowance grows by 1 m.
2. If Wasted, as the desk shows it, is no more than the allowance, the next roll is fetched and the press speeds up by 0.2 m/s. It starts at 3.6 m/s, and never passes 6.0 m/s.
3. Otherwise the running roll is the last, and the night is delivered once it has run through.

A fresh roll is dealt again if the old roll's creases could cost it its first fair green. That can happen only to roll 9, where Friday's bulge and Thursday's creases leave a band of 97.9% to 103%. Without that, about one night in forty would have no fair green near roll 8's core.

The desk shows the roll's number, the press's speed and the waste against the allowance, and warns while it's over. A join's stamp shows for two seconds from when it has held, with "+1 m" if it earned that. Those seconds stop for a pause, and don't go faster on the last roll.

While the press is stopped, the panel's only button is "Clock off". It cuts the sheet at the brush and ends the night there. What's inside the press is cut into pages at once, and only a last part of a page is swept out as waste. Paper that's still on the running roll or the fresh one stays as remaining. The record is saved at once, and the report follows as it does for a delivered night. Its story names the running roll, and then what the night cost, if there's anything to list. A join that hasn't settled yet is listed as "Unsettled", even if it was about to tear. It earns no meter and fetches no roll, but its stub and its pages are lost as any join's are. Monday to Saturday can't be clocked off, and have "Give up this shift" instead, which scores nothing.

A night scores its good copies if it's clocked off, and even if it ends in ribbons, but not if you leave the page. It earns one star at 500, two at 1,200 and three at 2,000. Its bundles are carried off at every 600 copies.

## The rules that it keeps

These are proved of all seven editions, for any rolls and any use of the button.

- **Printed, wasted and remaining paper always add up to the whole length supplied so far,** and none of them is negative. Paper that's inside the press counts as remaining until it's cut into pages, or swept out as waste when the shift ends. The figures that are worked out for the page add up too, after they're rounded to tenths of a meter.
- **A join holds only if the patch makes contact and the tension stays within that paper's strength.** The roll changes only while the brush is down and the patch is under it, and the brush comes down only when the button is let go. The brush never speeds the fresh roll or pulls the patch toward it. The tension goes by the patch's own speed, and the strength is the weaker paper's, creases included. The two are compared until the spring has settled, and ordinary running never overloads the join after that.
- **Pages containing a join never count as good copies,** even if they have just a millimeter of it. Nor do smudged pages, and every other page that reaches the folder does.
- **Letting go on the green makes a join that holds,** at any change of roll, however little of the old roll is left, and whatever is done with the button afterward (rules/promise.stet). The one exception is a night that's clocked off before the join has settled.
- **If you start holding while the flag is green, and keep holding, a fair green comes before the old roll runs out** (rules/flag.stet). That the join is then made where the flag stands is only tested, as are the flag's other rules.
- **The cue never has you wait past the last moment at which the flag is green** (words.stet). With the button and the brush up, it says "Hold now!" just when the flag is green and wouldn't be in half a second, and "Too late to be sure" under TOO LATE. Short of that call, it says "Wait." just when the flag is green and more than 6 m from the core. When the button is lit under a red flag, it says to let go. That the flag is green whenever a hold would meet a fair green is only tested.
- **A roll is fetched just when a night's join has held within the allowance, and a shift's speed and supply change at no other time.** The waste is the figure that the desk shows, and the allowance includes any meter that this join has earned. Each fetch adds one roll and 0.2 m/s, up to 6.0 m/s. The allowance is 20 m, and 1 m for each join that has held with less than 2 m on the core. A night reaches its last roll only when it's over the allowance.
- **Clocking off never scores fewer copies than there were when the press stopped.** Any night that hasn't ended can be clocked off, and no other shift can. It cuts every whole page that's in the press, sweeps out less than a page, and leaves just the paper on the rolls as remaining. A join that's still settling doesn't count as held, and the press never clocks off by itself.
- A shift scores just its good copies, and only once it has ended. A wreck scores only in a night.
- A join whose speed is in the safe band for its paper never tears. One whose jerk is too much for the paper, even with a lopsided roll's tug in its favor, never holds.
- A join that's more than 2.5% too slow or too fast smudges the first whole page after it. Nothing else smudges the sheet but a miss, in which the brush stays down for its whole time without meeting the patch.
- The press draws paper at full speed for as long as the shift lasts and the running roll has any.
- An edition is delivered only when all of its paper has been used, and every whole page has been cut. Short of that, and unless it's given up, a shift ends only by a join that's outside the safe band, by a roll that's bare, or by clocking off from a night.

Three more are proved.

- Every deal from Monday to Saturday has the speed, the number of rolls, the paper and the bulge that the table of editions gives, and that table's kind of creases on each roll that has to be changed.
- A night starts with two rolls at 3.6 m/s, and each of its rolls is 50 m, with the strength, the bulge and the kind of creases of its day.
- However long a frame takes, it counts as no more than a tenth of a second of play. This proof relies on Stet's model of a page, which is experimental.

The proofs stop at the rules' own figures. They say nothing about what's drawn or saved, or about how keys, fingers and pauses work the button. They also cover only calls that return: an index or a range that the compiler can't prove safe is checked at run time.

These are only tested.

- That the page shows the count of good copies, and not of every page: on the desk, in the report's headline, story and stars, in the record, in the bundles, and on the folder's counter and the bin's.
- That the dial, the arc and the button show green when the rules do.
- That the flag marks the first fair green and stays there, and that letting go at any moment of that green joins within 0.3 m of it. That it's red only when no fair green would come, and gives the right reason.
- When each of the other cues shows, and that a hold at any moment of "Hold now!" delivers the edition, on generated deals.
- That "Hold now!" shows for a full half second at every change of a night's rolls, and that the flag comes within 0.45 m of the core. Each fetched roll is checked for a fair green as it's dealt. That the check is enough, and that some deal always passes it, is tested on generated nights.
- A night's bundles, and its desk, warning, stamp and report, which are tried on a phone too. The page plays 26 joins in the tests and 100 in slow/, and the rules play 100 on generated nights.
- The "Clock off" button, and the story, table and record that follow it. It's tapped on a screen 280 pixels wide.
- That a stopped press's words and button show whole and apart, on screens from 240 pixels wide and with fonts of 12 to 32 pixels. On five small screens, a fingertip carries on from the middle of the picture, and from 6 pixels below the button.
- That a click shorter than half a second on a stopped press brings the brush down only if it's let go on the green, and that the half second after a start is timed as it should be.
- That any control which ends a pause with no hold spins the roll, and scuffs and tears nothing when it's let go.
- That a muted page starts no sound, and its motor is silent. The tests hear the sounds as they're handed to the browser.
- The formulas for the spring, the motor, a lopsided roll and a crease's strength. They're a toy's, and the proofs take them as given.
- The figures in the table of editions, and that deals differ from one another.
- Every edition can be finished, however its rolls are dealt. A simulated operator plays generated deals, and he also works the press behind the menu.
- How many pages a rough join or a miss spoils, the stars and the records.
- That the press moves just once in a frame, and not at all while it's paused, whether by Escape, by a hidden tab or by a window that loses the focus.
- That a player who obeys the cues makes a join from any speed of the fresh roll, given enough of the old one.
- That the cue, the desk and the report fit screens from 280 to 1,920 pixels wide. On the narrowest, the report's table scrolls sideways.
- The controls, the words that the page shows, and the picture's gauges and numbers. The tests read the gauges as pixels, and the numbers as they're handed to the canvas.

No test covers the scenery or the shape of the wrinkles, which have only been looked at. A long night's smoothness was measured by hand, with `stet profile`: a frame's scripts took about 2 ms from the first roll to the hundredth. Nobody has listened to the sound.

## The code

Everything is in site/src.

| | |
|-|-|
| rules/ | The game, with no page in it. Start at shift.stet, and see night.stet for Sunday. Paper is counted in whole millimeters, and time in 200ths of a second. |
| run.stet, game.stet | Frames into ticks, the flag that's shown, and keys and pointers into the button |
| picture/ | The canvas. Start at scene.stet. |
| app.stet, stage.stet, menu.stet, desk.stet, report.stet | The views |
| words.stet, story.stet | The cues, and the front page's story |
| records.stet, sound.stet | Best counts, and sound |

The page uses Stet's look, icons, dialog and data table. It leaves out widgets/shortcuts, which runs a command when a key goes down, because the game's one control depends on when the key comes up. It leaves out widgets/toasts too, since a join's stamp belongs in the picture, and has to stop with the press.
