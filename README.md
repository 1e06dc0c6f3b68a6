# The Flying Splice

The Flying Splice is a one-button game for the browser. You join a fresh roll of paper to a press that's running at full speed, using as much of the old roll as you dare. Each shift ends with a count of newspapers or a room full of ribbons.

It's written in Stet, whose pages are experimental, and it has only been tried in Chromium.

## Start the game

You need Stet, and Node 22.15 or later. Run this, and open http://127.0.0.1:8080.

    stet run --watch

## Make your first join

Click "Start the press", and watch the *cue*, which is the line of advice at the foot of the picture.

1. **Wait** until the cue says "Hold to spin up the fresh roll".
2. **Hold** Space, the big button or the picture. The fresh roll starts to turn.
3. **Let go** when the cue says "Let go" and the big button lights. A brush presses the sheet onto the roll's sticky pink patch, and the join is made.

This command makes the same join in Chromium, and saves a picture of it as tmp/screenshots/join.png.

```sh
stet eval site/src/app.stet '
tab = start_monday()
  wait_for_cue(tab, "Hold to spin up"); tab.key_down("space")
    wait_for_cue(tab, "Let go"); wait_for_green(tab); tab.key_up("space")
      wait(2s); tab.screenshot("join"); cue(tab)'
```

Its last step gives `"The join held. Here comes the next roll."`

## What is proved

These hold in all seven editions, for any rolls and any use of the button. [The rules](#the-rules) explain their terms.

- **Printed, wasted and remaining paper always add up to the whole length supplied so far,** and none of them is negative. The figures for the page add up too, once they're rounded to tenths of a meter.
- **A join holds only if the patch makes contact and the tension stays within the paper's strength.** The brush comes down only when the button is let go, and never helps the patch along. The tension is checked until the spring has settled, and ordinary running never overloads the join after that.
- **Pages containing a join never count as good copies,** even if they have just a millimeter of it. Smudged pages don't count either, and every other page that reaches the folder does.
- **Letting go on the green makes a join that holds,** however little of the old roll is left, and whatever is done with the button afterward. The one exception is a night that's clocked off before the join has settled.
- **If you start holding while the flag is green, and keep holding, a fair green comes** before the old roll runs out.
- A join in the safe band never tears. One whose jerk is too much for the paper, even with a lopsided roll's tug in its favor, never holds.
- A rough join smudges the first whole page after it, and only a rough join or a miss smudges the sheet.
- The press draws paper at full speed for as long as the shift lasts and the running roll has any. An edition is delivered only when all its paper is used, and every whole page is cut.

These parts of the rules are proved too.

- The first three [cues with the button up](#the-cues) are chosen as listed. When the button is lit and the flag isn't green, the cue chosen is one that says to let go.
- A join's [tension and strength](#the-paper) go by the speed and the papers given.
- Unless it's given up, a shift [ends](#scores-and-records) only in the four ways given, and its score is worked out as given.
- Each weekday's deal has the speed, rolls, paper, bulge and kind of creases in its row of rules/weekday.stet, and each of a night's rolls has its length and its day's paper.
- A night's [allowance, speed and supply](#the-night-run) start and change just as given, and no other shift's speed or supply changes.
- [Clocking off](#clocking-off) is open only to a night, treats the paper and an unsettled join as given, and never scores fewer copies than there were when the press stopped. The press never clocks off by itself.
- No frame counts as more than a tenth of a second of play. This proof relies on Stet's experimental model of a page.

The proofs say nothing about what's drawn or saved, or about how keys, fingers and pauses work the button. They cover only calls that return, since an index or a range that the compiler can't prove safe is checked at run time.

## What is only tested

- **The flag.** Tests check where it stands, that it's red only when no fair green would come, and that it gives the right reason.
- **The cues.** Tests check every cue's words, and when the rest are chosen. A player who holds at any moment of "Hold now!" delivers the edition. One who obeys the cues makes a join from any speed, given enough of the old roll.
- **The deals.** Tests check the weekdays' figures, that deals differ, and that a simulated operator can finish any of them.
- **Long nights.** At every change of roll, "Hold now!" shows for its full time and the flag comes within 0.45 m of the core. Each fetched roll is checked for a fair green as it's dealt, and tests show that this is enough and that some deal passes. The page plays 26 joins in the tests and 100 in slow/, and the rules play 100.
- **The controls.** Tests try keys, pointers, fingers, clicks and pauses, and that the press moves just once in a frame.
- **What the page shows.** Tests read back every count of copies, the gauges, the green, the stamps, the bundles, the desk, the report, the stars and the records. They also count the pages that a rough join or a miss spoils.
- **Screens.** The cue, the desk and the report fit screens from 280 to 1,920 pixels wide, though the report's table scrolls sideways on the narrowest. A stopped press's words and button show whole and apart from 240 pixels wide, with fonts of 12 to 32 pixels, and a fingertip that just misses the button carries on.
- **Sound.** Tests hear the sounds as they're handed to the browser, and that a muted or stopped press starts none. Nobody has listened to them.
- **The physics.** The proofs take the formulas for the spring, the motor, a lopsided roll and a crease as given.

No test covers the scenery, the shape of the wrinkles or how smoothly the picture moves.

## The rules

### The week

There are seven editions. Monday's gentle *Parish Gazette* to Saturday's *Election Special* each have a fixed speed and number of rolls. Sunday's is [the Night Run](#the-night-run). All seven are open from the start.

A shift's last roll needs no join, and goes by three times as fast. Below ten frames a second the press slows down, so that it never leaps ahead of you.

### Spinning up and joining

While the button is held, the fresh roll takes about four seconds to match the press, and then runs past it. Keys and fingers that overlap count as one hold.

Letting go brings the brush down for 0.4 seconds, and the patch has to pass under it in that time. The roll gains no speed under the brush. An arc shows where the patch must be, and shrinks on the last of the old roll to leave out a patch that would arrive too late.

The arc is green while the patch's speed is in the paper's *safe band*. You're *on the green*, and the button lights, when the patch is in the green arc. A speed outside the safe band will most likely tear the sheet. A join that's more than 2.5% too slow or too fast is *rough*, and smudges at least a page even if it holds.

A brush that stays down for its whole time without meeting the patch is a *miss*. It scuffs a page or two, and the roll coasts from when the brush lifts until you hold again. That's also the way to slow a roll that's too fast.

### The paper

Whatever is left on the old roll is wasted, and a join on its last millimeter is as strong as any. Paper inside the press counts as remaining until it's cut into pages, or swept out as waste when the shift ends.

A join's tension goes by the patch's own speed, and its strength is the weaker paper's. Creased layers have three quarters of their paper's strength. A lopsided roll tugs at the sheet once a turn, and its patch may be faster or slower than the needle suggests.

### The flag

The strip along the top of the picture shows the old roll's core coming, and the flag stands on it. A green is *fair* if the button is lit for at least a quarter of a second on end, with the patch at 97.5% or faster.

A green flag reads JOIN HERE. It marks, to within 0.3 m, where the join would be made if you held from now on and let go on the first fair green. It allows for creases and lopsided rolls. It stays put during that green, and moves to the next fair one if you pass that up.

The flag is red if no fair green would come. It reads TOO LATE, at the core, if the old roll would run out first, though a green that isn't fair may still come. It reads TOO FAST, at the brush, if the fresh roll would leave the safe band first.

The flag never moves while the brush is down, but a brush that's going to miss moves it as it comes down.

### The cues

With the button and the brush both up, the first of these that applies is shown.

| When | The cue |
|-|-|
| The flag reads TOO LATE. | "Too late to be sure." |
| The flag is green, and wouldn't be in half a second. | "Hold now!" |
| The flag is green, and more than 6 m from the core. | "Wait." |
| The patch is faster than 100%. | "Let the roll slow to 100%…" |
| The flag is green. | "Hold to spin up the fresh roll…" |
| The flag reads TOO FAST. | "Too late to be sure." |

While the roll is still turning from a miss, the third and fourth begin with "Missed.", and the last two read "The brush missed the patch. Hold again."

With the button down, the cue says to keep holding below the safe band, to let go within it, and "Too fast!" above it. It warns if the join would be rough. It calls a slow roll "Nearly." under a green flag, and under a red one says to let go on the green all the same.

While the brush is down, the cue stays at "The brush is down…", so a "Hold now!" that follows may be shorter than half a second.

### Pausing and starting

Escape or the Pause button stops the press, and so does leaving the window or hiding the tab.

If the pause broke into a hold, the press stays stopped until the button has been held for half a second, and then carries on with that hold. Letting go sooner changes nothing. Any other pause ends as soon as the button goes down, and that's a hold which spins the roll at once.

Two kinds of hold bring the brush down only if they're let go on the green.

- One is a hold that began by ending a pause, however long it lasts, and even if it's taken over after another pause.
- The other is any hold that's let go within half a second of such a pause ending, or of a shift starting.

A stopped press has one button. On Monday to Saturday it's "Give up this shift", which scores nothing. On Sunday it's ["Clock off"](#clocking-off).

### Scores and records

A shift ends when its edition is delivered or a night is clocked off, or in ribbons when a join tears or the old roll runs out. It then scores its good copies, except that ribbons score only in a night. Leaving the page scores nothing.

The browser keeps your best score for each edition. The page opens on the first edition that has none, or else on Sunday.

The report leaves out a loss that's zero or would read as 0.0 m, and writes its numbers without commas.

### The Night Run

Sunday is played as any other day is, and lasts for as long as you waste little enough. Every roll is 50 m. Rolls 1 and 2 have Monday's paper, 3 and 4 Tuesday's, and so on, with Saturday's from roll 11 onward. The night starts with two rolls, and the others count as supplied once they're fetched.

The allowance of waste starts at 20 m. At the moment that a join has held, these happen in order.

1. If it left less than 2 m on the core, the allowance grows by 1 m.
2. If Wasted, as the desk shows it, is no more than the allowance, one more roll is fetched and the press speeds up by 0.2 m/s. It starts at 3.6 m/s, and never passes 6.0 m/s.
3. Otherwise the running roll is the last, and the night is delivered once it has run through.

A fresh roll is dealt again if the old roll's creases could cost it its first fair green. That can happen only to roll 9, where Friday's bulge meets Thursday's creases.

The desk shows the roll's number, the press's speed and the waste against the allowance, and warns while it's over. A join's stamp shows for two seconds from when it has held, with "+1 m" if it earned that. Those seconds stop for a pause, and don't go faster on the last roll.

A night earns one star at 500 copies, two at 1,200 and three at 2,000. Its bundles are carried off at every 600 copies.

### Clocking off

Any night that hasn't ended can be clocked off, and no other shift can. That cuts the sheet at the brush. What's inside the press is cut into pages at once, and only a last part of a page is swept out as waste. Paper that's still on the rolls stays as remaining.

A join that hasn't settled doesn't count as held, and is listed as "Unsettled" even if it was about to tear. It earns no meter and fetches no roll, but its stub and its pages are lost as any join's are.

The record is saved at once, and the report follows as it does for a delivered night. Its story names the running roll, and then what the night cost, if there's anything to list.

## Known limits

- Enter doesn't work the big button after a click on Pause, because the button has lost the focus. Space always works.
- Saturday leaves about a quarter of a second to let go when slowing a roll that's too fast.

## Working on the code

    stet prove
    stet test                # The page tests need Chromium.
    stet test --scripts      # This also tries large text and a fingertip, and needs Python 3.
    slow/hundred_joins.sh    # This plays a night of 100 joins, in about four minutes.

The code is in site/src.

| Files | What they have |
|-|-|
| rules/ | The game, with no page in it. Start at shift.stet, and see weekday.stet and night.stet for the deals. Paper is counted in whole millimeters, and time in 200ths of a second. |
| game.stet, button.stet, run.stet | Starting and pausing, what letting go does, and turning frames into ticks |
| picture/ | The canvas. Start at scene.stet. |
| app.stet, stage.stet, menu.stet, desk.stet, report.stet | The views |
| cues.stet, words.stet, story.stet | The cues, figures as words, and the report's story |
| records.stet, sound.stet | Best scores, and sound |

Each .tests file is named for its subject. Their shared helpers are in helpers.tests, controls.tests and rules/play.tests. Spec functions and the tests' own searches look like the code that they check, and must stay apart from it.

The page uses Stet's look, icons, dialog and data table. It leaves out widgets/shortcuts, because the game depends on when a key comes up, and widgets/toasts, because a join's stamp has to stop with the press.
