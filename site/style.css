@import "stet/look";

@palette { color: #c81e63; gray: warm }

:root {
  --newsprint: #f3ecda;
  --bright-paper: #fbf7ec;
  --ink: #1c1f27;
  --faded-ink: #5f5a50;
  --patch: #c81e63;
  --font-heading: Georgia, "Times New Roman", serif;
  --font-size: 15px;
  --radius: 4px;
}

html, body { background: var(--newsprint); color: var(--ink) }

/* The page is as wide as it can be while the press and the desk both fit in the window. */
main {
  display: grid;
  grid-template: "header" "stage" "desk" / minmax(0, 1fr);
  gap: 12px;
  width: min(100% - 24px, max((100dvh - 210px) * 1200 / 620, 720px), 1500px);
  margin: 0 auto;
  padding-block: 4px 12px;
  container-type: inline-size;
  background: none;
  color: var(--ink);
}

main > header {
  display: grid;
  margin: 0;
  padding: 0;
  grid-template-columns: 1fr auto 1fr;
  align-items: center;
  border-bottom: 4px double var(--ink);
}

main > header > * { grid-area: auto; margin: 0 }
h2 { margin: 0; font-family: var(--font-heading) }
h1 { font: 900 2.5rem / 1.3 var(--font-heading); letter-spacing: -0.02em }
.dateline { font-family: var(--font-heading); color: var(--faded-ink) }
.tools { display: flex; justify-content: end }

.holdable {
  cursor: pointer;
  touch-action: none;
  user-select: none;
  -webkit-user-select: none;
  -webkit-touch-callout: none;
  -webkit-tap-highlight-color: transparent;
}

/* The stage */

.stage { grid-area: stage; align-self: start; position: relative }
canvas {
  display: block;
  width: 100%;
  aspect-ratio: 1200 / 620;
  border-radius: 6px;
  background: #101a2c;
}

@media (prefers-reduced-motion: no-preference) {
  .wrecked { animation: shudder 90ms 5 }
}

@keyframes shudder {
  25% { translate: -5px 3px }
  75% { translate: 5px -3px }
}

/* It lies on the picture's floor, and grows upward if it needs another line. */
.cue {
  position: absolute;
  inset: auto 0 0;
  display: grid;
  align-items: center;
  min-height: 5.4%;
  margin: 0;
  padding: 1px 2.5%;
  border-radius: 0 0 6px 6px;
  background: #0c1422;
  color: #faf3e0;
  font-size: max(1.55cqw, 0.75rem);
  font-weight: 600;
  line-height: 1;
  pointer-events: none;
}

/* The button has a row of its own, and large text grows only as far as the picture has room. */
.paused {
  position: absolute;
  inset: 0;
  display: grid;
  grid-template: 1fr auto auto 1fr / minmax(0, 1fr);
  container-type: size;
  border-radius: 6px;
  background: rgb(8 12 22 / 0.55);
  text-align: center;
  color: #faf3e0;
  pointer-events: none;
}

.paused h2 { color: inherit; font-size: min(2.25rem, 13cqmin); text-shadow: 0 2px 8px black }
.paused p { padding-inline: 8px; font-size: min(1em, 8cqmin); font-weight: 600; text-shadow: 0 1px 4px black }

/* It keeps out of the middle, where a finger comes down to carry on. */
.paused button {
  order: -1;
  place-self: start end;
  min-height: min(2.75rem, 22cqmin);
  margin: min(12px, 6cqmin);
  padding: 0 0.8em;
  font-size: min(1em, 8cqmin);
  pointer-events: auto;
}

/* The menu */

.briefing {
  grid-area: stage;
  place-self: center end;
  z-index: 1;
  display: grid;
  gap: 0.8em;
  width: 38%;
  margin-inline: 2.5%;
  padding: 1.3em 1.5em;
  font-size: max(1.35cqw, 0.8rem);
  background: var(--bright-paper);
  box-shadow: 0 10px 30px rgb(0 0 0 / 0.5);
}

.briefing h2 { font-size: 1.8em; font-weight: 900; line-height: 1.1 }
.briefing ol { display: grid; gap: 6px; margin: 0; padding-left: 1.3em }
.briefing li { margin: 0 }
.briefing li b { color: var(--patch) }
.briefing p { margin: 0; padding-top: 0.8em; border-top: 1px solid var(--ink) }
.briefing button { min-height: 2.8em; font-size: 1.15em; font-weight: 700 }

.week { grid-area: desk; display: grid; grid-template-columns: repeat(7, 1fr); gap: 8px }

.week button {
  display: grid;
  place-content: start;
  gap: 2px;
  padding: 0.7em 0.8em;
  font-size: max(1.25cqw, 0.75rem);
  border: 1px solid #cfc4a8;
  text-align: start;
}

.week button:hover { background: var(--bright-paper) }
.week button[aria-pressed="true"] { background: var(--ink); color: var(--bright-paper) }
.week small { color: inherit; font-size: 0.92em; opacity: 0.8 }
.week .stars { color: #b97f0f; font-size: 1.2em; line-height: 1 }
.week [aria-pressed="true"] .stars { color: #f2c230 }
.week strong { font: 700 1.15em / 1.2 var(--font-heading) }

/* The desk */

.desk {
  grid-area: desk;
  display: grid;
  grid-template-columns: auto 1fr 22%;
  align-items: center;
  gap: 12px 2.5cqw;
}
.button-well { grid-column: -2; padding-bottom: 6px }

.standing {
  grid-column: 1 / -1;
  display: flex;
  gap: 0 1em;
  margin: -4px 0;
  font-variant-numeric: tabular-nums;
}
.standing > div { display: flex; align-items: baseline; gap: 0 0.4em; padding: 0 7px; border-radius: 3px }
.standing dt { margin: 0; color: var(--faded-ink); font-size: 0.85em; white-space: nowrap }
.standing dd { margin: 0; font-weight: 700; white-space: nowrap }
.standing .warning { background: var(--patch); color: white }
.standing .warning dt { color: inherit; font-weight: 700 }

.count { min-width: 12.5em; font-variant-numeric: tabular-nums }
.count p { margin: 0 }
.count strong {
  display: inline-block;
  min-width: 3ch;
  text-align: end;
  font-size: 2.6rem;
  line-height: 1;
}
.targets { color: var(--faded-ink) }

.account { display: grid; gap: 6px; font-variant-numeric: tabular-nums }
.account .printed { --shade: var(--ink) }
.account .wasted { --shade: var(--patch) }
.account .remaining { --shade: #a8966a }
.account .bar { display: flex; height: 14px; overflow: hidden; border-radius: 3px }
.account .bar span { background: var(--shade) }
.account dl { display: flex; flex-wrap: wrap; gap: 8px; margin: 0 }
.account dl > div {
  display: block;
  flex: 1;
  padding-left: 7px;
  border-left: 4px solid var(--shade, transparent);
}
.account dt { margin: 0; color: var(--faded-ink); font-size: 0.8rem; white-space: nowrap }
.account dd { margin: 0; font-weight: 700; white-space: nowrap }

.big-button {
  display: grid;
  place-content: center;
  width: 100%;
  height: 76px;
  border-radius: 38px;
  background: var(--patch);
  box-shadow: 0 6px 0 #7c123d;
  color: white;
  font-size: clamp(1rem, 2cqw, 1.3rem);
  font-weight: 700;
  transition: none;
}

.big-button.held { translate: 0 5px; box-shadow: 0 1px 0 #7c123d }
.big-button.idle { background: var(--faded-ink); box-shadow: 0 6px 0 var(--ink) }
.big-button.lit { background: #3ddc84; color: var(--ink) }

/* The report */

dialog.report {
  display: grid;
  grid-template-columns: minmax(0, 1fr);
  grid-auto-rows: max-content;
  gap: 12px;
  width: min(100% - 16px, 560px);
  max-width: none;
  padding: 16px 24px 0;
  border-radius: 2px;
  background: var(--bright-paper);
  color: var(--ink);
}

dialog.report::backdrop { background: rgb(8 12 22 / 0.25); backdrop-filter: none }
dialog.report > * { margin: 0 }
.report .nameplate {
  border-bottom: 4px double;
  font: italic 700 1.6rem / 1.5 var(--font-heading);
  text-align: center;
}
.report h2 {
  font-size: clamp(1.8rem, 8vw, 2.9rem);
  font-weight: 900;
  line-height: 1;
  text-align: center;
  text-transform: uppercase;
  text-wrap: balance;
}
.report .rating { display: grid; justify-items: center }
.report .stars { color: #b97f0f; font-size: 2.4rem; line-height: 1 }
.report .lead { font: 1.1rem / 1.35 var(--font-heading) }
.report tr { --row-background: var(--bright-paper) }
.report table :is(th, td) { height: auto; padding: 4px 6px; background: none; white-space: nowrap }

/* The buttons stay in view, so that giving one the focus doesn't scroll the headline away. */
.report footer {
  position: sticky;
  bottom: 0;
  display: flex;
  flex-wrap: wrap;
  justify-content: end;
  gap: 8px;
  padding-block: 8px 16px;
  background: var(--bright-paper);
}

@media (prefers-reduced-motion: no-preference) {
  dialog.report { animation: hot-off-the-press 500ms ease-out }
}

/* Its buttons take no clicks until it has stopped spinning. */
@keyframes hot-off-the-press {
  from { scale: 0.1; rotate: -360deg; pointer-events: none }
  to { pointer-events: none }
}

@media (max-width: 960px) {
  .briefing { grid-area: briefing; width: auto; margin: 0; box-shadow: none; font-size: 1rem }
  .week button { font-size: 0.95rem }
  main:has(.briefing) { grid-template-areas: "header" "stage" "briefing" "desk" }
  .week { grid-template-columns: repeat(3, 1fr) }
  .week button:last-child { grid-column: 1 / -1 }
}

/* On a phone that's on its side, the picture gets all the height and serves as the button. */
@media (max-height: 480px) and (orientation: landscape) {
  main { gap: 6px; width: min(100% - 24px, (100dvh - 56px) * 1200 / 620) }
  main:has(.standing) { width: min(100% - 24px, (100dvh - 84px) * 1200 / 620) }
  h1 { font-size: 1.4rem }
  .standing { gap: 0; font-size: min(0.9rem, 2.7cqw) }
  .desk { grid-template-columns: 1fr }
}

/* A phone that's upright shows only the reel stand and the dancer, so that they're large enough to play by. */
@media (max-width: 640px) and (orientation: portrait) {
  main > header { grid-template-columns: 1fr auto }
  h1 { font-size: 1.7rem }
  .dateline { display: none }
  canvas { aspect-ratio: 680 / 620 }
  .briefing { padding: 16px }
  .briefing h2 { font-size: 1.25rem }
  .briefing button { order: -1 }
  .week { grid-template-columns: repeat(2, 1fr) }
  dialog.report { padding-inline: 12px }
  .report table :is(th, td) { padding-inline: 4px }
  .desk { grid-template-columns: 1fr }
  .standing { order: -2; justify-content: space-between; gap: 0; font-size: min(1rem, 4.4cqw) }
  .standing > div { display: block }
  .button-well { order: -1 }
  .big-button { font-size: 1.3rem }
}
