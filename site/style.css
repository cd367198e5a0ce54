/* The page has three layouts, and page_tests/screens.tests tries each of them.

   Side by side, on a screen that's over 52rem wide: the field is beside the panel, and only the
     panel scrolls. Every rule is for this layout, up to the heading "The stacked layout".
   Stacked, at 52rem or less: the field is above the panel, and the whole page scrolls.
   Sideways, on a screen that's stacked, landscape and at most 25.5rem high, and only while she's
     out: the field fills the screen between two thin bars.

   A query that only helps one part to fit is beside that part's own rules. */

@import "stet/look";

@palette { color: #3d6b3a; gray: warm }

:root {
  --radius: 10px;
  --font-heading: "Iowan Old Style", "Palatino Linotype", Palatino, Georgia, serif;
  --paper: #faf4e4;
  --card-paper: #fffdf6;
  --rule: #e2d7bb;
  --moss: #27402a;
  --leaf: #4d8546;
  --gold: #e9b949;
  --rust: #b1472b;
  --faded: #6a6250;
}

/* The frame */

.game { --secondary: #eee4c9; --accent: #e4d8b6; --muted: #f3ebd5; --popover: var(--card-paper); }
.game { display: grid; grid-template: auto minmax(0, 1fr) / minmax(0, 1fr); height: 100dvh; background: var(--paper); }
.game > main { --panel-width: 27rem; display: grid; grid-template-columns: minmax(0, 1fr) var(--panel-width); }
/* While she's out, the panel gives up some of its width before the field does. The field keeps 500
   pixels, which is about what it had on a large phone held sideways before the panel could narrow. */
.under-way > main { --least-field-width: 31.25rem; grid-template-columns: minmax(var(--least-field-width), 1fr) minmax(0, var(--panel-width)); }
h1, h2, h3 { font-family: var(--font-heading); margin: 0; }

.top { display: flex; flex-wrap: wrap; align-items: center; gap: 0.5rem 1.5rem; min-height: 3.25rem; padding: 0.4rem 1rem; background: var(--moss); color: var(--paper); }
.top h1 { font-size: 1.35rem; white-space: nowrap; color: inherit; }

.top nav { display: flex; gap: 0.15rem; margin-inline-start: auto; }
.top nav button { border: 0; background: transparent; color: inherit; box-shadow: none; }
.top nav button:hover { background: rgb(255 255 255 / 0.14); }
/* In any layout, a narrow top bar has room for only the buttons' icons. */
@media (width <= 60rem) {
  .top nav span { display: none; }
}

.stage { position: relative; overflow: hidden; background: #6fa257; }
.stage::after { content: ""; position: absolute; inset: 0; pointer-events: none; box-shadow: inset 0 0 7rem rgb(40 45 10 / 0.28); }
.field { position: absolute; inset: 0; width: 100%; height: 100%; }

aside { display: grid; grid-template-rows: minmax(0, 1fr) auto; min-height: 0; border-left: 1px solid var(--rule); }
aside > footer { display: flex; flex-wrap: wrap; gap: 0.5rem; padding: 0.7rem 1.1rem; border-top: 1px solid var(--rule); background: var(--paper); }
aside > footer button { flex: 1; min-height: 2.75rem; font-size: 1rem; }
/* "False start" leaves its column empty when it goes, so that the other buttons stay put. */
aside > footer.practice { display: grid; grid-template-columns: 5fr 3fr 4fr; }
aside > footer.practice button { min-width: 0; padding-inline: 0; font-size: min(1rem, 4.4vw); }
.sheet { display: grid; grid-template-columns: minmax(0, 1fr); grid-auto-rows: max-content; align-content: start; gap: 0.8rem; padding: 1rem 1.1rem; overflow-y: auto; }
.sheet h2 { font-size: 1.55rem; }
.sheet h3 { font-size: 1.1rem; text-wrap: wrap; }
.sheet h3 small { font: 400 0.8rem var(--font-sans); color: var(--faded); letter-spacing: 0; }
.sheet p { margin: 0; }
.sheet hgroup p, .hint { color: var(--faded); }
.hint { font-size: 0.85rem; }

/* Stet's notices would otherwise come up at the foot of the window, over the whistles. */
#notices { top: 0.25rem; bottom: auto; }

/* Cards to choose from */

.choices { display: grid; gap: 0.45rem; }
.choice {
  display: flex; align-items: center; justify-content: start; gap: 0.6rem; height: auto; padding: 0.6rem 0.75rem;
  border: 1px solid var(--rule); background: var(--card-paper); color: inherit; box-shadow: none;
  font-weight: 400; text-align: start; white-space: normal;
}
.choice > div { flex: 1; min-width: 0; }
button.choice:hover { border-color: var(--leaf); }
.choice[aria-pressed="true"] { border-color: var(--leaf); background: #eef4dc; box-shadow: 0 0 0 1.5px var(--leaf); }
.portrait { flex: none; width: 5.5rem; height: 5.5rem; }
.pup p { margin-bottom: 0.25rem; font-size: 0.85rem; color: var(--faded); }

/* Gauges */

.gauges { display: grid; gap: 0.1rem; }
.gauge { display: grid; grid-template-columns: var(--gauge-label, 3rem) 1fr 1.7rem; align-items: center; gap: 0.5rem; font-size: 0.85rem; }
.gauge b { text-align: end; font-variant-numeric: tabular-nums; }
.bar { display: block; height: 0.45rem; overflow: hidden; border-radius: 1rem; background: rgb(90 75 30 / 0.15); }
.bar > span { display: block; height: 100%; border-radius: inherit; background: var(--leaf); }
.instincts .bar > span { background: #b9853a; }

/* The calendar */

.calendar { display: flex; gap: 0.2rem; margin: 0; padding: 0; list-style: none; font-size: 0.8rem; }
.calendar li { margin: 0; padding: 0.15rem 0.6rem; border-radius: 1rem; color: #c9d6bd; }
.calendar .past { background: rgb(255 255 255 / 0.12); }
.calendar [aria-current="true"] { background: var(--gold); color: #2e2508; font-weight: 700; }

/* Planning */

.dog-card { display: flex; align-items: center; gap: 0.5rem; }
.dog-card > div { flex: 1; }
.dog-card .portrait { width: 4rem; height: 4rem; }
.skills { --gauge-label: 4.3rem; grid-template-columns: 1fr 1fr; gap: 0.1rem 0.9rem; margin-top: 0.2rem; }
.skills .gauge { gap: 0.25rem; font-size: 0.8rem; }
/* Side by side, a panel that has given up some width may have room for only one column of these. */
@media (52rem < width <= 60rem) {
  .skills { grid-template-columns: repeat(auto-fit, minmax(9rem, 1fr)); }
}
.fields, .kennel { display: flex; width: 100%; }
.fields button, .kennel button { flex: 1; }
.kennel button { padding-inline: 0.3rem; }
.kennel small { font-weight: 400; }
.winter { padding: 0.45rem 0.75rem; border-radius: var(--radius); background: #e3ecf1; font-size: 0.85rem; }
.winter ul, .winter li { margin: 0; padding: 0; list-style: none; }
.about-field { min-height: 2.6em; }
.caution { width: 100%; margin: 0; color: #8a3a1e; font-size: 0.875rem; font-weight: 600; }
.ewes { grid-template-columns: 1fr 1fr; }
.ewe { gap: 0.35rem; padding: 0.4rem 0.5rem 0.4rem 0.3rem; border-radius: var(--radius); }
.ewe > div { display: grid; justify-items: start; line-height: 1.35; }
.ewe small { font-size: 0.75rem; color: var(--faded); }
.count { white-space: nowrap; }
.ewe .portrait { width: 3.5rem; height: 3.5rem; }
.odds { font-size: 0.8rem; font-weight: 600; }
.odds-meek { color: var(--faded); }
.odds-easy { color: #2f6f8f; }
.odds-even { color: #2f7030; }
.odds-hard { color: #94600a; }
.odds-hopeless { color: var(--rust); }

/* Over the field */

.readings, .handling, .paused { position: absolute; z-index: 1; }
.readings { top: 0.75rem; left: 0.75rem; display: flex; gap: 0.4rem; }
.chip {
  display: flex; align-items: center; gap: 0.3rem; padding: 0.25rem 0.7rem; border-radius: 1rem;
  background: rgb(255 252 240 / 0.92); font-weight: 600; font-variant-numeric: tabular-nums; white-space: nowrap;
}
.chip.deaf { background: #35476b; color: white; }
/* The camera keeps the animals above the whistles and the caption. So if you change how high those
   are, change room_for_controls in src/stage.stet too. */
.handling { inset: auto 0.75rem 0.75rem; display: grid; justify-items: center; gap: 0.45rem; }
.caption { margin: 0; padding: 0.3rem 0.9rem; border-radius: 1rem; background: rgb(28 40 26 / 0.84); color: white; text-align: center; }
.caption.urgent { background: var(--rust); font-weight: 700; }
.whistles { display: grid; grid-template-columns: repeat(3, 1fr); gap: 0.5rem; width: min(100%, 27rem); }
.whistles button {
  min-height: 3.1rem; padding: 0; border: 0; background: var(--card-paper); box-shadow: 0 3px 0 rgb(40 50 20 / 0.45);
  font-size: 1rem; font-weight: 700; touch-action: manipulation; user-select: none;
}
.whistles .obeyed { background: var(--gold); translate: 0 2px; box-shadow: 0 1px 0 rgb(40 50 20 / 0.45); }
.whistles.deaf { opacity: 0.5; }
/* This reaches past the whistles, since a phone gives a tap to any button that's near it. */
.whistle-cover { position: fixed; z-index: 10; box-sizing: content-box; margin: -1rem; padding: 1rem; touch-action: manipulation; }
.standoff-bars {
  display: grid; grid-template-columns: 1fr 1fr; gap: 1rem; width: min(100%, 27rem); padding: 0.4rem 0.8rem 0.6rem;
  border-radius: var(--radius); background: var(--card-paper); font-size: 0.85rem; font-weight: 600;
}
.standoff-bars .bar { position: relative; height: 0.7rem; }
/* Past this notch, it's too late to call her off. */
.courage .bar::after { content: ""; position: absolute; inset: 0 auto 0 50%; width: 2px; background: var(--moss); }
.resolve { text-align: end; }
.resolve .bar > span { margin-inline-start: auto; background: var(--rust); }
.paused { inset: 0; display: grid; place-content: center; gap: 0.75rem; background: rgb(25 35 22 / 0.5); }
.paused h2 { color: white; font-size: 2rem; text-align: center; }
.paused .tips { max-width: 24rem; margin-inline: 0.75rem; background: var(--paper); }
.paused button { justify-self: center; min-width: 11rem; min-height: 2.75rem; background: var(--gold); color: #2e2508; font-size: 1rem; font-weight: 700; }
/* These fit any screen that's as low as the sideways layout's, however wide it is. */
@media (height <= 25.5rem) {
  .paused h2 { font-size: 1.4rem; }
  .paused .tips { max-width: 34rem; }
}

/* Beside the field */

.tips { display: grid; gap: 0.4rem; margin: 0; padding: 0.7rem 0.9rem; border-radius: var(--radius); background: #f1e8cf; list-style: none; font-size: 0.9rem; }
.tips li, .verdicts li { margin: 0; }
.verdicts { display: grid; gap: 0.3rem; margin: 0; padding: 0; list-style: none; font-size: 0.9rem; }
.verdicts li { display: flex; align-items: center; gap: 0.5rem; padding: 0.15rem 0.5rem; border-radius: var(--radius); background: #efeadb; }
.verdicts .verdict-ewe_gave_way { background: #e4efd0; }
.verdicts .verdict-dog_backed_down { background: #f7dfd0; }
.verdicts .portrait { width: 2.5rem; height: 2.5rem; }
.lessons { display: grid; gap: 0.35rem; margin: 0; }
.lessons > div { display: flex; align-items: center; justify-content: space-between; gap: 1rem; }
.lessons dt { margin: 0; color: inherit; font-weight: 600; }
.lessons small { display: block; font-weight: 400; color: var(--faded); }
.lessons dd { margin: 0; font: 700 1.25rem var(--font-heading); color: var(--faded); white-space: nowrap; }
.lessons .up dd { color: #2f7030; }
.lessons .down dd { color: var(--rust); }

/* A contest's results */

.prize { display: flex; align-items: center; gap: 1rem; }
.rosette { --ribbon: #7d8a72; position: relative; flex: none; width: 4.6rem; height: 6rem; }
.rosette::before, .rosette::after {
  content: ""; position: absolute; top: 2.6rem; left: 1.55rem; width: 1.5rem; height: 3.4rem; rotate: 16deg; transform-origin: top;
  background: color-mix(in srgb, var(--ribbon), black 18%); clip-path: polygon(0 0, 100% 0, 100% 100%, 50% 82%, 0 100%);
}
.rosette::after { rotate: -16deg; }
.rosette span {
  position: relative; z-index: 1; display: grid; place-items: center; height: 4.6rem; border-radius: 50%;
  background: radial-gradient(var(--card-paper) 41%, var(--gold) 42% 46%, transparent 47%), repeating-conic-gradient(var(--ribbon) 0 10deg, color-mix(in srgb, var(--ribbon), black 20%) 0 20deg);
  font: 700 1.15rem var(--font-heading);
}
.place-1 { --ribbon: #c8352b; }
.place-2 { --ribbon: #2f62b0; }
.place-3 { --ribbon: #e2b022; }
.marks { gap: 0; }
.marks small { display: inline; }
.marks .work-on { color: #8a3a1e; font-weight: 600; white-space: nowrap; }
.marks dd { color: inherit; font-size: 1.05rem; line-height: 1.5; }

/* The panel's tables: the placings, and each dog's prospects at the Open */

/* A data table sets its own least width, which is more than a phone has. */
:is(.placings, .prospects) table { min-width: 0 !important; }
.sheet .placings { margin: 0; border-radius: var(--radius); }
.sheet .placings :is(td, th) { padding: 0.25rem 0.6rem; height: auto; }
.placings tr:has(.ours) td { background: #f8e7b4; font-weight: 700; }
.sheet .prospects { margin: 0; padding: 0; border-radius: var(--radius); }
.sheet .prospects :is(td, th) { padding: 0.1rem 0.4rem; height: auto; white-space: normal; }
.prospects th:first-child { width: 6.5rem; }
.prospects .who { gap: 0.25rem; font-size: 0.85rem; line-height: 1.25; }
.prospects .who .portrait { width: 2.2rem; height: 2.2rem; }
.prospect { display: grid; line-height: 1.25; }
.prospect small { font-size: 0.75rem; color: var(--faded); }

/* The flock book and the help */

.book { width: 48.5rem; }
.book.help { width: 42rem; }
.book > header { display: flex; align-items: center; justify-content: space-between; margin-bottom: 0.5rem; }
.book > header h2 { margin: 0; font-size: 1.5rem; }
.help h3 { margin-top: 1rem; }
.help p { margin: 0.4rem 0; }
.career { margin: 0.5rem 0 0; padding: 0; list-style: none; font-size: 0.9rem; }
.career li { margin: 0; }
.career + .hint { margin-block: 0.25rem 0.5rem; }
.book .records td { padding-block: 0.15rem; }
.who { display: flex; align-items: center; gap: 0.5rem; font-weight: 600; }
.who small { display: block; font-weight: 400; color: var(--faded); white-space: normal; }
.who .portrait { width: 3rem; height: 3rem; }

/* The stacked layout */

@media (width <= 52rem) {
  .game { display: block; height: auto; min-height: 100dvh; }
  .game > main { display: block; }
  .top { gap: 0 0.5rem; padding: 0.2rem 0.75rem 0.45rem; }
  .top h1 { font-size: 1.15rem; }
  .calendar { order: 1; width: 100%; }
  .calendar li { flex: 1; padding-inline: 0; text-align: center; }
  .sheet { padding-inline: 0.75rem; }
  .skills { column-gap: 0.6rem; }
  .ewe .portrait { width: 2.9rem; height: 2.9rem; }
  .sheet .placings { padding: 0; }
  .sheet .placings :is(td, th) { padding-inline: 0.3rem; white-space: normal; }
  .placings th:nth-child(2) { width: 5.25rem !important; }
  .chip, .caption { font-size: 0.85rem; }
  .stage { height: 42dvh; }
  /* While she's out, the field takes all but the top bar's two rows and the panel's row of buttons.
     On a touch screen those are about 4.85rem and 4.2rem high, and a little is left to spare. */
  .under-way .stage { --room-for-bars: 9.5rem; height: calc(100dvh - var(--room-for-bars)); min-height: 16rem; }
  aside { display: block; border: 0; }
  aside > footer { position: sticky; bottom: 0; }
}

/* The sideways layout, which builds on the stacked one */

/* That one needs a height of 25.5rem, which is its field's least 16rem and the 9.5rem for its bars.
   A lower screen has room for only one row of buttons besides the whistles. So while she's out,
   those from the top join the panel's along the bottom, and the field has the rest. */
@media (width <= 52rem) and (height <= 25.5rem) and (orientation: landscape) {
  .under-way { --top-bar: 1.6rem; --bottom-bar: 3.2rem; }
  /* On a touch screen the three buttons from the top are about 8.5rem wide. They're 0.5rem from the
     edge, and 0.75rem more keeps the panel's buttons clear of them. */
  .under-way { --room-for-top-buttons: 9.75rem; }
  .under-way .top { flex-wrap: nowrap; height: var(--top-bar); min-height: 0; padding-block: 0; }
  .under-way .top h1 { font-size: 1rem; }
  .under-way .top nav { position: fixed; z-index: 2; right: 0.5rem; bottom: 0; align-items: center; height: var(--bottom-bar); color: var(--moss); }
  .under-way .stage { height: calc(100dvh - var(--top-bar) - var(--bottom-bar)); min-height: 0; }
  .under-way aside > footer { align-content: center; height: var(--bottom-bar); padding: 0 var(--room-for-top-buttons) 0 0.75rem; }
  #notices { top: 0; }
  #notices > * { margin-block: 0.35rem; }
}

/* High contrast */

/* It wipes out any background that isn't one of the theme's own colors. */
@media (forced-colors: active) {
  .game .bar { forced-color-adjust: none; border: 1px solid CanvasText; background: Canvas; box-shadow: 0 0 0 2px Canvas; }
  .game .bar > span { background: Highlight; }
  .courage .bar::after { background: CanvasText; box-shadow: 0 0 0 2px Canvas; }
  /* Stet's look leaves a pressed button in the page's colors, which here are for a dark green bar. */
  .top nav button { forced-color-adjust: auto; }
}
