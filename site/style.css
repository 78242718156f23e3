@import "stet/look";

/* Tailwind is here only to name the window sizes below, which it turns into plain @media rules. The
   page uses none of its classes, and the game's word "ring" isn't meant as one. */
@import "tailwindcss/utilities";
@source not inline("ring");

@palette { color: #c4211c }

/* THE LAYOUTS

   A window gets just one of three. Each part's plain rules are for the wide layout, which has the
   two pictures side by side, and the scoreboard beside the handlebars. These are the other two. */

/* The side view takes the full width, and the handlebars sit under the thumbs. */
@custom-variant upright (@media (orientation: portrait) and (height > 520px));

/* The handlebars need the whole width, so the scoreboard moves up under the ring view. */
@custom-variant compact (@media (width < 700px) and ((orientation: landscape) or (height <= 520px)));

/* THE SQUEEZES

   A window that lacks height keeps its layout, and tightens it. A low one is never upright. */

/* A phone on its side has no height to spare. */
@custom-variant low (@media (height <= 520px));

/* Under its address bar, it has less still. */
@custom-variant very-low (@media (width >= 568px) and (height < 320px));

/* The smallest window has no room for a touch screen's taller buttons and larger type. */
@custom-variant tiny (@media (width < 360px) and (height < 360px));

/* The rest are for the first screen alone, which has to fit the tickets too. They take their room
   from the flourishes. */
@custom-variant short (@media (height <= 700px));

/* In a narrow window that isn't enough, so the headline and the welcome get smaller type. */
@custom-variant short-and-narrow (@media (width < 700px) and (height <= 600px));

/* Here the tickets need the whole width, so the welcome moves down over the scoreboard. */
@custom-variant very-low-and-wide (@media (width >= 700px) and (height < 320px));

/* Below, each part has its plain rules, then its layouts, and then its squeezes from the mildest to
   the tightest. Where two of those set the same thing, the later one wins. Some common windows:

   Window                    Size          Layout    Squeezes        On the first screen, also
   A laptop                  1366 by 768   wide
   A tall upright phone      390 by 844    upright
   A small upright phone     375 by 600    upright                   short, short-and-narrow
   A phone on its side       844 by 390    wide      low             short
   A small one on its side   568 by 260    compact   low, very-low   short, short-and-narrow
   A split screen            280 by 320    compact   low, tiny       short, short-and-narrow */

/* THE PAGE */

/* These are the inks of src/art/ink.stet. */
:root {
  --paper: #f8ebc8;
  --straw: #f3d792;
  --gold: #f0ab18;
  --red: #c4211c;
  --maroon: #861312;
  --black: #35100c;
  --rule: 3px solid var(--black);
  --font-sans: Rockwell, "Bookman Old Style", Georgia, "DejaVu Serif", serif;
  --font-heading: var(--font-sans);
  --radius: 0;
}

body { background: var(--maroon) }
h1, h2, p { margin: 0 }

main {
  display: grid;
  grid-template:
    "billing billing" auto
    "side ring" minmax(0, 1fr)
    "bars score" auto / minmax(0, 1fr) clamp(300px, 29vw, 520px);
  gap: 10px;
  height: 100dvh;
  min-height: 320px;
  padding: 12px 16px 16px;
  border: 8px solid var(--red);
  outline: none;
  box-shadow: inset 0 0 0 3px var(--gold), inset 0 0 0 5px var(--black);
  background: var(--paper);
  color: var(--black);
}

@variant upright {
  main {
    grid-template:
      "billing billing" auto
      "side side" minmax(0, 1fr)
      "ring score" max(172px, 24dvh)
      "bars bars" auto / minmax(0, 1fr) minmax(152px, 1fr);
    gap: 6px;
    padding: 10px;
    border-width: 4px;
  }
}

@variant compact {
  main {
    grid-template:
      "billing billing" auto
      "side ring" minmax(0, 1fr)
      "side score" auto
      "bars bars" auto / minmax(0, 1fr) max(132px, 42vw);
  }
}

@variant low {
  main { gap: 4px; padding: 8px; border-width: 3px }
}

@variant very-low {
  main { min-height: 260px }
}

/* BUTTONS */

button {
  height: auto;
  padding: 0.4em 0.9em;
  border: var(--rule);
  background: var(--gold);
  color: var(--black);
  font-weight: bold;
  text-transform: uppercase;
}

button:hover { background: var(--straw) }
button.primary { background: var(--red); color: var(--paper) }
button.primary:hover { background: var(--maroon) }
button:focus-visible { outline: 3px solid var(--gold); outline-offset: 2px }

/* THE BILLING */

.billing { grid-area: billing; overflow: clip; line-height: 1.15; text-align: center }
.herald { font-size: clamp(10px, 1.1vw, 18px); font-weight: bold; letter-spacing: 0.18em; text-transform: uppercase }
.herald::before, .herald::after { content: "★"; margin: 0 0.8em; color: var(--red) }
.boast { margin-top: 2px; font-size: clamp(12px, 1.4vw, 22px); font-style: italic }

h1 {
  margin: 0 0.07em 0.06em;
  color: var(--red);
  font-size: min(3.7vw, 7vh);
  font-weight: 900;
  line-height: 1.1;
  text-shadow: 0.035em 0.035em var(--gold), 0.065em 0.065em var(--black);
  text-transform: uppercase;
}

@keyframes stamp {
  from { opacity: 0; scale: 0.7 }
}

@media (prefers-reduced-motion: no-preference) {
  h1 { animation: stamp 300ms ease-in }
}

@variant upright {
  /* Two lines are kept for every headline, so that the stage doesn't jump. The longest line is
     15em, and a wider typeface gets a third. */
  h1 { display: grid; align-content: center; min-height: 2.2em; font-size: min((100vw - 28px) / 15, 4vh) }
  .herald { letter-spacing: 0.04em }
}

@variant low {
  .herald, .boast { display: none }
}

/* THE PICTURES, AND THE TOOLBAR OVER THEM */

.picture { position: relative; border: var(--rule) }
.picture canvas { position: absolute; width: 100%; height: 100% }
.side-view { grid-area: side }
.ring-view { grid-area: ring }

.toolbar { z-index: 1; display: flex; grid-area: side; place-self: start end; gap: 6px; margin: 34px 12px }
.toolbar button { width: 42px; height: 42px; padding: 0 }
.toolbar svg { width: 20px; height: 20px }

@variant compact {
  .toolbar { flex-direction: column-reverse; margin: 16px 8px }

  /* A placard covers the toolbar's usual corner. */
  main:has(.placard) .toolbar { justify-self: start }
}

/* THE HANDLEBARS AND THEIR GAUGE */

.handlebars { display: flex; grid-area: bars; gap: 10px; user-select: none; -webkit-user-select: none }
.lever { flex: none; flex-direction: column; gap: 0; width: clamp(min(72px, 20vw), 9vw, 130px); touch-action: none }
.lever svg { width: 44px; height: 44px; fill: currentColor }
.lever.held { background: var(--red); color: var(--paper) }

.gauge {
  position: relative;
  display: grid;
  flex: 1;
  align-content: center;
  gap: 8px;
  min-width: 0;
  padding: 6px 22px;
  background: var(--black);
  color: var(--gold);
  text-transform: uppercase;
}

.cue {
  z-index: 1;
  min-height: 1.2em;
  font-size: clamp(min(16px, 4vw), 2vw, 26px);
  font-weight: bold;
  line-height: 1.2;
  text-align: center;
  white-space: nowrap;
}

.astray .cue { color: var(--paper) }
.track { position: relative; height: 26px; background: var(--red) }
.notch { height: 100%; margin: auto; background: var(--gold) }
.legend { display: flex; justify-content: space-between; gap: 8px; color: var(--straw); font-size: 11px }
.legend :last-child { text-align: end }

.needle {
  position: absolute;
  top: 50%;
  width: min(26px, 9%);
  aspect-ratio: 1;
  border: var(--rule);
  background: var(--paper);
  transform: translate(-50%, -50%) rotate(45deg);
  transition: left 50ms linear;
}

/* The gauge keeps its size behind the curtain, so that the stage doesn't jump as it opens. */
.gauge:has(.curtain) .legend { visibility: hidden }

.curtain {
  position: absolute;
  inset: 0;
  display: grid;
  place-content: end center;
  padding: 0 2px 0.8em;
  border: var(--rule);
  box-shadow: inset 0 -5px var(--gold);
  background: repeating-linear-gradient(90deg, var(--maroon) 0 16px, #6b100f 0 22px);
  color: var(--paper);
  font-size: clamp(10px, 3.4vw, 16px);
  font-weight: bold;
  line-height: 1.1;
  text-align: center;
}

@variant upright {
  .gauge { padding-inline: min(16px, 4vw) }
  .legend { font-size: 9px }
}

@variant compact {
  .gauge { padding-inline: 12px }
}

@variant low {
  .lever svg { width: 28px; height: 28px }
  .gauge { gap: 6px }
  .legend { display: none }
}

@variant very-low {
  .lever { padding-block: 0 }
  .gauge { gap: 4px; padding-block: 3px 7px }
  .cue { font-size: 16px }
  .track { height: 18px }
  .needle { width: 18px }
  .curtain { padding-bottom: 0.4em }
}

/* THE SCOREBOARD */

.scoreboard {
  display: grid;
  grid-area: score;
  align-content: space-around;
  padding: 4px 10px;
  border: var(--rule);
  font-size: 11px;
  font-weight: bold;
  text-transform: uppercase;
}

.venue { font-size: 1.15em; line-height: 1.2; text-align: center }
#show { color: var(--red) }
.scoreboard dl { display: flex; justify-content: space-around; gap: 0 8px; margin: 0; text-align: center }
.scoreboard dt { color: inherit; font: inherit; white-space: nowrap }
.scoreboard dd { margin: 0; color: var(--red); font-size: clamp(20px, 2.2vw, 34px); line-height: 1.1 }
#record { color: inherit }
.wobble { display: flex; align-items: center; gap: 8px }
.tube { flex: 1; height: 18px; border: 2px solid var(--black); background: var(--straw) }
.tube div { height: 100%; background: var(--red); transition: width 120ms }

@variant upright {
  .scoreboard dl { display: grid; grid-template-columns: 1fr 1fr; gap: 12px 4px }
}

@variant compact {
  .scoreboard { padding-inline: 4px; font-size: 9px }
  .scoreboard dl { flex-wrap: wrap }
}

@variant low {
  .scoreboard { padding-block: 0 }
}

@variant very-low {
  .scoreboard { font-size: 9px }
  .scoreboard dd { font-size: 18px }
  .tube { height: 14px }
}

/* THE PLACARD, WHICH IS THE WELCOME OR THE PAUSE */

.placard {
  z-index: 1;
  display: grid;
  grid-area: ring;
  align-self: start;
  gap: 8px;
  padding: 12px 16px 14px;
  background: var(--black);
  color: var(--paper);
  font-size: clamp(13px, 1.1vw, 19px);
  line-height: 1.35;
  text-align: center;
}

.placard h2 { color: var(--gold); font-size: 1.35em; text-transform: uppercase }
.placard button { margin-top: 6px; font-size: 1em }
.placard .primary { border-color: var(--paper); font-size: 1.25em }

@variant upright {
  .placard {
    grid-area: ring / ring / score / score;
    align-content: center;
    align-self: end;
    gap: 4px;
    min-height: 100%;
    padding: 8px 12px;
    font-size: clamp(12px, 2.2vw, 18px);
  }
}

@variant compact {
  .placard {
    grid-area: side / side / side / ring;
    align-content: center;
    justify-self: end;
    width: min(300px, 100%);
    min-height: 100%;
  }
}

@variant low {
  .placard { align-content: center; gap: 4px; min-height: 100%; padding: 6px 8px; font-size: 12px }
}

@variant very-low {
  .placard button { min-height: 30px; margin-top: 2px; padding-block: 0 }
}

/* THE FIRST SCREEN: ITS TICKETS, AND WHAT THE WELCOME ADDS TO A PLACARD */

/* The page has a row more, for the tickets. */
main:has(.tickets) {
  grid-template-areas: "billing billing" "tickets ring" "side ring" "bars score";
  grid-template-rows: auto auto minmax(0, 1fr) auto;
}

.tickets { display: flex; grid-area: tickets; gap: inherit; font-size: clamp(min(13px, 4vw), 1.3vw, 22px) }

.tickets button {
  flex: 1;
  flex-direction: column;
  justify-content: start;
  gap: 1px;
  min-width: 0;
  padding: 0.3em 2px;
  font-size: inherit;
  line-height: 1.15;
  white-space: normal;
}

.tickets small { color: inherit; font-size: max(0.8em, 10px); font-weight: normal; line-height: inherit; text-transform: none }
.tickets button[aria-pressed="true"] { background: var(--black); color: var(--gold) }

/* The last ticket has the most words. */
.tickets button:last-child { flex: 1.4 }

.choices { display: flex; gap: 10px }
.choices button { flex: 1 }

@variant upright {
  main:has(.tickets) {
    grid-template-areas: "billing billing" "side side" "tickets tickets" "ring score" "bars bars";
    grid-template-rows: auto minmax(0, 1fr) auto minmax(24dvh, auto) auto;
  }
}

@variant compact {
  main:has(.tickets) {
    grid-template-areas: "billing billing" "tickets tickets" "side ring" "side score" "bars bars";
    grid-template-rows: auto auto minmax(0, 1fr) auto auto;
  }
}

@variant short {
  main:has(.tickets) :is(.herald, .boast), .placard.welcome h2 { display: none }
}

@variant short-and-narrow {
  main:has(.tickets) h1 { min-height: 0; font-size: min(3.7vw, 7vh) }
  .placard.welcome { padding-block: 4px; font-size: 11px; line-height: 1.25 }
  .placard.welcome button { margin-top: 2px; padding-block: 0.25em }
}

@variant low {
  .tickets { font-size: min(12px, 4vw) }
}

@variant very-low {
  .tickets button { min-height: 0; padding-block: 2px }
  .tickets button:last-child { flex: 1.8 }
  .placard.welcome { min-width: min(320px, 100%); padding-block: 3px; font-size: 11px; line-height: 1.2 }
}

@variant very-low-and-wide {
  main:has(.tickets) { grid-template-areas: "billing billing" "tickets tickets" "side ring" "bars score" }
  .placard.welcome { grid-row: ring / score }
}

@variant tiny {
  .placard.welcome button { min-height: 30px }
}

/* THE POSTER AND ITS BOX OFFICE */

.finale {
  display: flex;
  align-items: center;
  gap: 32px;
  width: fit-content;
  max-width: 100vw;
  max-height: 100dvh;
  padding: 16px;
  border: 0;
  box-shadow: none;
  background: none;
  color: var(--paper);
}

.finale::backdrop { background: repeating-conic-gradient(var(--black) 0 7.5deg, #4d1010 0 15deg) }
.finale > * { margin: 0 }
.finale canvas { flex: none; width: min((100dvh - 40px) / 1.4, 100vw - 320px); box-shadow: 0 0 14px #000 }
.finale h2 { color: var(--gold); font-size: 24px; text-transform: uppercase }
.finale label { color: inherit }
.finale input { border: var(--rule); background: var(--paper); color: var(--black); font-size: 16px; text-align: center }
.finale .primary { border-color: var(--paper); font-size: 1.3em }
.finale [role="status"] { min-height: 1.5em }
.box-office { display: grid; gap: clamp(4px, 1.6vh, 14px); width: 250px; text-align: center }
.box-office.wet button { opacity: 0.45 }

@variant upright {
  .finale { flex-direction: column; gap: 10px; padding-block: 8px }
  .finale canvas { width: min((100dvh - 310px) / 1.4, 100vw - 32px) }
  .box-office { width: min(100vw - 32px, 480px) }
}

@variant compact {
  .finale { gap: 8px; padding: 8px }
  .finale canvas { width: min((100dvh - 40px) / 1.4, 40vw) }
  .box-office { min-width: 0 }
}

/* Under the poster or in a low window, one column of buttons would be too tall, so they pair up. */
@variant upright, low {
  .box-office { grid-template-columns: repeat(auto-fit, minmax(max(100px, 40%), 1fr)); gap: min(8px, 1.2vh) }
  .box-office > :not(button), .box-office > .primary { grid-column: 1 / -1 }
  .finale h2 { font-size: min(20px, 5vw) }
  .finale .box-office button { min-height: min(42px, 10dvh); padding: 2px 6px; font-size: 12px; white-space: normal }
}

@variant low {
  .box-office { width: 340px }
}

@variant very-low {
  .finale { padding-block: 4px }
}

@variant tiny {
  .finale label { font-size: 12px }
}
