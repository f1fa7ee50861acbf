@import "stet/look";

@palette { color: #f0b24a }

:root {
  --font-heading: "Iowan Old Style", "Palatino Linotype", Palatino, Georgia, serif;
  --night: #101319;
  --dusk: #1a1e27;
  --seam: #303745;
  --faint: #9aa4b5;
  --glow: #f0b24a;
  --sky: #86c5dd;
  --paper: #efe2c4;
  --ink: #1c1a20;
}

/* The frame */

.page {
  display: grid;
  grid-template:
    "header header" auto
    "stage bill" minmax(13rem, 1fr)
    "stage panel" auto
    / minmax(0, 1fr) clamp(23rem, 30vw, 30rem);
  height: 100dvh;
  min-height: 38rem;
  background: var(--dusk);
}

.page > header {
  grid-area: header;
  display: flex;
  align-items: center;
  gap: 0.5rem 1rem;
  padding: 0.6rem 1.25rem;
  background: var(--night);
  border-bottom: 1px solid var(--seam);
}

h1 { margin: 0; font-size: 1.4rem; color: var(--paper) }

.acts { display: flex; gap: 0.3rem; margin: 0 0 0 auto; padding: 0; list-style: none }
.acts li { margin: 0; padding: 0.2rem 0.65rem; border: 1px solid transparent; border-radius: 1rem; color: var(--faint) }
.acts li[aria-current] { border-color: var(--glow); color: var(--paper) }
.acts b { color: var(--paper) }

.total { margin: 0; color: var(--faint); white-space: nowrap }
.total b { color: var(--glow); font-size: 1.1rem }

.tools { display: flex }

.help { width: min(52rem, 100vw - 2rem); max-width: none; background: var(--dusk) }
.help h2 { font: 700 1.5rem var(--font-heading); color: var(--paper); outline: none }
.help b { color: var(--glow) }
.help .shortcuts { display: block; columns: 14rem; column-gap: 2rem }

/* The stage */

.stage { --edge: 1rem; grid-area: stage; position: relative; background: var(--night) }

#stage {
  position: absolute;
  inset: 0;
  width: 100%;
  height: 100%;
  cursor: grab;
  touch-action: none;
}

#stage:active { cursor: grabbing }

.skip, .notes { position: absolute; top: var(--edge); right: var(--edge) }

/* These wrap before they reach the place where Skip was. */
.view-tools {
  position: absolute;
  top: var(--edge);
  left: var(--edge);
  display: flex;
  flex-wrap: wrap;
  gap: var(--edge);
  max-width: calc(100% - 2 * var(--edge) - 4rem);
}

.view-tools.waiting { visibility: hidden }

.notes { color: var(--faint); font-variant-numeric: tabular-nums; text-align: end; text-shadow: 0 0 0.25rem var(--night); pointer-events: none }
.notes p { margin: 0 }
.viewpoint { color: var(--sky) }

.caption {
  grid-area: stage;
  z-index: 1;
  place-self: end center;
  max-width: 40rem;
  margin: 1.25rem;
  pointer-events: none;
}

.caption > * {
  margin: 0;
  padding: 0.8rem 1.2rem;
  border: 1px solid var(--seam);
  border-radius: 0.6rem;
  background: #101319e0;
}

.caption h2 { margin: 0 0 0.2rem; font: 700 1.3rem / 1.2 var(--font-heading); color: var(--paper) }
.caption p { margin: 0 }

.hint { color: #c3cad6; text-align: center; text-wrap: balance }

.verdict { display: flex; align-items: center; gap: 1.25rem }
.working { color: var(--faint) }
.findings { color: var(--paper) }

.points { display: grid; min-width: 3.5rem; text-align: center }
.points b { font: 700 3rem / 1 var(--font-heading); font-variant-numeric: lining-nums; color: var(--glow) }

/* The poster, which is as large as the room that the panel leaves. */

.bill {
  grid-area: bill;
  container-type: size;
  display: grid;
  place-items: center;
  margin: 1.1rem 1.25rem 0;
}

.poster {
  --width: min(100cqw, 76cqh);
  width: var(--width);
  margin: 0;
  padding: calc(var(--width) * 0.045);
  background: var(--paper);
  color: var(--ink);
  outline: 1px solid var(--ink);
  outline-offset: calc(var(--width) * -0.025);
  box-shadow: 0 0.4rem 1.2rem #0008;
}

.poster canvas { display: block; width: 100%; height: auto; aspect-ratio: 100 / 108 }

.poster figcaption {
  margin: 0;
  padding-block: calc(var(--width) * 0.035) calc(var(--width) * 0.015);
  border-top: calc(var(--width) * 0.012) solid;
  color: inherit;
  font: 700 calc(var(--width) * 0.1) / 1.1 var(--font-heading);
  letter-spacing: 0.06em;
  text-align: center;
  text-transform: uppercase;
  white-space: nowrap;
}

/* The panel, and its chart of the rail */

.panel { grid-area: panel; display: grid; gap: 0.5rem; padding: 1rem 1.25rem 1.25rem }
.panel h2 { margin: 0; font: 700 1.25rem var(--font-heading); color: var(--paper) }
.panel p { margin: 0 }

.readings { min-height: 2lh; color: var(--faint); font-variant-numeric: tabular-nums }
.reading { color: var(--paper) }

.tally { display: flex; gap: 0.6rem; margin: 0; padding: 0; list-style: none; white-space: nowrap }
.tally li { margin: 0; font-size: 0.75rem; line-height: 1.3rem }
.tally .worth { margin-inline-start: auto; color: var(--glow) }
.tally .covered { --key: var(--ink) }
.tally .missed { --key: #7fb0c4 }
.tally .spilled { --key: #dc5430 }

.tally li:not(.worth)::before {
  content: "";
  display: inline-block;
  width: 0.6rem;
  height: 0.6rem;
  margin-inline-end: 0.25rem;
  border: 1px solid var(--paper);
  background: var(--key);
}

.chart { width: 100%; cursor: crosshair; touch-action: none; user-select: none }
.chart text { font-size: 14px; text-anchor: middle; fill: var(--faint) }

.ruler rect { fill: var(--night); stroke: var(--seam) }
.ruler path { stroke: var(--seam); stroke-width: 0.7 }
.ruler .level { text-anchor: end }
.ruler .track { stroke: #5b6577; stroke-width: 3; stroke-linecap: round }

.peephole rect { fill: #86c5dd18; stroke: var(--sky); stroke-dasharray: 4 3 }
.peephole text { fill: var(--sky) }
.eye path { fill: var(--night); stroke: var(--sky); stroke-width: 1.5 }
.eye circle { fill: var(--sky) }

.lamp { fill: var(--night); stroke: var(--glow); stroke-width: 2.5; stroke-linecap: round }
.lamp .bulb { fill: #5b6577; stroke: none }
.lamp.lit .bulb { fill: #fff3d2; filter: drop-shadow(0 0 6px var(--glow)) }

.miss { stroke: var(--paper); stroke-dasharray: 2 3 }
.pin circle { fill: var(--paper) }
.pin text { fill: var(--paper); stroke: var(--night); stroke-width: 4; paint-order: stroke }

.actions { display: flex; gap: 0.5rem }
.actions button { min-height: 2.75rem }
.actions .primary { flex: 1 }

/* The curtain call */

.finale {
  grid-area: 2 / 1 / -1 / -1;
  display: grid;
  place-content: safe center;
  justify-items: center;
  grid-template-columns: minmax(0, 84rem);
  gap: 1.75rem;
  padding: 1.5rem;
  overflow-y: auto;
  background: radial-gradient(ellipse at 50% 55%, #33281f, var(--night) 70%);
  text-align: center;
}

.finale h2 { margin: 0 0 0.4rem; font: 700 clamp(2rem, 5vw, 3.2rem) var(--font-heading); color: var(--paper); outline: none }
.finale hgroup p { color: var(--faint); font-size: 1.1rem }
.invitation { margin: -0.75rem 0 0; color: var(--faint) }

.cameos { display: flex; flex-wrap: wrap; justify-content: center; gap: 1rem; width: 100% }
.cameos figure { width: max(6.4rem, (100% - 4.1rem) / 5); margin: 0 }
.cameos button { display: block; width: 100%; padding: 0; border-radius: 0.6rem; cursor: pointer }
.cameos button:hover { box-shadow: 0 0 0 3px var(--glow) }
.cameos canvas { display: block; width: 100%; height: auto; aspect-ratio: 100 / 108; border-radius: 0.6rem }
.cameos figcaption { margin-top: 0.5rem; font: 1.1rem var(--font-heading); color: var(--paper) }
.cameos b { display: block; color: var(--glow); font-size: 1.5rem }

/* Notices

   They're in the bottom right corner, except in the two kinds of window below. No two of these
   rules set the same thing at once, so their order doesn't matter. */

/* A link has no spaces to break at. */
.toast { overflow-wrap: anywhere }

/* In a large window that corner has the lamp's buttons, so beside a heap the notices go at the top
   left. They keep below the header, and below each row of the view's buttons that's showing. */
@media (min-width: 46.01rem) and (min-height: 32.01rem) {
  .page:has(.panel) .toasts {
    --header-room: 4rem;
    --toasts-inset: calc(var(--header-room) + var(--view-tools-room, 0rem)) auto auto 1rem;
  }

  .page:has(.view-tools:not(.waiting)) {
    --switch-row: 4rem;
    --view-tools-room: calc(var(--switch-row) + var(--copy-row, 0rem));
  }

  /* Here "Copy this view" may be in a second row, below the switch. */
  @media (max-width: 56rem) {
    .page { --copy-row: 5rem }
  }
}

/* On an upright phone they go up by the panel's height, to keep off its buttons. */
@media (max-width: 46rem) and (orientation: portrait) {
  .page { --above-panel: auto 1rem 17rem auto }

  /* Before the try, that keeps one about chalk off "Rub out". */
  .page:has(.notes) .toasts { --toasts-inset: var(--above-panel) }

  /* After the reveal it keeps them off "Next heap", but on a short phone they'd reach the switch. */
  @media (min-height: 40rem) {
    .page:has(.view-tools:not(.waiting)) .toasts { --toasts-inset: var(--above-panel) }
  }
}

/* Small screens */

@media (max-width: 64rem) {
  .acts li:not([aria-current]) span { display: none }
}

/* On a phone, the poster and the caption share a row under the stage. */
@media (max-width: 46rem), (max-height: 32rem), (max-width: 64rem) and (orientation: portrait) {
  .page {
    grid-template:
      "header header" auto
      "stage stage" minmax(16rem, 1fr)
      "bill caption" minmax(8.75rem, auto)
      "panel panel" auto
      / 7rem minmax(0, 1fr);
    height: auto;
    min-height: 100dvh;
  }

  .page > header { gap: 0.5rem; padding: 0.25rem 0.25rem 0.25rem 0.75rem }
  h1 { font-size: 1.05rem }
  .acts, .panel h2 { display: none }
  .total { margin-inline-start: auto }

  .stage { --edge: 0.4rem }
  .notes { font-size: 0.8rem }
  .view-tools button { padding-inline: 0.5rem; font-size: 0.8rem }

  /* These would cover the top of the heap, so they're left for screen readers. */
  .chalked, .pointed { position: absolute; width: 1px; height: 1px; overflow: hidden; clip-path: inset(50%) }

  .bill { margin: 0.6rem 0 0 0.75rem }
  .caption { grid-area: caption; place-self: center start; margin: 0.6rem 0.75rem 0; font-size: 0.8rem }
  .caption > * { padding: 0; border: 0; background: none }
  .caption h2 { font-size: 1.05rem }
  .hint { text-align: start; text-wrap: wrap }
  .verdict { display: block }
  .points { display: block; text-align: start }
  .points b { font-size: 1.75rem }

  .panel { justify-self: center; width: min(100%, 30rem); gap: 0.3rem; padding: 0 0.75rem 0.75rem }
  .finale { gap: 1.25rem; padding: 1.25rem 0.75rem }
  .cameos figcaption { font-size: 0.95rem }
}

/* An upright tablet has room for the poster beside both the caption and the panel. */
@media (min-width: 46.01rem) and (max-width: 64rem) and (orientation: portrait) {
  .page {
    grid-template:
      "header header" auto
      "stage stage" minmax(16rem, 1fr)
      "bill caption" minmax(7.5rem, auto)
      "bill panel" auto
      / minmax(0, 1fr) 28rem;
  }

  .bill { margin: 1rem }
}

/* If a phone is on its side, the stage goes beside them. */
@media (max-height: 32rem) and (min-width: 40rem) {
  .page {
    grid-template:
      "header header header" auto
      "stage bill panel" minmax(8rem, 1fr)
      "stage caption caption" auto
      / minmax(0, 1fr) 8rem 21.5rem;
  }

  .caption { min-height: 5rem; margin-block: 0 0.4rem }
  .verdict { display: flex; gap: 0.75rem }
  .points { display: grid; text-align: center }
  .panel { align-content: center; padding-bottom: 0.4rem }
}
