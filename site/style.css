@import "stet/look";

@palette { color: #b4531f; gray: warm }

:root {
  --font-heading: "Iowan Old Style", "Palatino Linotype", Georgia, serif;
  --radius: 10px;

  --night: #1e1a2b;
  --dusk: #2d263d;
  --cream: #fdf3dc;
  --paper: #fffaee;
  --rule: #e9dcc0;
  --ink: #38281c;
  --faint-ink: #75634f;
  --alarm: #b3261e;
  --shop: #5d5852;

  /* The width of the names down the left of the timeline. */
  --label-width: 19rem;
}

html, body, .bakery { background: var(--night); }
h2 { font-family: var(--font-heading); }

/* Anything that's drawn for a baker or a piece of equipment takes its colors from these. */
.baker-blue { --baker: #2f62ad; --baker-pale: #e4edfa; --baker-bright: #9cc2ff; }
.baker-red { --baker: #ac2f55; --baker-pale: #fbe5e9; --baker-bright: #ffa3bb; }
.station-mixer { --station: #23796f; --station-pale: #92d0c5; }
.station-bench { --station: #8a6a0c; --station-pale: #ebcd6e; }
.station-oven { --station: #bd4a14; --station-pale: #f7ab7c; }

/* Each piece of equipment has a pattern too, which is drawn in the color of the element's text. */
.station-mixer { --station-pattern: radial-gradient(currentcolor 1.3px, transparent 1.8px) left / 7px 7px repeat-x; }
.station-bench { --station-pattern: linear-gradient(currentcolor 0 0) left / 100% 1.5px no-repeat; }
.station-oven { --station-pattern: linear-gradient(to right, transparent 3.5px, currentcolor 0) left / 5px 100%; }

.bakery {
  display: grid;
  grid-template-columns: minmax(0, 1fr);
  gap: 0.6rem;
  max-width: 80rem;
  margin: 0 auto;
  padding: 0.5rem 1.25rem 1rem;
  color: var(--ink);
  outline: none;
}

.masthead {
  display: flex;
  align-items: center;
  justify-content: space-between;
  color: var(--cream);
}

.masthead h1 { margin: 0; font-size: 1.6rem; letter-spacing: 0; white-space: nowrap; }
.masthead em { color: #f6b85c; }
.masthead > div { display: flex; }
.masthead button { color: var(--cream); }
.masthead button:enabled:hover { background: #ffffff1f; }

.bakery > .alert { margin: 0; }

.wide-dialog { width: 48rem; max-width: calc(100vw - 1.5rem); background: var(--paper); color: var(--ink); }
.wide-dialog.rules { width: 58rem; }
.rules .shortcuts { columns: 15rem; }
.wide-dialog h2 { font-size: 1.6rem; }

.stage { display: grid; gap: 0.6rem; }
.stage.booking { grid-template-columns: 14rem minmax(0, 1fr) 14rem; }

.scene { align-self: center; display: block; width: 100%; border-radius: 14px; }
.scene.paused :is(.busy *, .is-busy *, .kneaded) { animation-play-state: paused; }

.booking-sheet {
  position: relative;
  display: flex;
  flex-direction: column;
  overflow: clip;
  border-radius: 14px;
  background: var(--paper);
  box-shadow: 0 10px 40px #0006;
}

/* Its height is fixed, or the timeline would move under the pointer as its words changed. */
.prompt {
  position: sticky;
  z-index: 3;
  top: 0;
  display: flex;
  align-items: center;
  justify-content: space-between;
  gap: 0.75rem;
  height: 4.6rem;
  padding: 0 0.75rem 0 1rem;
  border-bottom: 1px solid #d9c59a;
  background: white;
  line-height: 1.25;
}

.prompt strong { color: var(--baker, var(--ink)); font-family: var(--font-heading); font-size: 1.2rem; }
.prompt p { margin: 0; color: var(--faint-ink); font-size: 0.875rem; line-height: 1.2; }
.prompt .in-words { color: var(--ink); font-size: 0.8rem; line-height: 1rem; }
.prompt .spoils { color: var(--alarm); font-weight: 700; }
.prompt .controls { display: flex; flex: none; align-items: center; gap: 0.35rem; }

@media (width > 760px) {
  .prompt:has(.in-words) { padding-top: 1.1rem; }
  .prompt .in-words { position: absolute; top: 0.25rem; }

  /* A preview that's too long for the prompt hangs over the row below. */
  .prompt [role="status"] {
    align-self: safe center;
    margin-left: -1rem;
    padding: 0 0.5rem 0.1rem 1rem;
    border-bottom-right-radius: var(--radius);
    background: white;
    line-height: 1.1;
  }
}

/* If a preview grows over the start that's pointed at, that start keeps the pointer. */
@media (hover: hover) {
  .booking-sheet:has(.opening:hover) .prompt { pointer-events: none; }
  .prompt .controls { pointer-events: auto; }
}

.timeline-row {
  position: relative;
  display: grid;
  grid-template-columns: var(--label-width) minmax(0, 1fr);
  padding-right: 0.75rem;
}

/* The prompt sticks to an edge of the window, so the focus has to scroll clear of a long one. */
.timeline-row button { scroll-margin-block: 8rem 0.5rem; }

/* A track is ruled into 24 slots, with a darker line at each hour. */
.track {
  position: relative;
  border-right: 1px solid #6b4a1238;
  background:
    linear-gradient(to right, #6b4a122b 1px, transparent 0) 0 0 / 25% 100%,
    linear-gradient(to right, #6b4a1217 1px, transparent 0) 0 0 / calc(100% / 24) 100%;
}

@media (max-width: 1000px) {
  .stage.booking { grid-template-columns: 1fr 1fr; gap: 0.4rem; }
  .booking .scene { grid-area: 1 / 1 / 2 / 3; }
}

@media (max-width: 760px) {
  /* While booking, the scene and the cards make way, so that the timeline fits the window. */
  .stage.booking { order: 1; }

  /* A growing prompt pushes them down, and the browser mustn't scroll the timeline to keep up. */
  .stage, .prompt { overflow-anchor: none; }

  /* The sheet fills the window, so the prompt's buttons stay still as its words grow. */
  .booking-sheet { min-height: calc(min(100dvh, 56rem) - 2.6rem); }

  .prompt {
    order: 1;
    margin-top: auto;
    top: auto;
    bottom: 0;
    flex-direction: column;
    align-items: stretch;
    gap: 0.2rem;
    height: auto;
    min-height: 7.2rem;
    padding: 0.4rem 0.6rem;
    box-shadow: 0 -2px 10px #0003;
  }

  .prompt strong { font-size: 0.95rem; }
  .prompt p { font-size: 0.8rem; }
  .prompt .in-words { min-height: 1lh; font-size: 0.72rem; line-height: 0.85rem; }
  .prompt .primary { flex: 1; }
  .timeline-row { grid-template-columns: minmax(0, 1fr); padding: 0 0.5rem; }
  .timeline-row button { scroll-margin-block: 0.5rem 14rem; }
  .bakery { gap: 0.4rem; padding: 0.2rem 0.4rem 0.6rem; }
  .masthead h1 { font-size: 1.15rem; }
  .masthead button { padding-inline: 0.55rem; }
  .masthead button span { position: absolute; clip-path: inset(50%); width: 1px; overflow: hidden; }
}

/* Here the whole timeline fits, so the focus has no prompt to scroll clear of. */
@media (max-width: 760px) and (min-height: 800px) {
  .booking-sheet:not(:has(.recipe:nth-child(4), .clash p)) .timeline-row button { scroll-margin-block: 0.5rem; }
}

/* Forced colors drop backgrounds and shadows, which a track and its bars are made of. So those opt
   out, and are drawn in the theme's own colors, with a tint of their equipment's. */
@media (forced-colors: active) {
  [class*="station-"] {
    --forced-solid: var(--station-pattern), color-mix(in srgb, var(--station) 40%, CanvasText);
    --forced-pale: var(--station-pattern), color-mix(in srgb, var(--station) 25%, Canvas);
  }

  .track {
    forced-color-adjust: none;
    border-color: CanvasText;
    background:
      linear-gradient(to right, color-mix(in srgb, CanvasText 45%, Canvas) 1px, transparent 0) 0 0 / 25% 100%,
      linear-gradient(to right, color-mix(in srgb, CanvasText 18%, Canvas) 1px, transparent 0) 0 0 / calc(100% / 24) 100%;
  }
}

@media (prefers-reduced-motion: reduce) {
  *, *::before, *::after { animation: none !important; transition: none !important; }
}
