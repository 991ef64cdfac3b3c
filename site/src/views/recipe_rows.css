.recipe { box-shadow: inset 5px 0 var(--baker); transition: background 0.15s; }
.recipe + .recipe { border-top: 1px solid var(--rule); }
.recipe:has(button:enabled:hover) { background: color-mix(in srgb, var(--baker-pale) 50%, transparent); }
.recipe.in-hand:has(button:enabled) { background: var(--baker-pale); box-shadow: inset 10px 0 var(--baker); }

/* The button lies over its whole row, so that a click on the windows picks the recipe too. */
button {
  position: absolute;
  z-index: 1;
  inset: 0;
  width: 100%;
  height: 100%;
  border-radius: 0;
  background: none;
  outline-offset: -2px;
}

button:disabled { cursor: default; }

.about {
  display: grid;
  grid-template: auto auto / auto 1fr;
  align-items: center;
  gap: 1px 0.5rem;
  padding: 0.25rem 0.6rem 0.3rem 1rem;
  line-height: 1.15;
  white-space: nowrap;
}

.about :global(.loaf-icon) { grid-row: span 2; }
.title { display: flex; align-items: baseline; gap: 0.4rem; }
.title strong { font-family: var(--font-heading); font-size: 1.02rem; }
.yield { color: var(--baker); font-size: 0.75rem; font-weight: 700; }

.standing {
  align-self: center;
  margin-left: auto;
  padding: 1px 0.45rem;
  border-radius: 1rem;
  font-size: 0.68rem;
  font-weight: 700;
}

.is-at_risk .standing { background: #ffd75e; color: #5c3b00; }
.is-safe .standing { background: #d5ecc8; color: #27591a; }
.is-spoiled .standing { background: var(--alarm); color: white; }
.is-spoiled :is(strong, .yield) { color: var(--faint-ink); text-decoration: line-through; }
.is-spoiled :is(.method, .booked), .is-spoiled :global(.loaf-icon) { filter: grayscale(1); opacity: 0.5; }

.method { display: flex; align-items: center; gap: 2px; font-size: 0.68rem; }
.method b { display: flex; align-items: center; gap: 1px; padding: 0 0.25em; border-radius: 4px; background: var(--station-pale); }
.method :global(svg) { width: 1em; height: 1em; }
.method i { color: var(--faint-ink); font-style: normal; }

.track { display: flex; flex-direction: column; justify-content: center; gap: 2px; padding-block: 3px; }
.step { position: relative; flex: 0 1 9px; }
.booked, .window, .lost { inset-block: 0; border-radius: 5px; }
.booked { inset-block: -1px; border-radius: 3px; background: var(--station-pattern), var(--station); color: #fffaeeb0; }
.window { background: var(--station-pattern), var(--station-pale); color: color-mix(in srgb, var(--station) 70%, transparent); transition: left 0.25s, width 0.25s; }
.lost { background: repeating-linear-gradient(-55deg, var(--alarm) 0 1px, transparent 1px 5px); opacity: 0.6; }
.in-hand .lost { background: var(--station-pale); opacity: 0.3; }
.rise { top: -2px; bottom: 3px; border: dotted #a08d73; border-width: 0 0 2px 2px; border-bottom-left-radius: 8px; }

.epitaph {
  position: absolute;
  z-index: 1;
  right: 0.4rem;
  bottom: 1px;
  margin: 0;
  color: var(--alarm);
  font: italic 0.85rem/1 var(--font-heading);
}

.clash { grid-column: 1 / -1; }

.clash p {
  display: flex;
  gap: 0.3rem;
  max-width: none;
  margin: 0 0 0.2rem 1rem;
  color: var(--alarm);
  font-size: 0.78rem;
  font-weight: 700;
  line-height: 1.15;
}

@media (max-width: 760px) {
  .recipe, .recipe.in-hand:has(button:enabled) { box-shadow: inset 4px 0 var(--baker); }
  .about { display: flex; flex-wrap: wrap; gap: 0 0.3rem; padding: 0.25rem 0 0.1rem; --loaf-width: 1.5rem; }
  .title strong { font-size: 0.9rem; }
  .about .method { margin-left: auto; font-size: 0.62rem; }
  .standing { position: absolute; z-index: 1; left: 0.5rem; bottom: 1px; padding: 0 0.3rem; font-size: 0.62rem; }
  .track { height: 1.9rem; gap: 1px; }
  .track:has(.epitaph) { height: 2.2rem; padding-bottom: 0.7rem; }
  .epitaph { font-size: 0.72rem; }

  /* It goes above the track, since the badge is pinned to the foot of the row. */
  .clash { grid-row: 2; }
  .clash p { margin-left: 0; }
}

@media (forced-colors: active) {
  .recipe::before { content: ""; position: absolute; z-index: 2; inset: 0 auto 0 0; width: 5px; background: var(--baker); forced-color-adjust: none; }
  .in-hand button { border: 3px solid Highlight; outline-color: CanvasText; }
  .booked { background: var(--forced-solid); color: Canvas; }
  .window { background: var(--forced-pale); color: CanvasText; box-shadow: inset 0 0 0 1px var(--station); }
  .lost { background: repeating-linear-gradient(-55deg, CanvasText 0 1px, transparent 1px 5px); }
  .rise, .epitaph { forced-color-adjust: auto; }
}
