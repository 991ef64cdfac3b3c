.equipment {
  display: grid;
  gap: 3px;
  padding: 0.1rem 0 0.5rem;
  border-block: 1px solid #d9c59a;
  background: #f1e2bf;
}

h2 {
  display: flex;
  align-items: center;
  justify-content: end;
  flex-direction: row-reverse;
  gap: 0.6rem;
  margin: 0;
  padding-right: 0.75rem;
  color: var(--ink);
  font-size: 1.2rem;
}

.station-icon {
  display: grid;
  place-items: center;
  width: 1.6em;
  height: 1.6em;
  border-radius: 0.45em;
  background: var(--station-pale);
}

/* This is the key to the pattern of the equipment's bars in the recipes' rows. */
h2::after {
  content: "";
  width: 1.75rem;
  height: 9px;
  border-radius: 5px;
  background: var(--station-pattern), var(--station-pale);
  color: var(--station);
}

.track { height: 2.5rem; background-color: var(--paper); box-shadow: 0 2px 0 var(--station-pale); }

.block {
  inset-block: 1px;
  display: flex;
  align-items: center;
  justify-content: center;
  gap: 0.2rem;
  overflow: hidden;
  border: 1px solid var(--paper);
  border-radius: 7px;
  background: var(--baker);
  color: white;
  font-size: 0.75rem;
  font-weight: 600;
  white-space: nowrap;
  animation: drop-in 0.45s cubic-bezier(0.3, 1.5, 0.6, 1);
  --loaf-width: 2rem;
}

.job {
  inset-block: 1px;
  display: flex;
  align-items: center;
  justify-content: center;
  border: 1px solid var(--paper);
  border-radius: 7px;
  background: var(--shop);
  color: white;
  font-size: min(1vw, 0.75rem);
  font-weight: 600;
  line-height: 1.1;
  text-align: center;
}

.job-key { position: absolute; display: none; margin: 0; color: var(--shop); font-size: 0.72rem; font-weight: 600; line-height: 1.1rem; }
.job-key::before { content: "■ "; }

/* A ten-minute job is too narrow for its name in any window, so that goes beside the heading. */
@media (width > 760px) {
  .job.brief span { display: none; }
  .job-key.brief { top: 0.7rem; left: 1rem; display: block; }
}

.latest { z-index: 1; box-shadow: 0 0 0 2px #f2a516, 0 0 12px #f2a516; }

.trial {
  z-index: 1;
  border: 2px dashed var(--baker);
  background: var(--baker-bright);
  color: var(--ink);
  animation: none;
  pointer-events: none;
}

@keyframes drop-in {
  from { opacity: 0; transform: translateY(-1.2rem) scale(1.2); }
}

.opening { inset-block: 0; }

.opening button {
  display: block;
  width: 100%;
  min-width: 0;
  height: 100%;
  min-height: 0;
  padding: 0;
  border: 2px solid transparent;
  border-radius: 8px;
  background: color-mix(in srgb, var(--baker) 17%, transparent) padding-box;
  color: var(--baker);
  font-size: 1.1rem;
  font-weight: 700;
  text-align: center;
  cursor: pointer;
}

.opening .doomed { background: none; color: #a08d73; font-weight: 400; }

@media (max-width: 1200px) {
  .block span { display: none; }
}

@media (max-width: 760px) {
  .equipment { gap: 1px; padding: 0 0 0.3rem; }
  h2 { flex-direction: row; justify-content: start; gap: 0.3rem; padding: 2px 0; font-size: 0.8rem; }
  .station-icon { width: 1.1rem; height: 1.1rem; }
  .track { height: 2.2rem; }
  .block, .job { border-radius: 4px; }

  /* A job is too narrow for its name, which goes at the end of its equipment's heading. */
  .job span { display: none; }
  .job-key { top: 2px; right: 0.5rem; display: block; }
  .opening button { border-width: 1px; border-radius: 4px; font-size: 0.8rem; }
}

@media (forced-colors: active) {
  h2::after { background: var(--forced-pale); color: CanvasText; box-shadow: inset 0 0 0 1px var(--station); forced-color-adjust: none; }
  .track { background-color: Canvas; box-shadow: none; }
  .opening { forced-color-adjust: auto; }
  .block, .job { border-color: CanvasText; }

  /* A booking keeps its baker's color, and has a heavy edge on the side of that baker's rows. */
  .block.baker-blue { border-top-width: 5px; }
  .block.baker-red { border-bottom-width: 5px; }
  .latest { box-shadow: 0 0 0 2px Highlight, inset 0 0 0 2px Highlight; }
}
