.baker-card {
  display: flex;
  flex-direction: column;
  gap: 0.45rem;
  padding: 0.7rem 0.9rem;
  border: 2px solid transparent;
  border-radius: 14px;
  background: var(--dusk);
  color: var(--cream);
  transition: border-color 0.3s;
}

.has-turn { border-color: var(--baker-bright); }

h2 { margin: 0; color: var(--baker-bright); font-size: 1.35rem; line-height: 1.1; }

dl { display: flex; justify-content: space-between; margin: 0; }
dl div { display: flex; flex-direction: column-reverse; }
dt { margin: 0; color: #c3b7cf; font-size: 0.72rem; font-weight: 400; }
dd { margin: 0; color: #c3b7cf; font: 700 1.75rem/1.1 var(--font-heading); }
dl div:first-child dd { color: #f6b85c; }

/* There's room for the longest remark, so that the timeline below stays still. */
p {
  min-height: calc(3lh + 0.6rem);
  margin: 0;
  padding-top: 0.5rem;
  border-top: 1px solid #ffffff1f;
  font-size: 0.85rem;
  line-height: 1.15rem;
}

.remark { font-family: var(--font-heading); font-size: 1rem; font-style: italic; }

@media (max-width: 1000px) {
  .baker-card { gap: 0.15rem; padding: 0.4rem 0.55rem; }
  h2, dd { font-size: 1.05rem; }
  p, .remark { min-height: calc(2lh + 0.3rem); padding-top: 0.2rem; font-size: 0.72rem; line-height: 0.9rem; }
  .remark { font-size: 0.8rem; }
}

@media (max-width: 520px) {
  p, .remark { min-height: calc(3lh + 0.3rem); }
}

@media (forced-colors: active) {
  .has-turn { outline: 5px solid Highlight; outline-offset: -5px; }
}
