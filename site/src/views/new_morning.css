form { max-width: none; }
fieldset { display: block; margin: 0; padding: 0; border: 0; }
.choices { display: grid; grid-template-columns: repeat(auto-fit, minmax(7.5rem, 1fr)); gap: 0.5rem; }

.choice {
  position: relative;
  display: flex;
  flex-direction: column;
  align-items: center;
  gap: 0.1rem;
  width: auto;
  padding: 0.6rem 0.5rem;
  border: 2px solid var(--rule);
  border-radius: 12px;
  text-align: center;
}

.choice:has(:checked) { border-color: var(--primary); background: #fdeed3; }
.choice:has(:focus-visible) { outline: 2px solid var(--ink); outline-offset: 1px; }
.choice input { position: absolute; inset: 0; width: 100%; height: 100%; margin: 0; opacity: 0; cursor: pointer; }
.choice svg { order: -1; width: 4.2rem; height: 4.2rem; border-radius: 50%; background: #6b5670; }
.choice strong { font-family: var(--font-heading); font-size: 1.1rem; }
.choice small { margin: 0; line-height: 1.25; }
.choice .record { margin-top: auto; color: var(--ink); font-size: 0.72rem; font-weight: 700; }

.order { display: flex; flex-wrap: wrap; gap: 0.5rem; margin-top: 0.6rem; }
.order label { flex: auto; width: auto; }
.order-note small { display: block; margin-top: 0.4rem; }
.order-note [role="alert"] { color: var(--alarm); font-weight: 700; }

/* A choice with fields of its own has a row to itself, just above them. */
@media (max-width: 760px) {
  .choice.has-fields { grid-column: 1 / -1; }
}

@media (forced-colors: active) {
  .choice:has(:checked) { border-color: Highlight; outline-color: CanvasText; background: Highlight; forced-color-adjust: none; }
  .choice:has(:checked) :is(strong, small) { color: HighlightText; }
}
