.bar { position: absolute; box-sizing: border-box; }

.hours {
  display: grid;
  grid-template-columns: repeat(8, 1fr);
  color: var(--faint-ink);
  font-size: 0.72rem;
  line-height: 1.25rem;
}

.hours span { padding-left: 4px; border-left: 1px solid #cdb98f; }
.whole-hour { color: var(--ink); font-weight: 700; }
