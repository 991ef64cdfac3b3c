.bar { position: absolute; box-sizing: border-box; }

.hours {
  display: grid;
  grid-template-columns: repeat(8, 1fr);
  color: var(--faint-ink);
  font-size: 0.72rem;
  line-height: 1.25rem;
}

.hours span { padding-left: 4px; border-left: 1px solid #cdb98f; }
.whole-hour { color: var(--ink); font-weight: 700; }

.playhead { position: absolute; z-index: 2; inset: 0 0.75rem 0 var(--label-width); pointer-events: none; }
.playhead div { position: absolute; inset: 0; border-left: 2px solid var(--ink); background: #fffaee80; }

@media (max-width: 760px) {
  .playhead { inset-inline: 0.5rem; }
}
