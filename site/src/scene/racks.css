.cupboard { fill: #2f2230; stroke: #8a5a36; stroke-width: 5; }
.signboard { fill: var(--baker); }
.owner, .count { fill: white; font: 700 20px var(--font-heading); }
.count { font-size: 27px; text-anchor: end; }
.shelf { fill: #d3a768; }
.tag { fill: #38281c; font-size: 11.5px; font-weight: 700; text-anchor: middle; }

.sack { fill: #e8d9b8; }
.bowl { fill: color-mix(in srgb, var(--baker) 70%, var(--baker-bright)); }
.dough { fill: #fbeac2; stroke: #d9bd84; }
.ooze { fill: #a3ad78; }
.fumes { fill: none; stroke: #a3ad78; stroke-width: 1.8; stroke-linecap: round; }
.spoiled text { fill: #c9d19e; font: italic 15px var(--font-heading); }

.kneaded { animation: squash 0.25s infinite alternate; }
.baking { animation: brown 0.9s ease-in; }

.fresh, .count {
  transform-box: fill-box;
  transform-origin: bottom;
  animation: pop 0.35s cubic-bezier(0.3, 1.8, 0.6, 1) backwards;
}

@keyframes squash { to { transform: scale(1.15, 0.8); } }
@keyframes brown { from { filter: saturate(0.3) brightness(1.7); } }
@keyframes pop { from { transform: scale(0); } }
