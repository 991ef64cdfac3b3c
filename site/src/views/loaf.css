.loaf-icon { flex: none; width: var(--loaf-width, 2.5rem); max-width: 100%; }

.loaf { stroke: #55300f; stroke-width: 1.4; stroke-linecap: round; stroke-linejoin: round; }
.score { fill: none; stroke: #fdeecb; stroke-width: 2.2; }
.crease { fill: none; stroke: #a5692b; stroke-width: 2.2; }
