.figure { stroke-linecap: round; stroke-linejoin: round; }
.dyed { fill: var(--baker); }
.baker-blue .skin { fill: #c58a5c; }
.baker-red .skin { fill: #f3c5a0; }
.legs { fill: none; stroke: #2a2230; stroke-width: 10; }

.arm { transition: rotate 0.3s; }
.arm path { stroke: #efe4cf; stroke-width: 10; }
.left { transform-origin: -15px -73px; --outward: 1deg; }
.right { transform-origin: 15px -73px; --outward: -1deg; }

.is-busy .arm { animation: knead 0.25s infinite alternate; }
.is-busy .right { animation-direction: alternate-reverse; }
.is-glad .arm { rotate: calc(125 * var(--outward)); }
.is-glad .body { animation: hop 0.25s ease-out 6 alternate; }
.is-glum .arm { rotate: calc(-14 * var(--outward)); }

@keyframes knead { to { rotate: calc(50 * var(--outward)); } }
@keyframes hop { to { transform: translateY(-9px); } }
