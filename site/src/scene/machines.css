.hook { fill: none; stroke: #e4eaec; stroke-width: 5; stroke-linecap: round; }
.pilot { fill: #28594f; }
.flour { fill: #fffaee; opacity: 0; }
.heat { opacity: 0; transition: opacity 0.3s; }
.fire { transform-origin: 0 -8px; scale: 0.8 0.55; transition: scale 0.3s; }

.job-sign rect { fill: var(--shop); stroke: var(--cream); stroke-width: 2; }
.job-sign text { fill: white; font: 700 23px var(--font-heading); text-anchor: middle; }

.busy .hook { animation: whirl 0.16s linear infinite alternate; }
.busy .motor { animation: rattle 0.08s linear infinite alternate; }
.busy .pilot { fill: #ffe66b; }
.busy .flour { animation: puff 0.5s ease-out infinite; }
.busy .heat { opacity: 1; }
.busy .fire { scale: 1; animation: flicker 0.25s infinite alternate; }

@keyframes whirl { to { transform: scaleX(-1); } }
@keyframes rattle { to { transform: translateY(-1px); } }
@keyframes puff { from { opacity: 0.9; } to { transform: translateY(-18px); } }
@keyframes flicker { to { transform: skewX(7deg) scaleY(0.85); } }
