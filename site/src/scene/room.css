.stars { stroke: white; stroke-width: 2; stroke-linecap: round; }

.shop-sign rect { fill: #fdf3dc; }
.shop-sign text { fill: #8c2a22; font-size: 12px; font-weight: 700; text-anchor: middle; }
.open rect { fill: #2f7a3b; }
.open text { fill: white; }
