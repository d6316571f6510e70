.chair { display: block; width: 100%; height: auto }
.shadow { fill: rgb(0 0 0 / 0.2) }
.oak { fill: #a9713a }
.panel { fill: #8a5629 }
.dark { fill: #6b411e }
.gold { fill: #ebc96f }
.cushion { fill: #a3282c }
.steel { fill: #dfe5e8; stroke: #7d898f; stroke-width: 0.75 }
.carving { fill: none; stroke: #c99555; stroke-width: 1.5 }
