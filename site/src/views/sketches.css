svg { flex: none; width: 44px; height: 44px }
.skin { fill: #ecc9ab; stroke: #c79d7a; stroke-width: 0.8 }
.hair { fill: #4a3226 }
stop { stop-color: #4a3226 }
.line { fill: none; stroke: #4a3226 }
