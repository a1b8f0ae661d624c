svg { width: 100%; height: 38px; overflow: visible }
polyline, line { fill: none; vector-effect: non-scaling-stroke }

polygon { fill: var(--level); opacity: 0.16 }
polyline { stroke: var(--level); stroke-width: 1.5; stroke-linejoin: round }
line { stroke: var(--trouble); stroke-dasharray: 3 3; opacity: 0.7 }
.marked { fill: var(--foreground); opacity: 0.14 }
