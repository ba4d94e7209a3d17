.footprint { width: var(--footprint-size, 2rem); flex: none; overflow: visible; stroke-linejoin: round }
.left { color: var(--left-foot); rotate: -7deg }
.right { color: var(--right-foot); rotate: 7deg }
.named { fill: currentColor }
.unnamed { fill: currentColor; fill-opacity: 0.3; stroke: currentColor; stroke-width: 1.5 }
.predicted { fill: var(--card); fill-opacity: 0.6; stroke: currentColor; stroke-width: 1.8; stroke-dasharray: 3 2.6 }
