.map { position: relative; overflow: hidden; border-radius: 0.5rem; outline: 1px solid var(--rule) }

canvas { display: block; width: 100%; aspect-ratio: 3 / 2; cursor: crosshair; touch-action: none }
.map:has(canvas:focus-visible) { outline: 2px solid var(--amber) }
canvas.panning { cursor: grab }

.tools { --gap: 0.5rem }
