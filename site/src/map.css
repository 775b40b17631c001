.map { position: relative; overflow: hidden; border-radius: 0.5rem; outline: 1px solid var(--rule) }

canvas { display: block; width: 100%; aspect-ratio: 3 / 2; cursor: crosshair; touch-action: none }
.map:has(canvas:focus-visible) { outline: 2px solid var(--amber) }
canvas.panning { cursor: grab }

#map-keys {
  position: absolute;
  inset: 8px 8px auto auto;
  max-width: calc(100% - 7.5rem);
  padding: 0.2rem 0.5rem;
  background: rgb(6 18 27 / 0.75);
  font-size: 0.75rem;
  pointer-events: none;
}

canvas:not(:focus-visible) + #map-keys { display: none }

.tools { --gap: 0.5rem }
