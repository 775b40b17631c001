.map { grid-area: map; position: relative; overflow: hidden; border-radius: 0.5rem; outline: 1px solid var(--rule) }

canvas { display: block; width: 100%; aspect-ratio: 3 / 2; cursor: crosshair; touch-action: none }
.map:has(canvas:focus-visible) { outline: 2px solid var(--amber) }
canvas.panning { cursor: grab }

#map-keys {
  position: absolute;
  inset: 8px 8px auto auto;
  max-width: calc(100% - 7.5rem);
  padding: 0.2rem 0.5rem;
  background: rgb(6 18 27 / 0.75);
  font-size: 0.75rem;
  pointer-events: none;
}

canvas:not(:focus-visible) + #map-keys { display: none }

.modes { grid-area: modes; --gap: 0.5rem }

/* The offer of more towing never takes the place of the button that has just been pressed. */
.towing { grid-area: towing; flex-direction: row-reverse; outline: none; --gap: 0.5rem }

/* The zoom buttons lie over the map's corner, unless it's so small that they'd hide things. */
.zoom { grid-area: map; place-self: end; position: relative; margin: 0.5rem }
.zoom :global(.zoomable-buttons) { position: static }

@media (width < 60rem) {
  .modes button { padding-inline: 0.6rem; font-size: 0.875rem }
  .towing { flex-direction: row }
  .zoom { grid-area: zoom; align-self: start; margin: 0 }
}

/* On a phone held sideways, the map fits beneath the gauges, with room beside it to scroll by. */
@media (orientation: landscape) and (height < 32rem) {
  .map { width: min(100% - 4rem, (100svh - 4rem) * 1.5); justify-self: center }
}
