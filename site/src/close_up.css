/* The stripes show wherever the pass didn't sweep. */
.close-up {
  position: relative;
  overflow: hidden;
  border-radius: 0.35rem;
  background: repeating-linear-gradient(135deg, #0a1e2b 0 6px, #12303f 6px 8px);
  cursor: col-resize;
  touch-action: pan-y;
  user-select: none;
}

.close-up :global(canvas) { display: block; width: 100% }

.sonar {
  position: absolute;
  inset: 0.3rem auto auto 0.3rem;
  padding: 0 0.4rem;
  border-radius: 0.25rem;
  background: rgb(6 18 27 / 0.75);
  font-size: 0.75rem;
  pointer-events: none;
}

.scale {
  inset: auto auto 0.3rem 0.3rem;
  border-top: 2px solid white;
  background: rgb(6 18 27 / 0.75);
  font-size: 0.7rem;
  text-align: center;
}

.scale, .guide, .ruler { position: absolute; pointer-events: none }
.guide { inset-inline: 0; border-top: 1px dotted rgb(255 255 255 / 0.65) }

.ruler {
  height: 16%;
  translate: 0 -50%;
  border-inline: 2px solid var(--signal);
  background: linear-gradient(var(--signal) 0 0) center / 100% 2px no-repeat;
}

/* The slider is two inputs, side by side. Each reaches half a thumb past both its ends, which puts
   the middle of a thumb at its value. */
.study { padding-inline: 0.35rem; container-type: inline-size }
.thumbs > :global(*) { accent-color: var(--signal) }
.thumbs :global(input) { margin-inline: -8px !important }

/* The track is cut off at the picture's edges, unless a thumb and its focus ring need the room. The
   tip's input lies on top, so it's also cut off at the start's thumb, or midway if they overlap. */
.thumbs :global(input:first-of-type) {
  clip-path: inset(-1rem -1rem -1rem min(8px, var(--before) - 6px));
}

.thumbs :global(input:last-of-type) {
  --start: calc(100% - 8px - var(--after) - var(--length));
  clip-path: inset(
    -1rem min(8px, var(--after) - 6px) -1rem calc(var(--start) + min(8px, var(--length) / 2))
  );
}

p { min-height: 2.6rem; align-content: center; font-size: 0.875rem; line-height: 1.3 }
strong { color: var(--signal); font-size: 1.15rem; white-space: nowrap }
