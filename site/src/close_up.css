/* The stripes show wherever the pass didn't sweep. */
.close-up {
  position: relative;
  overflow: hidden;
  border-radius: 0.35rem;
  background: repeating-linear-gradient(135deg, #0a1e2b 0 6px, #12303f 6px 8px);
  cursor: col-resize;
  touch-action: pan-y;
  user-select: none;
}

.close-up :global(canvas) { display: block; width: 100% }

.sonar {
  position: absolute;
  inset: 0.3rem auto auto 0.3rem;
  padding: 0 0.4rem;
  border-radius: 0.25rem;
  background: rgb(6 18 27 / 0.75);
  font-size: 0.75rem;
  pointer-events: none;
}

.scale {
  inset: auto auto 0.3rem 0.3rem;
  border-top: 2px solid white;
  background: rgb(6 18 27 / 0.75);
  font-size: 0.7rem;
  text-align: center;
}

.scale, .guide, .ruler { position: absolute; pointer-events: none }
.guide { inset-inline: 0; border-top: 1px dotted rgb(255 255 255 / 0.65) }

.ruler {
  height: 16%;
  translate: 0 -50%;
  border-inline: 2px solid var(--signal);
  background: linear-gradient(var(--signal) 0 0) center / 100% 2px no-repeat;
}

/* A thumb's inner edge points at its value, so the slider overhangs the picture by a thumb. */
.study { padding-inline: 0.35rem }
.thumbs { box-sizing: content-box; margin-inline: -16px; padding-right: 32px }
.thumbs > :global(*) { width: calc(100% + 32px); accent-color: var(--signal) }

p { min-height: 2.6rem; align-content: center; font-size: 0.875rem; line-height: 1.3 }
strong { color: var(--signal); font-size: 1.15rem; white-space: nowrap }
