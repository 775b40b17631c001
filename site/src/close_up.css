/* The stripes show wherever the pass didn't sweep. */
.close-up {
  position: relative;
  overflow: hidden;
  border-radius: 0.35rem;
  background: repeating-linear-gradient(135deg, #0a1e2b 0 6px, #12303f 6px 8px);
  user-select: none;
}

.close-up :global(canvas) { display: block; width: 100% }

.sonar {
  position: absolute;
  inset: 0.3rem auto auto 0.3rem;
  padding: 0 0.4rem;
  border-radius: 0.25rem;
  background: rgb(6 18 27 / 0.75);
  font-size: 0.75rem;
  pointer-events: none;
}
