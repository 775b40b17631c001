.dive { width: min(28rem, 92vw); text-align: center }

.water {
  position: relative;
  overflow: hidden;
  aspect-ratio: 4 / 3;
  border-radius: 0.5rem;
  background:
    conic-gradient(from 160deg at 50% -25%, transparent, rgb(190 255 240 / 0.2) 20deg, transparent 40deg),
    linear-gradient(#0e4a5c, #07222f 70%, #0c2a30);
}

.water :global(canvas) { position: absolute; inset: 0; width: 100%; animation: loom 0.9s ease-out }

.bubble {
  position: absolute;
  top: 100%;
  width: 0.6rem;
  aspect-ratio: 1;
  border: 1px solid rgb(200 245 255 / 0.5);
  border-radius: 50%;
  animation: rise 3s linear infinite;
}

.bubble:nth-child(even) { width: 0.35rem }

#dive-report { display: grid; gap: 0.3rem; align-content: center; min-height: 8rem }
h2 { font-size: 1.6rem }
.worth { color: var(--amber); font-weight: 600 }
button { width: 100% }

@keyframes rise { to { translate: 0.5rem -22rem } }
@keyframes loom { from { opacity: 0; scale: 0.8; filter: blur(8px) brightness(0.3) } }

@media (prefers-reduced-motion: reduce) {
  .bubble, .water :global(canvas) { animation: none }
}
