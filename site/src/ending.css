.ending { display: flex; flex-wrap: wrap; align-items: start; justify-content: center; gap: 1rem }

.sheet { flex: 0 1 max(36rem, (100dvh - 5.5rem) * 1.236); min-width: 0 }

.panel { flex: 1 1 18rem; max-width: 26rem; gap: 0.8rem; padding: 1.2rem; outline: none }
h2 { font-size: 1.6rem }
.worth { flex: none; font-variant-numeric: tabular-nums }
strong { display: block; color: var(--amber); font: 600 1.6rem var(--serif) }

.by-number { display: grid; grid-template-columns: minmax(0, 1fr) auto; gap: 0 0.5rem }
.by-number button { align-self: end }
#trip-refusal { grid-column: span 2 }
#trip-refusal:not(:empty) { margin-top: 0.4rem }
