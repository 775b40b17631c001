.ending { display: flex; flex-wrap: wrap; align-items: start; justify-content: center; gap: 1rem }

.panel { flex: 1 1 18rem; max-width: 26rem; gap: 0.8rem; padding: 1.2rem; outline: none }
h2 { font-size: 1.6rem }
.worth { flex: none; font-variant-numeric: tabular-nums }
strong { display: block; color: var(--amber); font: 600 1.6rem var(--serif) }
