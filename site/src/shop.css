/* The two offers go one above the other if they don't fit side by side. */
.shop { display: flex; flex-wrap: wrap; gap: 0.5rem }
.shop > div { flex: 1 1 0; display: grid; gap: 0.15rem; align-content: start; text-align: center }
small { font-size: 0.72rem; line-height: 1.2 }

.offer { border-color: var(--amber); color: var(--amber) }
.offer.refused { border-color: var(--rule); color: var(--muted-foreground) }
