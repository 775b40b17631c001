.shop { display: grid; grid-template-columns: 1fr 1fr; gap: 0.5rem }
.shop > div { display: grid; gap: 0.15rem; align-content: start; text-align: center }
small { font-size: 0.72rem; line-height: 1.2 }

.offer { border-color: var(--amber); color: var(--amber) }
.offer.refused { border-color: var(--rule); color: var(--muted-foreground) }
