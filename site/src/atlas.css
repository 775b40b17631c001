/* A full atlas still leaves the purse in view. */
.atlas { width: min(46rem, 94vw); max-width: none; max-height: max(16rem, 100dvh - 8rem) }
.old-chart { width: min(96vw, max(22rem, (100dvh - 14rem) * 1.236)); max-width: none }
.row { margin-bottom: 0.6rem }
.row-link { color: var(--amber); text-decoration: underline }
