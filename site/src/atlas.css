/* A full atlas still leaves the purse in view. */
.atlas { width: min(46rem, 94vw); max-width: none; max-height: max(16rem, 100dvh - 8rem) }

/* The look takes the margin from beneath the last thing in a dialog, as this is in the atlas. */
.old-chart { width: min(96vw, max(22rem, (100dvh - 14rem) * 1.236)); max-width: none; margin: auto }
.row { margin-bottom: 0.6rem }
.row-link { color: var(--amber); text-decoration: underline }
