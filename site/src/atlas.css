.atlas { width: min(46rem, 94vw); max-width: none }
.old-chart { width: min(96vw, (100dvh - 9rem) * 1.236); max-width: none }
.row { margin-bottom: 0.6rem }
