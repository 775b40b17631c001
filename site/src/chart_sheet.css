canvas { display: block; width: 100%; height: auto }

/* The finds run along the bottom of the chart, so the zoom buttons go at the top. */
.chart-sheet :global(.zoomable-buttons) { inset-block: 0.5rem auto }
