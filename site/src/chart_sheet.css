canvas { display: block; width: 100%; height: auto }

/* The finds run along the bottom of the chart, so the zoom buttons go at the top. */
.chart-sheet :global(.zoomable-buttons) { inset-block: 0.5rem auto }

/* On a small chart they'd cover the title. */
@media (width < 44rem) {
  .chart-sheet :global(.zoomable-buttons) { position: static; justify-content: end; margin-top: 0.5rem }
}
