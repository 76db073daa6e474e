.chart-tab { display: grid; grid-template-columns: minmax(0, 1fr) 21rem; gap: 1rem; align-items: start }
.chart-tab > aside { position: sticky; top: 4.25rem; max-height: calc(100dvh - 5rem); overflow-y: auto }
.chart-tab > div { gap: 0.5rem }
.tools select { width: 14rem }

@media (width < 56rem) {
  .chart-tab { grid-template-columns: minmax(0, 1fr) }
  .chart-tab > aside { position: static; max-height: none }

  /* The selected step would be below the whole chart, so it's kept in view. */
  .chart-tab :global(.step-panel) { position: fixed; inset: auto 0.5rem calc(4rem + env(safe-area-inset-bottom)); z-index: 5; max-height: 45dvh; overflow-y: auto; box-shadow: 0 0 2rem #0005 }
  .chart-tab:has(:global(.step-panel)) { padding-bottom: 45dvh }
}
