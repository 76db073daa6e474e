.bench { display: grid; grid-template-columns: minmax(0, 1fr) 21rem; gap: 1rem; align-items: start }
.bench > aside { position: sticky; top: 4.25rem; max-height: calc(100dvh - 5rem); overflow-y: auto }
.bench > div { gap: 0.5rem }
.tools select { width: 14rem }

@media (width < 56rem) {
  .bench { grid-template-columns: minmax(0, 1fr) }
  .bench > aside { position: static; max-height: none }
}
