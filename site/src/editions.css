.editions { display: grid; grid-template-columns: 17rem minmax(0, 1fr); gap: 1.5rem; align-items: start; --diff-sticky-top: 3.25rem }
.editions li { flex-wrap: nowrap }
.editions li button { display: grid; flex: 1; justify-content: start; gap: 0; text-align: start }
.editions li button[aria-pressed=true] strong { color: var(--primary-text) }
.editions small { color: var(--muted-foreground) }

@media (width < 56rem) {
  .editions { grid-template-columns: minmax(0, 1fr) }
}
