.step-panel { --gap: 0.625rem; overflow-wrap: anywhere }
.step-panel > header { display: flex; align-items: start; justify-content: space-between; gap: 0.5rem; margin: 0 }
.step-panel > :global(button) { align-self: stretch; width: 100% }
h3 { margin-top: 0.5rem; font-size: 0.875rem }

.arrivals { display: grid; gap: 0.5rem; max-height: 16rem; overflow-y: auto; margin: 0; padding: 0; list-style: none; font-size: 0.875rem }
.arrivals li { display: flex; align-items: start; justify-content: space-between; gap: 0.5rem }
.arrivals li > div { display: grid }
.arrivals small { color: var(--muted-foreground) }
.arrivals .badge { flex: none }
