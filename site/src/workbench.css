.workbench > :global(* + *) { margin-top: 1rem }
.byline { display: flex; flex-wrap: wrap; align-items: center; gap: 0.25rem 0.5rem }

.score { display: grid; grid-template-columns: repeat(4, 1fr); gap: 0.5rem }
.score > div { display: flex; flex-wrap: wrap; align-items: baseline; justify-content: space-between; gap: 0 0.5rem; padding: 0.5rem 0.75rem; border-inline-start: 4px solid; border-radius: 4px; background: var(--muted) }
.score dt { color: var(--muted-foreground); font-size: 0.8125rem }
.score dd { margin: 0; font-size: 1rem; font-weight: 650 }

@media (width < 56rem) {
  .score { grid-template-columns: 1fr 1fr }
  .score > div { flex-direction: column }
}
