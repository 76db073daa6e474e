.workbench { max-width: 100rem }
.workbench > * + * { margin-top: 1rem }

.score { display: grid; grid-template-columns: repeat(4, 1fr); gap: 0.5rem }
.score > div { padding: 0.375rem 0.75rem; border-inline-start: 4px solid; border-radius: 4px; background: var(--muted) }
.score dt { color: var(--muted-foreground); font-size: 0.8125rem }
.score dd { margin: 0; font-size: 1.125rem; font-weight: 650 }

@media (width < 56rem) {
  .score { grid-template-columns: 1fr 1fr }
}
