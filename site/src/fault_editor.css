.fault-form { display: grid; grid-template-columns: minmax(0, 1fr) 22rem; gap: 1.5rem; align-items: start; max-width: none }
.fault-form > aside { position: sticky; top: 5rem }
.fault-form footer { display: flex; justify-content: end; gap: 0.5rem }
.symptom-choices li { flex-wrap: wrap; align-items: center }
.symptom-choices .saved-as { display: inline; margin-inline-start: 0.5rem }

/* What Stet says of someone else's change goes on a line of its own. */
.symptom-choices .segmented ~ :global(*) { flex: 1 0 100%; text-align: end }
.symptom-choices .always[aria-pressed=true] { background: var(--primary); color: var(--primary-foreground) }
.symptom-choices .sometimes[aria-pressed=true] { background: var(--selected); color: var(--primary-text) }

@media (width < 56rem) {
  .fault-form { grid-template-columns: minmax(0, 1fr) }
}
