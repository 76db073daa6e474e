.walkthrough { overflow-wrap: anywhere }
.now { --gap: 0.875rem; padding: clamp(1.25rem, 4vw, 2rem); font-size: 1rem }
.now h2 { outline: none; font-size: 1.5rem; line-height: 1.25 }
.kicker { display: flex; align-items: center; gap: 0.375rem; color: var(--primary-text); font-size: 0.875rem; font-weight: 600 }
.hint, .caution .words { white-space: pre-line }

.answers { display: grid; grid-template-columns: 1fr 1fr; gap: 0.75rem; margin-top: 0.5rem }
.answers button { height: 3.5rem; border: 2px solid var(--ring); background: var(--card); color: var(--primary-text); font-size: 1.125rem; font-weight: 600 }
.answers button:hover { background: var(--selected) }
.skip { align-self: center; min-height: 2.75rem; color: var(--muted-foreground); text-decoration: underline }

.caution { border: 1px solid var(--warning-mark) }
.caution p { margin-top: 0.25rem; color: var(--foreground); font-size: 0.9375rem }

.steps { display: grid; gap: 0.75rem; margin: 0; padding: 0; list-style: none; counter-reset: step }
.steps li { display: grid; grid-template-columns: 1.625rem 1fr; gap: 0.75rem; margin: 0; counter-increment: step }
.steps li::before { content: counter(step); height: 1.625rem; border-radius: 50%; background: var(--selected); color: var(--primary-text); font-size: 0.875rem; font-weight: 600; line-height: 1.625rem; text-align: center }

.contact { margin-top: 0.5rem; padding-top: 1rem; border-top: 1px solid var(--border); font-size: 0.9375rem; white-space: pre-line }

h3 { margin-top: 0.5rem; color: var(--muted-foreground); font-size: 0.875rem }
h3.outcome { color: inherit; font-size: 1.125rem }
.so-far li { flex-wrap: nowrap; align-items: baseline }
.so-far strong, .so-far button { flex: none }
