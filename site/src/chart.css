.chart {
  --across: 2.75rem;
  --down: 1.75rem;
  --line: var(--input);
  display: grid;
  grid-auto-columns: minmax(9.5rem, 11.25rem);
  grid-auto-rows: max-content;
  align-content: start;
  gap: var(--down) var(--across);
  min-height: 24rem;
  max-height: calc(100dvh - 8rem);
  padding: 1.25rem;
  overflow: auto;
  position: relative;
  border: 1px solid var(--border);
  border-radius: var(--radius);
  background: radial-gradient(var(--accent) 1px, transparent 1px) 0 0 / 16px 16px local, var(--muted);
}

.node {
  position: relative;
  z-index: 1;
  display: flex;
  flex-direction: column;
  align-items: stretch;
  justify-content: space-between;
  gap: 0.375rem;
  height: auto;
  padding: 0.5rem 0.625rem;
  scroll-margin: 6rem;
  border: 1px solid var(--line);
  border-radius: var(--radius);
  background: var(--card);
  font-size: 0.8125rem;
  line-height: 1.3;
  text-align: start;
  white-space: normal;
  overflow-wrap: anywhere;
}

.node:hover { box-shadow: 0 2px 8px #0003 }
.node[aria-pressed=true] { outline: 3px solid var(--ring); outline-offset: 2px }
.node:has(.ending) { border-color: var(--success-mark); background: var(--success-soft) }
.node:has(.referral) { border-color: var(--ring); background: var(--selected) }
.node.attempt { padding-inline: 0.75rem; border: 4px double var(--muted-foreground); border-radius: 1.25rem }
.node.wrong { border-color: var(--destructive); background: var(--destructive-soft) }
.node.untested { border-color: var(--warning-mark); background: var(--warning-soft) }
.node.unfinished { border: 1px dashed var(--warning-mark); background: var(--warning-soft) }

.words { font-weight: 550 }
.ending, .attempt .words { display: flex; gap: 0.375rem }
.words :global(svg) { flex: none; margin-top: 0.0625rem }
.foot { display: flex; align-items: center; justify-content: space-between; font-size: 0.75rem }
.wrong .badge { background: var(--destructive-fill); color: var(--destructive-foreground) }
.count { color: var(--muted-foreground) }
.fixed { display: flex; align-self: center; align-items: center; gap: 0.375rem; padding-inline-start: 0.375rem; font-size: 0.8125rem; font-weight: 550 }
.fixed:not(.success) { color: var(--muted-foreground) }

/* A "yes" lies in the gap before its step. A "no" runs down from its question, behind that. */
.edge { position: relative; color: var(--muted-foreground); font-size: 0.75rem; font-weight: 600 }
.edge span { position: absolute }
.edge.yes { align-self: center; width: var(--across); margin-inline-start: calc(-1 * var(--across)); border-top: 2px solid var(--line) }
.edge.yes span { inset: auto 0 0.25rem; text-align: center }
.edge.no { justify-self: center; margin-bottom: calc(-1 * var(--down)); border-inline-start: 2px solid var(--line) }
.edge.no span { inset: auto auto 0.3rem 0.375rem }

/* While a fault is traced, its way stands out. A faded step stays opaque, to hide the line behind it. */
.tracing .edge:not(.faded) { --line: var(--ring); color: var(--primary-text) }
.tracing .node:not(.faded, .wrong, .untested, :has(.ending)) { border-color: var(--ring) }
.tracing .node.faded { border-color: var(--border); background: var(--muted) }
.node.faded > *, .edge.faded, .fixed.faded { opacity: 0.4 }
