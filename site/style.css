@import "stet/look";

/* A cool blue leaves red, amber and green free to say how a guide did in its test. */
@palette { color: #1d5fa8; gray: cool }

:root { --radius: 0.625rem }

/* A dialog that a table's cell opens would otherwise take after that cell. */
dialog { text-align: start; white-space: normal }

.two-lines { display: grid; gap: 0.125rem; padding-block: 0.375rem }
.two-lines small { color: var(--muted-foreground) }
td .steps { margin: 0.375rem 0; padding-inline-start: 1.25rem }

.back { display: inline-flex; align-items: center; gap: 0.25rem; width: fit-content; font-size: 0.875rem; text-decoration: none }
.badges { display: flex; flex-wrap: wrap; gap: 0.25rem; padding-block: 0.25rem }
.marked { display: flex; flex-wrap: wrap; align-items: center; gap: 0.25rem 0.5rem; padding-block: 0.25rem }
.badge.sometimes { background: none; outline: 1px dashed var(--input); outline-offset: -1px }

/* Cards in a grid. The heading's link covers its whole card. */
.tiles { display: grid; grid-template-columns: repeat(auto-fill, minmax(min(19rem, 100%), 1fr)); gap: 1rem; padding: 0; list-style: none }
.tile { position: relative; display: flex; flex-direction: column; gap: 0.5rem; overflow-wrap: anywhere }
.tile:hover { border-color: var(--ring) }
.tile > .muted:first-of-type { flex: 1 }
.tile h2 a { color: inherit; text-decoration: none }
.tile h2 a::after { content: ""; position: absolute; inset: 0 }

/* An icon, with a heading and some small lines beside it. */
.finding { display: grid; grid-template-columns: 1rem 1fr; gap: 0.125rem 0.5rem; align-items: start; height: auto; font-size: 0.875rem; text-align: start; white-space: normal; overflow-wrap: anywhere }
.finding > svg { margin-top: 0.2rem }
.finding > small { grid-column: 2; color: var(--muted-foreground) }
button.finding:hover strong { text-decoration: underline }

.people { --column-width: 20rem; align-items: start }

.sign-in { width: 100%; max-width: 24rem; margin-inline: auto }
.signed-out { visibility: hidden }
.sign-in-again { width: 26rem; border: 0; background: none; box-shadow: none }
.sign-in-again[open] { display: grid; gap: 1rem }
.sign-in-again > .row { order: -1 }
.sign-in-again::backdrop { background: var(--background) }
fieldset[name=code] { display: contents }
