.chart { display: flex; gap: 8px; min-width: 0; direction: ltr; font-size: 11px }
text { fill: var(--muted-foreground); text-anchor: middle; dominant-baseline: central }
.finish-dates { flex: none; width: 68px; overflow: visible }
.with-years { width: 100px }
.finish-dates text { text-anchor: end }

/* Reversing the row makes a long chart start scrolled to its latest days. */
.plot { flex: 1; display: flex; flex-direction: row-reverse; overflow-x: auto }
.plot svg { flex: 1; width: 100% }

.day line { stroke: var(--border) }
.grid-line { stroke: var(--border); opacity: 0.6 }
.talk { stroke: var(--primary-text); fill: var(--primary-text); stroke-width: 1.5 }
.talk circle { stroke: none }
.month text { font-weight: 600; font-size: 10px }
.month .year { font-weight: 400; font-size: 9px }
.today text { fill: var(--primary-text); font-weight: 700 }
.missing, .word, .column { --shade: var(--muted) }
.off, .on-off { --shade: color-mix(in srgb, var(--primary) 16%, var(--card)) }
.on-off text { fill: var(--primary-text) }
.missing rect, .off rect { fill: var(--shade); stroke: var(--card); stroke-width: 2 }
.word { pointer-events: none }
.word line { stroke: var(--shade); stroke-width: 14 }
.word text { writing-mode: vertical-rl; text-anchor: start; font-size: 10px }
.baseline { stroke: var(--muted-foreground); stroke-dasharray: 4 4; opacity: 0.7 }

.dot, .step, .swatch { --ink: var(--held) }
.later { --ink: var(--slipped) }
.dropped { --ink: var(--muted-foreground) }
.step { stroke: var(--ink); stroke-width: 2.5; stroke-linecap: round }
.across-gap { stroke-dasharray: 0.1 6 }
.dot { cursor: default }
.dot circle { fill: var(--ink); stroke: var(--card); stroke-width: 1.5 }
.dot text { fill: var(--card); font-weight: 700; font-size: 10.5px }
.dot .long { font-size: 8.5px }

.chart-key {
  display: flex;
  max-width: none;
  flex-wrap: wrap;
  gap: 0.25rem 1.25rem;
  font-size: 0.8rem;
  color: var(--muted-foreground);
}
.chart-key i { display: inline-block; margin-inline-end: 0.4rem; vertical-align: middle }
.swatch { width: 0.7rem; height: 0.7rem; border-radius: 50%; background: var(--ink) }
.column {
  width: 0.7rem;
  height: 1rem;
  border: 1px solid var(--border);
  border-radius: 3px;
  background: var(--shade);
}
.dashes { width: 1.2rem; border-top: 1px dashed }
.pin { height: 0.9rem; border-inline-start: 2px solid var(--primary-text) }
