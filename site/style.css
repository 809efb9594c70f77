@import "stet/look";

/* The build works out the page's colors from this one. `stet doc PAGE-PARTS.look` has the other settings, and the classes. */
@palette { color: #3b4cca; gray: warm }

:root {
  --held: light-dark(#0f7b6c, #4cc9b4);
  --slipped: light-dark(#cf3a1d, #ff8a6b);
}

.list > li { column-gap: 0.75rem; overflow-wrap: anywhere }
.list small { white-space: normal }
.columns { --column-width: 20rem; align-items: start }
.columns form { max-width: none }
.me { display: flex; align-items: center; gap: 0.5rem; color: inherit; text-decoration: none }
.me .wide-only { max-width: 10rem; overflow: hidden; text-overflow: ellipsis; white-space: nowrap }

/* Between a phone and a laptop, the bar only has room for its links. */
@media (48rem <= width < 68rem) {
  .brand span, .me .wide-only { display: none }
}

.sign-in { width: 100%; max-width: 24rem; margin-inline: auto }
.signed-out { visibility: hidden }
.sign-in-again { width: 26rem; border: 0; background: none; box-shadow: none }
.sign-in-again[open] { display: grid; gap: 1rem }
.sign-in-again > .row { order: -1 }
.sign-in-again::backdrop { background: var(--background) }
fieldset[name=code] { display: contents }

/* A task's card */
.task { --gap: 0.875rem; overflow-wrap: anywhere }
.task-title { font-size: 1.1rem }
.task-title a { color: inherit; text-decoration: none }
.task-title a:hover { text-decoration: underline }
.owner {
  display: flex;
  align-items: center;
  gap: 0.4rem;
  margin-top: 0.25rem;
  font-size: 0.875rem;
  color: var(--muted-foreground);
}
.owner .avatar { width: 1.35rem; height: 1.35rem; font-size: 0.65rem }
.badges { display: flex; flex-wrap: wrap; gap: 0.375rem; margin-top: 0.5rem }
.row > :is(.owner, .badges) { margin: 0 }
.post {
  display: block;
  padding-inline-start: 0.75rem;
  border-inline-start: 3px solid var(--border);
  color: inherit;
}
.post p { margin: 0 }
.post small { display: block; margin-top: 0.125rem; color: var(--muted-foreground) }
.note { border-color: var(--primary) }
.with-chart { display: grid; grid-template-columns: minmax(0, 1fr); gap: 1rem; align-items: center }
.adding { border-style: dashed; background: none; box-shadow: none }

/* The forms that post */
.task form, .new-task { max-width: none }
.entry-fields { display: grid; grid-template-columns: minmax(0, 1fr) 5.5rem; gap: 0.75rem }
.entry-footer { display: flex; align-items: center; gap: 0.5rem }
.entry-footer output { flex: 1; font-size: 0.85rem; color: var(--muted-foreground) }
.entry-footer button { flex: none }

/* The team's board */
.filters { display: grid; grid-template-columns: repeat(auto-fit, minmax(9rem, 1fr)); gap: 0.75rem }
.filters button {
  display: grid;
  justify-content: start;
  gap: 0;
  padding: 0.75rem 1rem;
  border: 1px solid var(--border);
  border-radius: var(--radius);
  color: var(--muted-foreground);
  text-align: start;
}
.filters button[aria-pressed=true] {
  border-color: var(--primary);
  background: color-mix(in srgb, var(--primary) 7%, transparent);
}
.filters strong { font-size: 1.75rem; line-height: 1.2; color: var(--foreground) }
.board {
  display: grid;
  grid-template-columns: repeat(auto-fill, minmax(min(22rem, 100%), 1fr));
  gap: 1rem;
}
.board .task { display: grid; grid-template-rows: subgrid; grid-row: span 3; gap: 0.875rem }

/* The agenda */
.topic { display: flex; align-items: center; gap: 0.875rem }
.slip {
  display: grid;
  flex: none;
  min-width: 3.75rem;
  padding: 0.5rem;
  border-radius: var(--radius);
  background: color-mix(in srgb, var(--slipped) 9%, transparent);
  color: var(--slipped);
  font-size: 0.75rem;
  line-height: 1.1;
  text-align: center;
}
.slip strong { font-size: 1.6rem }

/* A task's own page */
header.task { justify-content: space-between }
.stats dd:first-of-type { font-size: clamp(1.25rem, 5vw, 1.75rem) }
.timeline li { align-items: baseline; flex-wrap: nowrap }
.when { flex: none; width: 6rem; color: var(--muted-foreground) }

/* Time off */
.date-fields { display: grid; grid-template-columns: repeat(auto-fit, minmax(8rem, 1fr)); gap: 0.75rem }

/* A field with its button beside it. */
.one-line {
  display: grid;
  grid-template-columns: minmax(0, 1fr) auto;
  gap: 0.5rem;
  align-items: end;
}
.one-line > button { align-self: end }
.one-line .form-error { grid-column: 1 / -1 }

@media (width >= 52rem) {
  .with-chart { grid-template-columns: minmax(0, 1fr) 44%; gap: 2rem }
  .new-task {
  display: grid;
  grid-template-columns: 1fr 2fr;
  column-gap: 0.75rem;
  align-items: start;
}
  .new-task > :is(.entry-footer, .form-error) { grid-column: 1 / -1 }
}
