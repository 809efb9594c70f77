@import "stet/look";

/* The build works out the page's colors from this one. `stet doc PAGE-PARTS.look` has the other settings, and the classes. */
@palette { color: #3b4cca; gray: warm }

.me { display: flex; align-items: center; gap: 0.5rem; color: inherit; text-decoration: none }
.me .wide-only { max-width: 10rem; overflow: hidden; text-overflow: ellipsis; white-space: nowrap }

.sign-in { width: 100%; max-width: 24rem; margin-inline: auto }
.signed-out { visibility: hidden }
.sign-in-again { width: 26rem; border: 0; background: none; box-shadow: none }
.sign-in-again[open] { display: grid; gap: 1rem }
.sign-in-again > .row { order: -1 }
.sign-in-again::backdrop { background: var(--background) }
fieldset[name=code] { display: contents }

/* A task's card */
.task { --gap: 0.875rem; min-width: 0; overflow-wrap: anywhere }
.task-title { font-size: 1.1rem }
.task-title a { color: inherit; text-decoration: none }
.task-title a:hover { text-decoration: underline }
.badges { display: flex; flex-wrap: wrap; gap: 0.375rem; margin-top: 0.5rem }
.post { margin: 0; padding-inline-start: 0.75rem; border-inline-start: 3px solid var(--border); color: inherit }
.post small { color: var(--muted-foreground) }
.adding { border-style: dashed; background: none; box-shadow: none }

/* The forms that post */
.entry-fields { display: grid; grid-template-columns: minmax(0, 1fr) 5.5rem; gap: 0.75rem }
.entry-footer { display: flex; align-items: center; gap: 0.5rem }
.entry-footer output { flex: 1; font-size: 0.85rem; color: var(--muted-foreground) }
.entry-footer button { flex: none }

@media (width >= 52rem) {
  .new-task { display: grid; grid-template-columns: 1fr 2fr; column-gap: 0.75rem; align-items: start }
  .new-task > :is(.entry-footer, .form-error) { grid-column: 1 / -1 }
}
