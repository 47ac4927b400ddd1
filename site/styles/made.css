.checking { display: grid; place-content: center; justify-items: center; gap: 1rem; padding: 1rem; color: var(--faint); text-align: center }

dialog.notice { width: min(32rem, 100vw - 1.5rem); max-width: none; background: var(--panel); color: var(--chalk) }
dialog.confirm { overflow-wrap: anywhere }
.notice textarea { width: 100%; word-break: break-all; resize: none }
.notice [tabindex="-1"] { outline: none }

.entries { display: grid; gap: 0.4rem; padding: 0; list-style: none }
.entries li { display: flex; flex-wrap: wrap; align-items: center; gap: 0.4rem; margin: 0; padding: 0.5rem 0.5rem 0.5rem 0.75rem; border-radius: var(--radius); background: var(--night) }
.entries li > div { display: grid; flex: 1 1 11rem; overflow-wrap: anywhere }
.entries small { color: var(--faint) }
.entries .stars { margin-right: auto; padding-right: 0.4rem }
.entries .stars svg { width: 1.1rem; height: 1.1rem }
