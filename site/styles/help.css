dialog.help { width: min(46rem, 100vw - 1.5rem); max-width: none; background: var(--panel); color: var(--chalk) }
.help h2 { outline: none }
.help p, .help .rules span { color: #c2cbdc }

.rules {
  display: grid;
  grid-template-columns: repeat(auto-fit, minmax(min(17rem, 100%), 1fr));
  gap: 0.9rem 1.5rem;
  padding: 0;
  list-style: none;
}

.rules li { display: grid; grid-template: auto 1fr / 2.25rem 1fr; margin: 0 }
.rules svg { grid-row: span 2; width: 1.5rem; height: 1.5rem; color: var(--gold) }
.rules span { font-size: 0.9rem; line-height: 1.4 }

.key-list { padding-top: 0.75rem; border-top: 1px solid var(--line); font-size: 0.9rem }
.key-list p { margin: 0 0 0.5rem }
.key-list dl { display: flex; flex-wrap: wrap; gap: 0 1.75rem; margin: 0 }
.key-list dl * { gap: 0.5rem; border-bottom: 0 }
.key-list dl kbd kbd { border: 1px solid var(--faint) }

/* A phone has no keys to press. */
@media (hover: none) and (pointer: coarse) {
  .key-list { display: none }
}
