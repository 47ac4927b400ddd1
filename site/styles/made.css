.checking { display: grid; place-content: center; justify-items: center; gap: 1rem; padding: 1rem; color: var(--faint); text-align: center }

dialog.notice { width: min(32rem, 100vw - 1.5rem); max-width: none; background: var(--panel); color: var(--chalk) }
