/* The top bar */

.top {
  display: flex;
  align-items: center;
  gap: 0.25rem;
  padding: 0.6rem 1.25rem;
}

.top > button[aria-pressed]:not(:hover) { background: none; color: inherit }
.top > button[aria-current] { background: var(--panel); box-shadow: inset 0 0 0 1.5px var(--gold) }

.top h1 {
  flex: none;
  display: flex;
  align-items: center;
  gap: 0.5rem;
  margin: 0;
  font-size: 1.15rem;
  white-space: nowrap;
}

/* The message bar has room for most messages, so that the map seldom moves as the words change. */

.message-bar {
  --tone: var(--line);
  display: flex;
  align-items: center;
  gap: 0.75rem 1.25rem;
  min-height: 6.25rem;
  padding: 0.6rem 1.25rem;
  border-top: 3px solid var(--tone);
  background: var(--panel);
}

.message-bar.tone-alarm { --tone: var(--alarm); background: #2c161d }
.message-bar.tone-success { --tone: var(--good); background: #12281f }

.message { display: grid; flex: 1; gap: 0.1rem; margin: 0 }
.message strong { font-size: 1.1rem }
.message span { color: #c2cbdc; font-size: 0.95rem; line-height: 1.35 }

.controls { display: flex; gap: 0.4rem }
.app :is(.controls, .result) button:not(.primary) { background: var(--line) }

/* The side panel */

.briefing { padding: 1rem 1.25rem 0.75rem }
.briefing h2 { margin: 0 0 0.35rem; font-size: 1.5rem; overflow-wrap: anywhere }
.briefing p { margin: 0; color: #c2cbdc; font-size: 0.93rem; line-height: 1.4 }

.briefing .eyebrow, .readouts h3, .score dt {
  margin: 0;
  color: var(--faint);
  font-size: 0.7rem;
  font-weight: 700;
  letter-spacing: 0.12em;
  text-transform: uppercase;
}

.readouts {
  display: flex;
  flex-direction: column;
  gap: 0.9rem;
  padding: 0 1.25rem 1rem;
  overflow-y: auto;
}

.score { display: flex; gap: 0.5rem; margin: 0.75rem 0 0 }
.score div { flex: 1; padding: 0.5rem 0.75rem 0.3rem; border-radius: var(--radius); background: var(--panel) }
.score dd { margin: 0; font-size: 1.6rem; font-weight: 700; line-height: 1.2 }
.score .over dd { color: var(--dust) }

.duties { margin: 0.25rem 0 0; padding: 0; list-style: none }
.duties li { display: flex; align-items: center; gap: 0.6rem; margin: 0; padding: 0.2rem 0; line-height: 1.25 }
.duties div { display: grid; flex: 1 }
.duties b { font-size: 0.92rem; font-weight: 600 }
.duties small { color: var(--faint); font-size: 0.8rem }
.duties .portrait { width: 1.65rem; height: 2.2rem }
.duties .crop { color: #3fbf6f }
.duties .mark { width: 1.25rem; height: 1.25rem; color: #4a5672 }
.duties .done .mark { color: var(--good) }
.duties .failed :is(.mark, .crop, small) { color: var(--alarm) }

/* An interlock's switches are strung on its wire. */
.switches { display: flex; flex-wrap: wrap; row-gap: 0.3rem; align-items: center; padding-left: 3.6rem; margin-top: 0.4rem }
.switches span { width: 3.6rem; margin-left: -3.6rem; color: var(--wire); font-size: 0.85rem; font-weight: 600; text-transform: capitalize }

.switches button {
  position: relative;
  display: grid;
  place-content: center;
  width: 2rem;
  height: 2rem;
  margin-right: 0.75rem;
  border: 2.5px solid var(--wire);
  border-radius: 50%;
  font-weight: 800;
}

.switches button + button::before {
  content: "";
  position: absolute;
  top: calc(50% - 1px);
  right: 100%;
  width: 0.95rem;
  border-top: 2.5px solid var(--wire);
}

.switches button[aria-pressed="true"] { background: var(--wire); color: var(--night) }

/* A change is square, so that it isn't taken for a switch. */
.changes [role="group"] { display: flex; flex-wrap: wrap; gap: 0.25rem; margin-top: 0.4rem; outline: none }
.changes button { display: grid; place-content: center; width: 2rem; height: 2rem; border-radius: 6px; background: var(--line); font-weight: 800 }
.changes button:hover { background: #3a4560 }
