/* The editor has the game's layout, with its own panels. */

.top > button[aria-current] { background: var(--panel); box-shadow: inset 0 0 0 1.5px var(--gold) }

.heading { grid-area: briefing; display: grid; gap: 0.5rem; padding: 1rem 1.25rem 0.75rem }
.heading label { display: flex; align-items: center; gap: 0.6rem }
.heading input { flex: 1; width: 0 }
.heading .row { --gap: 0.3rem }
.heading button { flex: auto; padding-inline: 0.5rem; background: var(--line) }

.fault { fill: #ff5d5d30; stroke: #f0343f; stroke-width: 7; pointer-events: none }

/* On an upright phone the page scrolls under the verdict, which is always in sight. */
@media (max-width: 50rem) and (orientation: portrait) {
  .layout.editor {
    grid-template:
      "briefing" auto
      "stage" 67vw
      "readouts" 1fr
      "message" auto
      / minmax(0, 1fr);
  }

  .heading { gap: 0.3rem; padding: 0.4rem 0.75rem }
  .editor .message-bar { position: sticky; bottom: 0; min-height: 0 }
  :root:has(.editor) { scroll-padding-bottom: 9rem }
}
