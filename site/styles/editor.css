/* The editor has the game's layout, with its own panels. */

.heading { display: grid; gap: 0.5rem; padding: 1rem 1.25rem 0.75rem }
.heading label { display: flex; align-items: center; gap: 0.6rem }
.heading input { flex: 1; width: 0 }
.heading .row { --gap: 0.3rem }
.heading button { flex: auto; padding-inline: 0.5rem; background: var(--line) }

.inspector [tabindex="-1"] { outline: none }
#inspector { display: grid; gap: 0.5rem }
.inspector p { margin: 0; color: #c2cbdc; font-size: 0.93rem; line-height: 1.4 }
.inspector .row { --gap: 0.9rem }
.inspector small { color: var(--faint) }
.inspector .key-list { padding: 0; border: 0; font-size: 0.75rem }
.inspector button { padding-inline: 0.5rem; background: var(--line) }
.inspector button[aria-pressed="true"] { color: var(--chalk); box-shadow: inset 0 0 0 2px var(--gold) }
.inspector .duties li { gap: 0.4rem }
.inspector .duties b { overflow-wrap: anywhere }
.inspector .lock { color: var(--wire); font-weight: 600; text-transform: capitalize }

.choices { display: grid; grid-template-columns: repeat(auto-fill, minmax(max(5.75rem, 30%), 1fr)); gap: 0.25rem }
.choices small { grid-column: 1 / -1 }
.choices button { justify-content: start; gap: 0.2rem; padding-inline: 0.3rem 0; font-size: 0.75rem }
.choices svg { color: var(--job, inherit) }
.walls { display: grid; grid-template-columns: 3rem repeat(4, 1fr); align-items: center; gap: 0.25rem }

/* The map */

.spot { cursor: pointer; outline: none; -webkit-tap-highlight-color: transparent }
.spot .reach { fill: transparent }
.spot:hover .reach { fill: #ffffff14 }
.spot[aria-pressed="true"] .reach { stroke: var(--gold); stroke-width: 6 }
.spot:focus-visible .reach { stroke: #fff; stroke-width: 6; stroke-dasharray: 14 8 }
.spot .vacant { fill: #0c0f1850; stroke: var(--faint); stroke-width: 3; stroke-dasharray: 10 9 }
.spot circle.vacant { fill: var(--night); stroke-dasharray: none }
.spot .plus { stroke: var(--chalk); stroke-width: 4; stroke-linecap: round }
.spot .full { opacity: 0.3 }

.fault { fill: #ff5d5d30; stroke: #f0343f; stroke-width: 7; pointer-events: none }
