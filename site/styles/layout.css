.app {
  display: grid;
  grid-template: auto minmax(0, 1fr) / minmax(0, 1fr);
  height: 100dvh;
  min-height: 36rem;
  background: var(--night);
  color: var(--chalk);
}

.top {
  display: flex;
  align-items: center;
  gap: 0.25rem;
  padding: 0.6rem 1.25rem;
}

.top > button[aria-pressed]:not(:hover) { background: none; color: inherit }

.top h1 {
  flex: none;
  display: flex;
  align-items: center;
  gap: 0.5rem;
  margin: 0;
  font-size: 1.15rem;
  white-space: nowrap;
}

/* If the window is too short for these rows, the page scrolls, so that they never overlap. */
.layout {
  display: grid;
  grid-template:
    "briefing stage" max-content
    "result stage" max-content
    "readouts stage" minmax(0, 1fr)
    "readouts message" max-content
    / 20.5rem minmax(0, 1fr);
  border-top: 1px solid var(--line);
}

.briefing { grid-area: briefing }
.readouts { grid-area: readouts }
.stage { grid-area: stage }
.result { grid-area: result }
.message-bar { grid-area: message }

@media (prefers-reduced-motion: reduce) {
  .app * { animation: none !important; transition: none !important }
}
