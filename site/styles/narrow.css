/* In a narrow window, the shifts get a row of their own and the buttons go under the message. */
@media (max-width: 68rem) {
  .top { flex-wrap: wrap; gap: 0 0.25rem; padding-block: 0.35rem }
  .top h1 { flex: 1 }
  .picker { order: 1; justify-content: safe center; width: 100% }
  .message-bar { flex-direction: column; align-items: stretch; justify-content: space-between; gap: 0.4rem; min-height: 8.5rem }
  .message { flex: none }
  .controls { container-type: inline-size }
  .controls button { flex: 1; padding-inline: 0.25rem }
}

/* On a small phone, the buttons only have room for their words. */
@container (max-width: 20rem) {
  .controls svg { display: none }
}

/* A phone on its side scrolls the page, and keeps the panel beside the map. */
@media (max-width: 50rem) {
  .layout { grid-template-columns: 16rem minmax(0, 1fr) }
}

/* An upright phone stacks everything. src/screen.stet has the same query, and turns the map. */
@media (max-width: 50rem) and (orientation: portrait) {
  .app { height: auto; min-height: 100dvh }
  .top { padding-inline: 0.75rem }

  .layout {
    grid-template:
      "briefing" auto
      "stage" max(22rem, 100svh - 21.5rem)
      "message" auto
      "readouts" 1fr
      / minmax(0, 1fr);
  }

  .briefing { display: grid; grid-template-columns: 1fr auto; gap: 0.2rem 0.5rem; align-items: center; padding: 0.5rem 0.75rem }
  .briefing .eyebrow { display: none }
  .briefing h2 { margin: 0; font-size: 1.1rem }
  .briefing .brief { grid-area: 2 / span 2; font-size: 0.85rem; line-height: 1.3 }
  .briefing .score { gap: 0.3rem; margin: 0 }
  .score div { display: flex; flex: none; align-items: baseline; gap: 0.35rem; padding: 0.15rem 0.5rem }
  .score dt { letter-spacing: 0.03em }
  .score dd { font-size: 1.1rem }

  .map { padding: 0 }
  .map .room .name { font-size: 18px }
  .message-bar { padding: 0.5rem 0.75rem }
  .message strong { font-size: 1rem }
  .message span { font-size: 0.85rem }
  .readouts { padding: 0.75rem }
}
