/* Where the top bar is tight, its buttons only have their icons. */
@media (68rem < width < 80rem), (max-width: 42rem), (max-height: 30rem) and (orientation: landscape) {
  .top > button { flex: none; width: 2.4rem; min-width: 0; padding-inline: 0 }
  .top > button span { display: none }
}

/* In a narrow window, the shifts get a row of their own and the buttons go under the message. */
@media (max-width: 68rem) {
  .top { flex-wrap: wrap; gap: 0 0.25rem; padding-block: 0.35rem }
  .top h1 { flex: 1 }
  .picker { order: 1; justify-content: safe center; width: 100% }
  .message-bar { flex-direction: column; align-items: stretch; justify-content: space-between; gap: 0.4rem; min-height: 8.5rem }
  .message { flex: none }
  .controls { container-type: inline-size }
  .controls button { flex: 1; padding-inline: 0.25rem }
}

/* On a small phone, the buttons only have room for their words. */
@container (max-width: 20rem) {
  .controls svg { display: none }
}

/* A small window keeps a narrower panel beside the map. */
@media (max-width: 50rem) {
  .layout { grid-template-columns: 16rem minmax(0, 1fr) }
  .inspector { padding-inline: 0.75rem }
  .result { margin-inline: 0.75rem }
  .result footer button { padding-inline: 0.5rem; font-size: 0.9rem }
}

/* A phone, either way up, has a shorter briefing. */
@media (max-width: 50rem) and (orientation: portrait), (width < 35rem), (max-height: 30rem) and (orientation: landscape) {
  .briefing { display: grid; grid-template-columns: 1fr auto; gap: 0.2rem 0.5rem; align-items: center; padding: 0.5rem 0.75rem }
  .briefing .eyebrow { display: none }
  .briefing h2 { margin: 0; font-size: 1.1rem }
  .briefing .brief { grid-area: 2 / span 2; font-size: 0.85rem; line-height: 1.3 }
  .briefing .score { gap: 0.3rem; margin: 0 }
  .score div { display: flex; flex: none; align-items: baseline; gap: 0.35rem; padding: 0.15rem 0.5rem }
  .score dt { letter-spacing: 0.03em }
  .score dd { font-size: 1.1rem }

  .map { padding: 0 }
  .map .room .name { font-size: 18px }
}

/* A phone on its side has one row above the map and one below, and only its To do list scrolls. */
@media (max-height: 30rem) and (min-width: 35rem) {
  .app { min-height: 19rem }
  .top { flex-wrap: nowrap; gap: 0.25rem; padding: 0 0.75rem }
  .top h1 { flex: none; font-size: 1rem }
  .picker { order: 0; flex: 1; gap: 0; justify-content: safe center; min-width: 0 }
  .picker button { flex: 1 0 2.1rem; max-width: 2.4rem }
  .picker .stars svg { width: 0.6rem; height: 0.6rem }

  .layout {
    grid-template:
      "briefing stage" auto
      "readouts stage" minmax(3.5rem, 1fr)
      "message message" max-content
      / min(19rem, 42%) minmax(0, 1fr);
  }

  .briefing { display: flex; flex-wrap: wrap; justify-content: space-between; min-height: 3.5rem; overflow-y: auto }
  .briefing h2 { font-size: 1rem }
  .briefing .brief { order: 1; font-size: 0.8rem }
  .readouts { padding: 0 0.75rem 0.75rem }
  .result { grid-area: briefing / briefing / readouts; align-self: stretch; align-content: safe center; margin: 0; border-radius: 0; overflow-y: auto }
  .message-bar { flex-direction: row; align-items: center; gap: 0.75rem; min-height: 4.25rem; padding: 0.25rem 0.75rem }
  .message { flex: 1; gap: 0 }
  .message strong { font-size: 0.95rem; line-height: 1.3 }
  .message span { font-size: 0.8rem; line-height: 1.2 }
  .controls { flex: none; width: 16rem; container-type: inline-size }
  .controls button { flex: 1; padding-inline: 0.25rem; font-size: 0.9rem }
}

/* An upright phone stacks everything, as does any window that's too narrow for two columns.
   src/screen.stet has the first of these queries, and turns the map. */
@media (max-width: 50rem) and (orientation: portrait), (width < 35rem) {
  .app { height: auto; min-height: 100dvh }
  .top { gap: 0; padding-inline: 0.75rem }
  .top h1 { line-height: 1.1; white-space: normal }

  .layout {
    grid-template:
      "briefing" auto
      "stage" max(22rem, 100svh - 21.5rem)
      "message" auto
      "readouts" 1fr
      / minmax(0, 1fr);
  }

  .result { grid-area: stage; place-self: center; max-width: min(24rem, 92%); margin: 0; padding: 1.4rem 1.75rem; box-shadow: 0 1rem 3rem #000a }
  .message-bar { padding: 0.5rem 0.75rem }
  .message strong { font-size: 1rem }
  .message span { font-size: 0.85rem }
  .readouts { padding: 0.75rem }
}

/* In half of a phone's screen the map isn't turned, so it's short, and the result goes below it. */
@media (width < 35rem) and (orientation: landscape) {
  .picker { flex-wrap: wrap; gap: 0 }
  .picker button { width: 2.4rem }

  .layout {
    grid-template:
      "briefing" auto
      "stage" min(67vw, 100svh - 3rem)
      "result" auto
      "message" auto
      "readouts" 1fr
      / minmax(0, 1fr);
  }

  .result { grid-area: result; margin: 0.5rem; box-shadow: none }
}

/* A second row of shifts would push the controls out of a phone-sized window that has a mouse. */
@media (max-width: 42rem) and (orientation: portrait) {
  @media not all and (hover: none) and (pointer: coarse) {
    .picker { gap: 0 }
    .picker button { flex: 1 0 1.6rem; max-width: 2.75rem }
    .picker .stars svg { width: 0.5rem; height: 0.5rem }
  }
}
