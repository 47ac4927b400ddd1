/* Every window has just one of six layouts, in play and in the editor. Sizes are in rem, which is
   16 pixels, and a square window counts as portrait.

   Layout    Width     Height    Shape      What it has
   wide      over 68   over 30              a panel beside the map, and a top bar of one row
   medium    50 to 68  over 30              the same, with a row of its own for the shifts
   narrow    35 to 50  over 30   landscape  the same as medium, with a narrower panel
   sideways  from 35   up to 30             one row above the map and panel, and one below
   upright   up to 50            portrait   one column, and a map that's turned
   half      under 35            landscape  one column, and a map that isn't turned

   Sideways is for a phone on its side, and half for half of a phone's screen. In any layout, a
   window that's up to 30 wide or high has the small map, with larger names and less furniture.
   src/screen.stet turns the map, and chooses the small one.

   The other sheets draw the wide layout, and ask nothing about the window's size. Each block below
   names the layouts that it's for, and changes the wide one. Only a block that's inside another
   overrides it. */

/* Wide, which the others start from */

.app {
  display: grid;
  grid-template: auto minmax(0, 1fr) / minmax(0, 1fr);
  height: 100dvh;
  min-height: 36rem;
  background: var(--night);
  color: var(--chalk);
}

/* If the window is too short for these rows, the page scrolls, so that they never overlap. */
.layout {
  display: grid;
  grid-template:
    "briefing stage" max-content
    "result stage" max-content
    "readouts stage" minmax(0, 1fr)
    "readouts message" max-content
    / 20.5rem minmax(0, 1fr);
  border-top: 1px solid var(--line);
}

.briefing, .heading { grid-area: briefing }
.readouts { grid-area: readouts }
.stage { grid-area: stage }
.result { grid-area: result }
.message-bar { grid-area: message }

/* Medium, narrow, upright and half: the shifts and the controls each get a row of their own. */
@media (width <= 68rem) and (height > 30rem), (width < 35rem) {
  .top { flex-wrap: wrap; row-gap: 0; padding-block: 0.35rem }
  .top h1 { flex: 1 }
  .picker { order: 1; justify-content: safe center; width: 100% }
  .message-bar { flex-direction: column; align-items: stretch; justify-content: space-between; gap: 0.4rem; min-height: 8.5rem }
  .message { flex: none }
  .controls { container-type: inline-size }
  .controls button { flex: 1; padding-inline: 0.25rem }
}

/* Narrow */
@media (35rem <= width <= 50rem) and (height > 30rem) and (orientation: landscape) {
  .layout { grid-template-columns: 16rem minmax(0, 1fr) }
  .inspector { padding-inline: 0.75rem }
  .result { margin-inline: 0.75rem }
}

/* Narrow, sideways, upright and half: the editor's heading is tighter. */
@media (width <= 50rem), (height <= 30rem) {
  .heading { gap: 0.3rem; padding: 0.4rem 0.75rem }
  .heading button { font-size: 0.85rem }
}

/* Sideways, upright and half: the briefing is shorter, and the map fills its stage. */
@media (height <= 30rem), (width <= 50rem) and (orientation: portrait), (width < 35rem) {
  .briefing { gap: 0.2rem 0.5rem; align-items: center; padding: 0.5rem 0.75rem }
  .briefing .eyebrow { display: none }
  .briefing h2 { margin: 0 }
  .briefing .brief { line-height: 1.3 }
  .briefing .score { gap: 0.3rem; margin: 0 }
  .score div { display: flex; flex: none; align-items: baseline; gap: 0.35rem; padding: 0.15rem 0.5rem }
  .score dt { letter-spacing: 0.03em }
  .score dd { font-size: 1.1rem }

  .map { padding: 0 }
  .map .room .name { font-size: 18px }
}

/* Sideways: only the panel scrolls, and the result card takes its place. */
@media (width >= 35rem) and (height <= 30rem) {
  .app { min-height: 19rem }
  .top { padding: 0 0.75rem }
  .top h1 { font-size: 1rem }
  .picker { flex: 1; gap: 0; justify-content: safe center; min-width: 0 }
  .picker button { flex: 1 0 2.1rem; max-width: 2.4rem }
  .picker .stars svg { width: 0.6rem; height: 0.6rem }

  .layout {
    grid-template:
      "briefing stage" auto
      "readouts stage" minmax(3.5rem, 1fr)
      "message message" max-content
      / min(19rem, 42%) minmax(0, 1fr);
  }

  .briefing { display: flex; flex-wrap: wrap; justify-content: space-between; min-height: 3.5rem; overflow-y: auto }
  .briefing h2 { font-size: 1rem }
  .briefing .brief { order: 1; font-size: 0.8rem }
  .readouts { padding: 0 0.75rem 0.75rem }
  .result { grid-area: briefing / briefing / readouts; align-self: stretch; align-content: safe center; margin: 0; border-radius: 0; overflow-y: auto }
  .message-bar { gap: 0.75rem; min-height: 4.25rem; padding: 0.25rem 0.75rem }
  .message { gap: 0 }
  .message strong { font-size: 0.95rem; line-height: 1.3 }
  .message span { font-size: 0.8rem; line-height: 1.2 }
  .controls { flex: none; width: 16rem; container-type: inline-size }
  .controls button { flex: 1; padding-inline: 0.25rem; font-size: 0.9rem }
}

/* Upright and half: everything is in one column, and the page scrolls. */
@media (width <= 50rem) and (orientation: portrait), (width < 35rem) {
  :root {
    /* A map of 4 cells by 3 is 928 by 624, so it's this high when it's as wide as the window. */
    --full-width-map: 67vw;

    /* A map that isn't turned leaves a strip of the window, so that it's plain there's more. */
    --map-height: min(var(--full-width-map), 100svh - 3rem);
  }

  .app { height: auto; min-height: 100dvh }
  .top { column-gap: 0; padding-inline: 0.75rem }
  .top h1 { line-height: 1.1; white-space: normal }
  .briefing { display: grid; grid-template-columns: 1fr auto }
  .briefing h2 { font-size: 1.1rem }
  .briefing .brief { grid-area: 2 / span 2; font-size: 0.85rem }
  .readouts { padding: 0.75rem }
  .result { place-self: center; max-width: min(24rem, 92%); padding: 1.4rem 1.75rem }
  .message-bar { padding: 0.5rem 0.75rem }
  .message strong { font-size: 1rem }
  .message span { font-size: 0.85rem }

  .layout.editor { display: flex; flex-direction: column }
  .editor .stage { height: var(--map-height) }
  .editor .message-bar { min-height: 0 }
  .inspector { flex: 1 0 auto }

  /* Upright: the result card is over the map. */
  @media (orientation: portrait) {
    .layout {
      /* This is for the top bar, the briefing and the message bar, so that the controls are in
         sight at 390 by 700 pixels. The map has the rest. */
      --around-map: 21.5rem;
      grid-template:
        "briefing" auto
        "stage" max(22rem, 100svh - var(--around-map))
        "message" auto
        "readouts" 1fr
        / minmax(0, 1fr);
    }

    .result { grid-area: stage; margin: 0; box-shadow: 0 1rem 3rem #000a }

    /* A mouse can't slide the shifts, and a second row of them would push the controls out. */
    @media (width <= 42rem) and (not ((hover: none) and (pointer: coarse))) {
      .picker { gap: 0 }
      .picker button { flex: 1 0 1.6rem; max-width: 2.75rem }
      .picker .stars svg { width: 0.5rem; height: 0.5rem }
    }

    /* If there's room, the editor's panel scrolls between its map and its verdict. */
    @media (height > 30rem) {
      :root:has(.editor) { --map-height: min(var(--full-width-map), 38svh); scroll-padding-block: var(--map-height) 8rem }
      .editor .stage { position: sticky; top: 0; z-index: 1 }
      .editor .message-bar { position: sticky; bottom: 0 }
      .editor .message { max-height: 15svh; overflow-y: auto }
    }
  }

  /* Half: the map is short, so the result card goes below it. */
  @media (orientation: landscape) {
    .picker { flex-wrap: wrap; gap: 0 }
    .picker button { width: 2.4rem }

    .layout {
      grid-template:
        "briefing" auto
        "stage" var(--map-height)
        "result" auto
        "message" auto
        "readouts" 1fr
        / minmax(0, 1fr);
    }

    .result { margin: 0.5rem }
  }
}

/* Any layout: three sets of buttons shrink by the room that they have. */

/* The top bar's only have their icons where it's tight. */
@media (68rem < width < 80rem), (width <= 42rem), (height <= 30rem) {
  .top > button { flex: none; width: 2.4rem; min-width: 0; padding-inline: 0 }
  .top > button span { display: none }
}

@media (width <= 50rem) {
  .result footer button { padding-inline: 0.5rem; font-size: 0.9rem }
}

/* The controls only have their words when their own row is short. */
@container (width <= 20rem) {
  .controls svg { display: none }
}
