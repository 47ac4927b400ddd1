/* The ground */

.stage {
  position: relative;
  overflow: hidden;
  background: radial-gradient(120% 120% at 20% 0%, #414859, #262b39 60%, #1b1f2b);
  user-select: none;
}

.surface, .map {
  position: absolute;
  inset: 0;
  width: 100%;
  height: 100%;
}

.map { padding: 0.5rem }
.surface .rim { fill: #fff; opacity: 0.04 }
.surface .bowl { fill: #0a0d16; opacity: 0.16 }
.surface .shade { fill: #0a0d16; opacity: 0.3 }

/* Rooms */

.map .shadow { fill: #080a11; opacity: 0.4 }
.map .hull { fill: #79859c; stroke: #10141f; stroke-width: 2 }

.room { --label: var(--ink); --sign: #b9c3d4 }
.room.post { --sign: var(--job) }
.room.airless { --label: var(--chalk) }
.room .floor { fill: #eef0f0 }
.room.at-greenhouse .floor { fill: #d9f2d0 }
.room.at-air_plant .floor { fill: #d3edfb }
.room .tiling { fill: url(#tiles) }
.tile-lines { fill: none; stroke: var(--ink); opacity: 0.07 }
.room .trim { fill: none; stroke: #10141f; stroke-width: 2; opacity: 0.25 }
.room.post .trim { stroke: var(--job); stroke-width: 6; opacity: 1 }

.room .vacuum, .room .dust { opacity: 0; transition: opacity 0.6s 0.15s }
.room .vacuum { fill: url(#void) }
.room .dust { fill: url(#grains) }
.room.airless .vacuum, .room.dusty .dust { opacity: 1 }
.void-ground { fill: #0d1224 }
.void-stripe { fill: #17203d }
.dust-haze { fill: #c98a3a; opacity: 0.42 }
.dust-grains { stroke: #96601f; stroke-width: 3.4; stroke-linecap: round; opacity: 0.6 }
.dust-grains.fine { stroke: #f3cd90; stroke-width: 2.4; opacity: 0.9 }
.room.airless.dusty .dust { opacity: 0.7 }

.room.outdoors :is(.shadow, .floor, .tiling, .hull) { display: none }
.room.outdoors .vacuum { opacity: 0.55 }
.room.outdoors .trim { stroke: var(--sign); stroke-width: 3; stroke-dasharray: 12 9; opacity: 0.9 }

.room text { fill: var(--label); transition: fill 0.6s 0.15s }
.room .sign circle { fill: var(--sign) }
.room .sign svg { color: var(--ink); width: 18px; height: 18px }
.room .name { font-size: 16px; font-weight: 700 }

.room .condition {
  font-size: 11px;
  font-weight: 700;
  letter-spacing: 0.1em;
  text-anchor: middle;
  text-transform: uppercase;
}

/* Doors */

.tunnel .sill { fill: #dde1e5; transition: fill 0.6s }
.tunnel .sill.dusty { fill: #d8bf9b }
.tunnel .sill.airless { fill: #121830 }
.tunnel .sill.airless.dusty { fill: #3d3435 }

.door { cursor: pointer; outline: none; -webkit-tap-highlight-color: transparent }
.door[aria-disabled="true"] { cursor: not-allowed; opacity: 1 }
.door .reach { fill: transparent }
.door:hover .reach { fill: #ffffff14 }
.door:focus-visible .reach { stroke: var(--chalk); stroke-width: 2.5 }

/* A door slams faster than it opens. */
.door .leaf { fill: var(--wire); stroke: #10141f; stroke-width: 2; transition: transform 0.09s ease-in }
.door.open .leaf { transition: transform 0.3s ease-out }
.door.open .upper { transform: translateY(-20px) scaleY(0.42) }
.door.open .lower { transform: translateY(20px) scaleY(0.42) }

.door .tag circle { fill: var(--night) }
.door .tag path { fill: transparent; stroke: var(--wire); stroke-width: 3.5; transition: fill 0.2s }
.door .tag text { fill: var(--chalk); font-size: 17px; font-weight: 800; text-anchor: middle }
.door.open .tag path { fill: var(--wire) }
.door.open .tag text { fill: var(--night) }

.wire { pointer-events: none }
.wire path { fill: none; stroke: var(--wire); stroke-width: 3; stroke-linecap: round; stroke-dasharray: 1 8 }
.wire .casing { stroke: var(--night); stroke-width: 7; stroke-dasharray: none; opacity: 0.7 }
.will-slam { pointer-events: none }
.will-slam rect { fill: var(--night); stroke: var(--chalk); stroke-width: 1.5 }
.will-slam text { fill: var(--chalk); font-size: 13px; font-weight: 700; text-anchor: middle }

.door.hinted .reach { fill: #6fe0a040; stroke: #2fcf7a; stroke-width: 5; animation: throb 0.6s 8 alternate }
.door.refused .leaf { animation: rattle 0.08s 6 alternate }
.door.refused .tag circle { fill: #c42b2b }

/* Flows */

.gust, .danger-path { fill: none; stroke-linecap: round; stroke-linejoin: round; pointer-events: none }

.gust {
  stroke-width: 11;
  stroke-dasharray: 0 17 6 21 0 16;
  opacity: 0;
  animation: blow 1.3s ease-out;
}

.gust.of-air { stroke: #4cb8f5 }
.gust.of-vacuum { stroke: #39477e; stroke-width: 17 }
.gust.of-dust { stroke: #b9772a }

.danger-path .casing { stroke: #d92b35; stroke-width: 13 }
.danger-path .dashes { stroke: #fff; stroke-width: 4; stroke-dasharray: 8 14; animation: march 0.5s linear 20 }
.danger-path .cross { stroke: #d92b35; stroke-width: 6 }
.danger-path .source { fill: #d92b35; stroke: #fff; stroke-width: 3 }
.danger-path .target { fill: #ffd9d9; stroke: #d92b35; stroke-width: 5; animation: throb 0.6s 8 alternate }

@keyframes rattle { to { translate: 4px 0 } }
@keyframes blow { 15%, 55% { opacity: 0.9 } to { stroke-dashoffset: -420 } }
@keyframes march { to { stroke-dashoffset: -22 } }
@keyframes throb { to { stroke-width: 9 } }
