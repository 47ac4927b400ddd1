.figure :is(.limb, .torso, .head, .helmet) { stroke: #10141f; stroke-width: 1.8 }
.figure :is(.limb, .torso) { fill: var(--job) }
.figure.suited :is(.limb, .helmet) { fill: #fff }
.figure svg { color: var(--ink); stroke-width: 2.6; width: 14px; height: 14px }
.figure .visor { fill: #e5a52e; stroke: #10141f; stroke-width: 1.5 }
.figure .glint { fill: none; stroke: #fff; stroke-width: 1.8; stroke-linecap: round }
.figure .face { fill: none; stroke: #10141f; stroke-width: 1.8; stroke-linecap: round }

.walker { pointer-events: none }
.map .walker .shadow { opacity: 0.22 }

/* The outline keeps a name readable on a lit floor and in vacuum alike. */
.walker text {
  fill: var(--ink);
  stroke: #f4f5f6;
  stroke-width: 3.5;
  stroke-linejoin: round;
  paint-order: stroke;
  font-size: 12.5px;
  font-weight: 700;
  text-anchor: middle;
}

/* The small map is some 0.42 pixels to the unit. src/map/trail.stet leaves room for this size. */
.small-map .walker text { font-size: 22px; stroke-width: 5; translate: 0 8px }

.walker.in-vacuum text { fill: var(--chalk); stroke: #10141f }

.walker .tick circle { fill: #158046; stroke: #fff; stroke-width: 1.5; animation: pop 0.3s }
.walker .tick path { fill: none; stroke: #fff; stroke-width: 2.2; stroke-linecap: round; stroke-linejoin: round }

/* In a sixth of Earth's gravity, a walk is a series of hops. */
.walker.walking .figure { animation: hop 0.2s ease-out infinite alternate }
.walker.walking .left { animation: step 0.2s infinite alternate }
.walker.walking .right { animation: step 0.2s infinite alternate-reverse }

@keyframes hop { to { transform: translateY(-7px) } }
@keyframes step { to { transform: translateY(-4px) } }
@keyframes pop { from { transform: scale(0) } 70% { transform: scale(1.3) } }
