/* Furniture is paler than the crew and the doors, which are what the player has to read. */
.fixtures { stroke: #66738c; stroke-width: 1.5; stroke-linecap: round; stroke-linejoin: round; transition: opacity 0.6s }
.fixtures .body { fill: #dbe0e8 }
.fixtures .accent { fill: color-mix(in srgb, var(--job, #7fb4e0) 60%, #fff) }
.fixtures .lines { fill: none }
.room.airless .fixtures { opacity: 0.5 }
.room.outdoors .fixtures, .room.at-breach .fixtures { opacity: 0.85 }
.at-solar_field .fixtures .accent { fill: #2f55b5 }
.at-breach .fixtures :is(.body, .accent) { fill: #3a4358 }

.fixtures .hole { fill: #000; stroke: #8f9bb3; stroke-width: 2.5 }
.fixtures .pad { fill: #ffffff10; stroke: var(--chalk); stroke-width: 3; stroke-dasharray: 22 10.7; opacity: 0.6 }
.fixtures .blades { animation: spin 3s linear infinite }

.fixtures .soil { fill: #7a5a3c; stroke: none }
.plant { transition: transform 1s 0.4s }
.plant path { fill: #4cc06a; stroke: #227a3e; transition: fill 1s 0.4s, stroke 1s 0.4s }
.plant circle { fill: #ef5a44; stroke: none; transition: fill 1s 0.4s }
.room:is(.dusty, .airless) .plant { transform: rotate(55deg) scale(0.75) }
.room:is(.dusty, .airless) .plant * { fill: #8b7355; stroke: #5a4630 }

@keyframes spin { to { transform: rotate(1turn) } }
